// Projects when each resource pool runs out of headroom, and says what caused it.

pub module

part resources
