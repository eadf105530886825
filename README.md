# headroom

A Stet package that projects when each resource pool runs out of headroom. SPEC.md describes it.
