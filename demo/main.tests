import system { FakeStdout }

test "the demo shows a removal, and the shortage that it causes, waiting for a late migration" {
  var stdout = FakeStdout.new()
  _ = with Console = edit stdout { main() }
  expect stdout.out.utf8_lossy().trim_end() == """
    As planned
      day 60: legacy is short of memory (4400.0 of 4096.0), from the decommission of rack 7
      day 145: batch is short of disk (192.5 of 192.0), from growth (0.5 TiB a day)
      day 260: web is short of cpu (2561.0 of 2560.0), from growth (3% a month)
      rack 7 is removed on day 60
    If search isn't moved until day 280
      day 145: batch is short of disk (192.5 of 192.0), from growth (0.5 TiB a day)
      day 280: web is short of cpu (2606.0 of 2560.0), from the migration of search
      day 280: legacy is short of memory (4400.0 of 4096.0), from the decommission of rack 7
      rack 7 is removed on day 280
    """
}
