import system { FakeLog, FakeStdout }

test "the country is only covered once it has a cutoff of its own" {
  var stdout = FakeStdout.new()
  code = with Console = edit stdout, Log = FakeLog.new() { main() }
  expect code == 0
  expect stdout.out.utf8_lossy().trim_end() == """
    Deliveries at 90%, pooled: 4550 of 5000 covered (91.0%), mean size 14.61
      city: 45 becomes 37 to 53; 4021 of 4023 covered (99.9%), mean size 14.61
      country: 45 becomes 37 to 53; 529 of 977 covered (54.1%), mean size 14.61
    Deliveries at 90%, per_group: 4467 of 5000 covered (89.3%), mean size 11.93
      city: 45 becomes 41 to 49; 3605 of 4023 covered (89.6%), mean size 6.67
      country: 45 becomes 28 to 62; 862 of 977 covered (88.2%), mean size 33.59
    Birds at 90%: 4570 of 5000 covered (91.4%), mean size 1.44
      [0.9, 0.07, 0.03] becomes gull
      [0.5, 0.45, 0.05] becomes gull or tern
    """
}
