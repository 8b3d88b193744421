import system { FakeLog, FakeStdout }

test "the bridge regroups the towns" {
  var stdout = FakeStdout.new()
  code = with Console = edit stdout, Log = FakeLog.new() { main() }
  expect code == 0
  expect stdout.out.utf8_lossy().lines() == [
    "The road from Ashby to Cray changes nothing.",
    "2 clusters, at 6 km: Ashby, Brook, Cray | Dale, Eyam, Firle",
    "No cutoff gives 3 clusters, but 6 km gives 2.",
    "4 clusters, at 4.5 km: Ashby, Brook | Cray | Dale, Eyam | Firle",
    "Ashby and Firle now meet at 2 km, and not 31.",
    "3 clusters, at 4.5 km: Ashby, Brook, Firle | Cray | Dale, Eyam",
    "At 2 km, Ashby's cluster has 2 towns.",
    "At 4.5 km, Ashby's cluster has 3 towns.",
    "At 6 km, Ashby's cluster has 6 towns.",
  ]
}
