import system { FakeLog, FakeStdout }

test "each step frees the last fine patch and no more, and moving evens out the load" {
  set_time_limit(120s)
  var stdout = FakeStdout.new()
  code = with Console = edit stdout, Log = FakeLog.new() { main() }
  expect code == 0

  text = stdout.out.utf8_lossy()
  expect text.count("freed 40,000, kept 130,000\n") == steps + 1
  expect text.contains("The busiest node had 42,500 cells, and now has 3,612\n")
  expect text.contains("After moving: freed 0, kept 130,000\n")
  expect text.contains("At the end: freed 130,000, kept 0\n")
}

test "a mesh costs far fewer messages than links between nodes, at any delay" (seed: u8) {
  max_delay: u32 = each(1, 1_000_000)
  var cluster = Cluster<Cell>.new(node_count, Options { seed, max_delay, work_per_tick: 50 })
  _ = mesh.lay_patch(edit cluster, Region { left: 0.0, top: 0.0, width: 1.0 }, 60)
  report = cluster.collect()

  // There are ten borders, each 60 cells long and crossed both ways. They make 120 ordered pairs of
  // neighboring nodes.
  expect report.kept == 60 * 60 and report.references == 10 * 60 * 2
  expect report.batches <= 2 * 120 and report.token_hops <= 8 * node_count
}
