import sim

test "a small key of fixed shape needs no allocation" {
  expect sim.bytes_allocated(() => { _ = metric_id("api", 200) }) == 0
}
