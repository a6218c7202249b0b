import ./samples { farm, grid }

fn ready_to_cut(one_farm: Scenario) -> Ledger {
  var ledger = Ledger.new(one_farm)
  ledger.prepare_to_cut([0])
  ledger
}

test "a farm gets its share if its cables have room" {
  var ledger = ready_to_cut(grid([("A", 500)], [farm("Old", 2010, 1000, [("A", 0.5)])]))
  ledger.offer(0, 1000)
  expect ledger.allowances == [1000] and ledger.bottlenecks[0] is none and ledger.room["A"] == 0
}

test "the cable with the least headroom is the bottleneck, and not the one with the least room" {
  old_farm = farm("Old", 2010, 1000, [("A", 0.1), ("B", 0.3)])
  var ledger = ready_to_cut(grid([("A", 90), ("B", 200)], [old_farm]))
  ledger.offer(0, 1000)
  expect ledger.allowances == [666] and ledger.bottlenecks[0] == "B"
  expect ledger.room["A"] == 23_400_000_000 and ledger.room["B"] == 200_000_000
}

test "a full cable doesn't hold back a farm whose fraction on it is 0" {
  var ledger = ready_to_cut(grid([("A", 0)], [farm("Old", 2010, 1000, [("A", 0)])]))
  ledger.offer(0, 1000)
  expect ledger.allowances == [1000] and ledger.bottlenecks[0] is none
}

test "a farm uses no room if its minimum doesn't fit" {
  var ledger = ready_to_cut(grid([("A", 399)], [farm("Old", 2010, 1000, [("A", 1)], 400)]))
  ledger.offer(0, 399)
  expect ledger.allowances == [0] and ledger.bottlenecks[0] is none
  ledger.offer(0, 400)
  expect ledger.allowances == [0] and ledger.bottlenecks[0] == "A"
  expect ledger.room["A"] == 399 * units_per_kw
}

test "a smaller offer takes nothing back" {
  var ledger = ready_to_cut(grid([], [farm("Old", 2010, 1000, [])]))
  ledger.offer(0, 700)
  ledger.offer(0, 300)
  expect ledger.allowances == [700]
}
