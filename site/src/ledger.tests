test "the marks are in different stacks, and neither stands on the floor" (
  seed: u32,
  ratio: Ratio,
) {
  var rng = random.new(seed)
  ledger = make_up(ratio, edit rng)
  expect min(ledger.smaller, ledger.larger) is 1 | 2
  expect max(ledger.smaller, ledger.larger) is 4 | 5
  expect ledger.amounts[ledger.smaller] * 100 == ledger.amounts[ledger.larger] * ratio
}

test "a ratio comes back at other sizes, on either side and under every topic" {
  var rng = random.new(1), ledgers = List<Ledger>()
  for _ in 0..60 { ledgers.push(make_up(40, edit rng)) }
  expect Set.of(ledgers.map(it => it.amounts[it.smaller])).size == 4
  expect Set.of(ledgers.map(it => it.smaller)).size == 4
  expect Set.of(ledgers.map(it => it.topic)).size == 6
}
