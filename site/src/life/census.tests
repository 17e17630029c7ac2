import ../rules/chains { no_limit }

test "a lone ray is no chain" {
  var chains = Chains(7), ledger = Ledger(3, 7)
  expect chains.join(1, 0, no_limit) and chains.join(2, 1, no_limit) and chains.join(4, 3, no_limit)
  expect ledger.hatch(0) and ledger.hatch(1) and ledger.swallow(0, 6)
  expect Census.of(chains, ledger) == Census { rays: 7, chains: 2, longest: 3, swallowed: 1 }
}
