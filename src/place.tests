fn Chains.chain_of(edit self, callers: [Address]) -> Int {
  (shown, quiet) = (Shown { with_lines: [] }, Quiet {})
  @place(Here { site: 0, callers, step: 0, cells: [], shown, quiet }).chain
}

test "lists with the same hash have their own chains, whichever is dropped" {
  (one, other): (List<Address>, List<Address>) = ([], [0])
  expect hash(one) == hash(other)

  (first, second) = each((one, other), (other, one))
  var chains = Chains.new()
  (dropped, kept) = (chains.chain_of(first), chains.chain_of(second))
  expect dropped != kept and chains.chain_of(first) == dropped and chains.chain_of(second) == kept

  chains.retain(Set.of([kept]))
  expect chains.chain_of(second) == kept and chains.chain_of(first) > kept
  expect chains.callers(Place { site: 0, chain: kept }) == second
  expect chains.bytes() == 2 * footprint.chain + footprint.caller
}
