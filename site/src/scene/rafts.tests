import ../rules/helpers { dynasty, founders }

test "each raft says how many are due, and when" {
  expect rafts(founders(1978)).map(raft => raft.label) == ["4 due now"]
  expect rafts(dynasty()).map(raft => raft.label)
    == ["1 due in 1983", "2 due in 1984", "2 due in 1985"]
}
