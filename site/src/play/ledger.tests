test "the best score outlasts a worse game, and an unfinished one" {
  var ledger = Ledger {}
  expect ledger.record(6, [], [:pass_years], 30)
  expect ledger.record(6, [:pass_years], [:pass_years], 20)
  expect ledger.record(6, [:pass_years], [], none)
  expect ledger.progress(6) == Progress { best: 30 }
  expect ledger.record(6, [], [], 31)
  expect ledger.progress(6).best == 31 and ledger.progress(3).best is none
}

test "an address that names no parish gives the first" {
  expect ["1", "77", "999999"].map(query => parish_in(query)) == [1, 77, 999_999]
  expect parish_in(none) == 6
  expect parish_in(each("", "oak", "0", "-3", "1000000", "99999999999999999999")) == 6
}

test "a game that has gone on elsewhere keeps its moves and its score" {
  var ledger = Ledger {}
  expect ledger.record(6, [], [:strike(0, false)], none)
  expect not ledger.record(6, [], [:pass_years], 13)
  expect ledger.progress(6) == Progress { moves: [:strike(0, false)] }
}
