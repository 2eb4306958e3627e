fn tally(matches: Size, names: Size) -> Tally { Tally { names, matches } }

fn percent(share: Share) -> Text { (100.0 * share.fraction()).to_fixed(1) }

const survey = tally(100, 1000)

test "a hexagon with enough names keeps its share" {
  expect percent(estimate(tally(15, 30), tally(0, 500), survey, 30)) == "50.0"
}

test "the sparser a hexagon is, the further it's pulled" {
  nearby = tally(20, 100)
  expect percent(estimate(tally(27, 27), nearby, survey, 30)) == "92.0"
  expect percent(estimate(tally(15, 15), nearby, survey, 30)) == "60.0"
  expect percent(estimate(tally(3, 3), nearby, survey, 30)) == "28.0"
}

test "where the neighbors are sparse too, the survey makes up the rest" {
  expect percent(estimate(tally(1, 1), tally(0, 0), survey, 30)) == "13.0"
  expect percent(estimate(tally(0, 1), tally(1, 1), survey, 30)) == "12.7"
  expect percent(estimate(tally(5, 5), tally(10, 10), survey, 30)) == "55.0"
}

test "the survey can outweigh a few neighbors, and move a hexagon away from their share" {
  expect percent(estimate(tally(1, 2), tally(5, 5), survey, 30)) == "27.7"
}

test "each cell borrows from its own neighbors" {
  row = [tally(1, 1), tally(0, 40), tally(30, 40), tally(0, 1)]
  found = estimate_all(row, [[1], [0, 2], [1, 3], [2]], 10)
  expect found.map(share => percent(share)) == ["10.0", "0.0", "75.0", "67.5"]
}
