import ./fixtures { budget_of, shown }

fn drawn(budget: Budget, proposal: Showing, size: (Int, Int)) -> Frame {
  var frame = Frame.new(size)
  draw(edit frame, budget, proposal, proposal.last)
  frame
}

fn has_red(frame: Frame) -> Bool {
  frame.runs().any(row => row.any(run => run.style.color == palette.bad.color))
}

test "a request is drawn on top of the history" {
  budget = budget_of(16_000, 1, 30, [shown("2026-09-01", "2026-09-10", 100)])
  picture = drawn(budget, shown("2027-03-01", "2027-03-31", 50), (47, 8)).text()
  expect picture.lines() == [
    "16,000 _____________________▲▲▲▲▲▲▲▲___________",
    "       ·····················████████▅··········",
    "       ····················▇█████████▇▇▇▇▇▇▇▃··",
    "       ············▄▄▄▄▄▄▄▄▄▄▄▄▄▄▄▄▄█████████··",
    "       ············██████████████████████████··",
    "     0 ············█████████████████▆████████▄·",
    "                   ■──     ◆◆══",
    "        2026             ↑now            2028",
  ]
}

type Columns = Int where 8 <= it <= 200
type Rows = Int where 4 <= it <= 40

test "one lux-hour too many is red at any size, and an exact fit isn't" (
  columns: Columns,
  rows: Rows,
) {
  history = [shown("2022-03-01", "2022-03-10", 100)]
  proposal = shown("2027-02-28", "2027-02-28", 1, "1")
  expect has_red(drawn(budget_of(8000, 5, 0, history), proposal, (columns, rows)))
  expect not has_red(drawn(budget_of(8001, 5, 0, history), proposal, (columns, rows)))
}

test "old overexposure isn't blamed on the request" {
  budget = budget_of(8000, 5, 0, [shown("2022-01-01", "2022-06-30", 5000)])
  expect not has_red(drawn(budget, shown("2028-03-01", "2028-03-10", 100), (80, 10)))
}

test "the ends of the calendar, no allowance and a tiny screen can all be drawn" {
  proposal = shown(each("1800-01-01", "2999-12-31"), "2999-12-31", showing.max_lux, "24", 36_600)
  budget = budget_of(each(0, 1), each(1, 100), 36_600, [proposal])
  expect drawn(budget, proposal, each((0, 0), (3, 4), (80, 10))) succeeds
}
