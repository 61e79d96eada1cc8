import ./fixtures { shown, turns_of }

test "two to four turns of a week or more make a rotation, and the last may have odd days" {
  expect is_rotation(turns_of("2030-01-01", [("A", 7), ("B", 7)]))
  turns = turns_of("2030-01-01", [("A", 14), ("B", 7), ("C", 21), ("D", 8)])
  expect is_rotation(turns) and run_of(turns) == shown("2030-01-01", "2030-02-19", 50)
}

test "turns that are too few, too many, too short, uneven or of one object make none" {
  expect not is_rotation([]) and not is_rotation(turns_of("2030-01-01", [("A", 14)]))
  expect not is_rotation(turns_of("2030-01-01", [("A", 7), ("B", 7), ("C", 7), ("D", 7), ("E", 7)]))
  expect not is_rotation(turns_of("2030-01-01", [("A", 7), ("B", 6)]))
  expect not is_rotation(turns_of("2030-01-01", [("A", 8), ("B", 7)]))
  expect not is_rotation(turns_of("2030-01-01", [("A", 7), ("B", 7), ("A", 7)]))
}

test "each turn opens the day after the one before closes, on the same terms" {
  var turns = turns_of("2030-01-01", [("A", 7), ("B", 7)])
  turns[1].showing = each(
    shown("2030-01-07", "2030-01-14", 50),
    shown("2030-01-09", "2030-01-15", 50),
    shown("2030-01-08", "2030-01-14", 49),
    shown("2030-01-08", "2030-01-14", 50, "7"),
    shown("2030-01-08", "2030-01-14", 50, travel_days: 1),
  )
  expect not is_rotation(turns)
}

fn three_turns() -> Rotation {
  Rotation(turns_of("2030-01-01", [("A", 7), ("B", 14), ("C", 13)]))
}

test "a close moves by a week, and the next opening moves with it" {
  var tried = three_turns()
  tried.move_close(1)
  expect tried.turns == turns_of("2030-01-01", [("A", 14), ("B", 7), ("C", 13)])
  tried.move_close(-1)
  tried.choose(1)
  tried.move_close(-1)
  expect tried.turns == turns_of("2030-01-01", [("A", 7), ("B", 7), ("C", 20)])
}

test "a close stays on the last turn, or if a turn would fall under seven days" {
  (at, weeks) = each((0, -1), (1, 1), (2, -1), (2, 1))
  var tried = three_turns()
  tried.choose(at)
  tried.move_close(weeks)
  expect tried.turns == three_turns().turns
}

test "an object that's put in takes the turn, and trades places if it had one" {
  var tried = three_turns()
  tried.put_in("D")
  tried.put_in("C")
  expect tried.turns == turns_of("2030-01-01", [("C", 7), ("B", 14), ("D", 13)])
}
