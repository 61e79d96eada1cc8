// What a save is judged against, and curators who save at the same time.
import io
import tasks
import /src/booking { Request }
import /src/change { Change }
import /src/csv_rows { Mistake }
import /src/fixtures { today }
import /src/folder { open, save, saved_books }
import /src/ledger { Refusal }
import ./helpers {
  Wish, approval, delete_rows, edit_file, expect_documents, file, held, held_closes, held_objects,
  is_saved, museum_disk, new_close, refusal, rotation_for, stock_two_objects,
}

with Fs, Disk, FileInfo, FileControl = museum_disk()

test "a commitment that was added since the request was seen is counted" {
  change = approval(0)
  io.append_lines("m/showings.csv", "A,Tour,2031-01-01,2031-01-01,1,1,0\n")
  expect save("m", change, today()) fails Refusal.does_not_fit
  expect file("m/decisions.csv") is none
}

test "a decision still counts after its request is cleared away" {
  _ = save("m", approval(0), today())
  edit_file("m/requests.csv", "R1,", "R3,")
  expect save("m", approval(0), today()) fails Refusal.does_not_fit

  // A second decision whose id differs only in its capitals would make the file unreadable.
  request = Request { ..saved_books().requests[0], id: "r1" }
  edit_file("m/requests.csv", "R3,", "r1,")
  expect save("m", :decline(request), today()) fails Mistake { .. }
  delete_rows("m/requests.csv", "r1")
  expect held() == ["R1"]
}

test "a new close that's refused at the save changes no file" {
  stock_two_objects()
  _ = save("m", Wish.first.given("A"), today())
  change = new_close(:first, "2028-03-15")
  (record, reason) = each(
    ("A,Tour,2031-01-01,2031-01-10,100,8,0\n", Refusal.too_much_light),
    ("A,Tour,2028-03-15,2028-03-15,1,1,0\n", Refusal.dates_clash),
  )
  io.append_lines("m/showings.csv", record)
  before = copy Fs.files
  expect refusal(change) == reason.message and Fs.files == before
}

test "nothing is read or written while a colleague is using the folder" {
  change = approval(0)
  _lock = io.lock("m/")
  expect open("m", today()) fails io.Error { reason: :busy, .. }
  expect save("m", change, today()) fails io.Error { reason: :busy, .. }
  expect file("m/decisions.csv") is none and file("m/calendar.txt") is none
}

test "two curators at once can't both spend the same light" {
  changes = [approval(0), approval(1)]
  saved = simulate(only: [], () => tasks.map_index(2, at => {
    _ = save("m", changes[at], today()) catch Refusal(_) { return false }
    true
  }))

  expect saved.count(is_saved => is_saved) == 1
  expect held() == [changes[if saved[0] { 0 } else { 1 }].request_id()]
}

test "an approval, an undo and a reload at the same time lose nothing of each other's" {
  stock_two_objects()
  made = save("m", Wish.first.given("A"), today()).books.decisions[0]
  contents = simulate(only: [], () => tasks.map_index(3, at => match at {
    0 => save("m", Wish.third.given("B"), today())
    1 => save("m", :undo(made), today())
    else => open("m", today())
  }))

  expect contents.all(each => each.unwritten is none)
  expect_documents(Map.of_pairs([(Wish.third, "B")]))
}

test "of a rotation and a colleague's claim on one of its objects, just one is held, and whole" {
  stock_two_objects()
  (rival, rivals_objects): (Change, List<Text>) = each(
    (Wish.third.given("A"), ["A"]),
    (Wish.third.given("B"), ["B"]),
    (rotation_for(:third, ["B", "A"]), ["B", "A"]),
  )
  changes = [rotation_for(:first), rival]
  saved = simulate(only: [], () => tasks.map_index(2, at => is_saved(changes[at])))
  expect saved[0] != saved[1]
  expect held_objects() == if saved[0] { ["A", "B"] } else { rivals_objects }
}

test "of a new close and a colleague's change that rules it out, just one is saved" {
  stock_two_objects()
  made = save("m", Wish.first.given("A"), today()).books.decisions[0]
  change = new_close(:first, "2028-03-15")
  (rival, rivals_closes): (Change, List<Text>) = each(
    (Wish.third.given("A"), ["10 Mar 2028", "10 Mar 2029"]),
    (Change.undo(made), []),
    (change, ["15 Mar 2028"]),
  )
  changes = [change, rival]
  saved = simulate(only: [], () => tasks.map_index(2, at => is_saved(changes[at])))
  expect saved[0] != saved[1]
  expect held_closes() == if saved[0] { ["15 Mar 2028"] } else { rivals_closes }
}
