// Kills, power cuts and disk errors during a save.
import io
import sim
import tasks
import /src/change { Change }
import /src/decisions_csv
import /src/fixtures { today, turns_of }
import /src/folder { open, save, saved_books }
import ./helpers {
  Wish, approval, approve_and_change_capitals, expect_documents, file, held, held_closes,
  held_objects, museum_disk, new_close, refusal, rotation_for, stock_two_objects,
}

with Fs, Disk, FileInfo, FileControl = museum_disk()

fn conditions_are_backed() -> Bool {
  file("m/conditions/R1.txt") is none or file("m/decisions.csv")?.contains("R1,approved") == true
}

// Leaves R1 approved, as a save does if it's killed or fails just before it syncs the folder.
fn approve_without_last_sync() {
  var books = saved_books()
  books.approve(books.requests[0], "A", books.requests[0].asked.showing, today())
  io.save("m/next", decisions_csv.encode(books.decisions))
  io.rename("m/next", "m/decisions.csv", durable: false)
}

fn has_all_turns_or_none() -> Bool {
  count = (file("m/decisions.csv") else "").lines().count(line => line.starts_with("R1,rotation,"))
  count == 2 or count == 0 and file("m/conditions/R1.txt") is none
}

// Whether R1 is held to just one of its two closes, and any conditions have that one.
fn has_old_close_or_new() -> Bool {
  rows = (file("m/decisions.csv") else "").lines()
  closes = rows.filter_map(row => row.split(',').get(6)?.strip_prefix("2028-04-"))
  if closes is not ["04", "11" | "14"] { return false }
  file("m/conditions/R1.txt")?.contains("1 Mar 2028 to {closes[1]} Apr 2028") != false
}

test "a decision and its documents outlast a power cut straight after the save" {
  stock_two_objects()
  made = save("m", Wish.first.given("A"), today()).books.decisions[0]
  _ = save("m", Wish.third.given("B"), today())
  _ = save("m", :undo(made), today())
  Disk.restart(each(0..10))
  expect_documents(Map.of_pairs([(Wish.third, "B")]))
}

test "a decision that a reload has shown outlasts a power cut, even if its save was cut short" {
  _ = open("m", today())
  approve_without_last_sync()
  Fs.denied = ["m/calendar.txt"]  // Writing this would sync the folder too.
  expect open("m", today()).books.decisions.size == 1
  Disk.restart(each(0..10))
  expect held() == ["R1"]
}

test "a decision that can't be made durable isn't shown, and gets no conditions" {
  _ = open("m", today())
  approve_without_last_sync()
  Fs.failing_syncs = 1
  expect open("m", today()) fails io.Error { .. }
  expect file("m/conditions/R1.txt") is none
}

test "a disk that can't sync a folder can still be used" {
  Fs.can_sync_folders = false
  _ = save("m", approval(0), today())
  expect open("m", today()).books.decisions.size == 1
}

test "whatever fails, conditions never stand without their decision" {
  change = approval(0)
  is_undone = each(false, true)
  always(conditions_are_backed, () => {
    simulate(() => sim.with_crashes(() => {
      {
        books = save("m", change, today()).books
        if is_undone { _ = save("m", :undo(books.decisions[0]), today()) }
      } catch _ {}  // It may fail, but the rule still has to hold.
    }))
  })

  expect open("m", today()).unwritten is none
  expect (file("m/conditions/R1.txt") is not none) == (held() == ["R1"])
  expect file("m/calendar.txt")?.contains("R1") == (held() == ["R1"])
}

test "an undo that's cut short doesn't leave conditions behind under other capitals" {
  approve_and_change_capitals()
  made = saved_books().decisions[0]
  simulate(() => sim.with_crashes(() => {
    _ = save("m", :undo(made), today()) catch _ {}  // It may fail, but the folder has to open.
  }))

  expect open("m", today()).unwritten is none
}

test "whatever fails while a rotation is saved or undone, it's held whole or not at all" {
  set_time_limit(120s)
  stock_two_objects()
  is_undo = each(false, true)
  var change = rotation_for(:first)
  if is_undo {
    change = :undo(save("m", change, today()).books.decisions[0])
  }

  told = always(has_all_turns_or_none, () => {
    outcome = simulate(() => sim.with_crashes(() => refusal(change)))
    Disk.restart(Sim.below(9))
    outcome
  })

  expect open("m", today()).unwritten is none
  is_held = held_objects() == ["A", "B"]
  expect is_held or held_objects() == []
  expect told != "it went ahead" or is_held != is_undo
  expect (file("m/conditions/R1.txt") is not none) == is_held
}

test "whatever fails while a close is changed, the showing is held with the old one or the new" {
  set_time_limit(120s)
  stock_two_objects()
  turns = turns_of("2028-03-01", [("A", 35), ("B", 7)])
  _ = save("m", :rotate(Wish.first.request(), turns), today())
  change = new_close(:first, "2028-04-14")
  told = always(has_old_close_or_new, () => {
    outcome = simulate(() => sim.with_crashes(() => refusal(change)))
    Disk.restart(Sim.below(9))
    outcome
  })

  expect open("m", today()).unwritten is none and has_old_close_or_new()
  close = held_closes()[1]
  expect told != "it went ahead" or close == "14 Apr 2028"
  expect file("m/conditions/R1.txt") is not none
  expect io.read_text("m/calendar.txt").contains("{close.trim_suffix(" 2028")}  B  closes")
}

test "whatever fails while two curators decide and undo, no showing seems to be lost" {
  set_time_limit(120s)
  stock_two_objects()
  made = save("m", Wish.first.given("A"), today()).books.decisions[0]
  changes = [Change.undo(made), Wish.rival.given("B")]
  told = simulate(() => tasks.map_index(2, at => sim.with_crashes(() => {
    refusal(changes[at]) + refusal()
  })))

  expect not told.any(text => text.contains("Restore"))
  Disk.restart(Sim.below(9))
  expect open("m", today()).unwritten is none
}

test "whatever fails while two curators change one showing, its conditions never disagree" {
  set_time_limit(120s)
  stock_two_objects()
  made = save("m", Wish.first.given("A"), today()).books.decisions[0]
  later = new_close(:first, "2028-03-15")
  request = saved_books().requests[0]
  plans: [List<Change>; 2] = [[later], [:undo(made), :approve(request, "B", request.asked.showing)]]
  told = simulate(() => tasks.map_index(2, at => sim.with_crashes(() => {
    plans[at].map(change => refusal(change)).join("")
  })))

  expect not told.any(text => text.contains("Restore"))
  Disk.restart(Sim.below(9))
  expect open("m", today()).unwritten is none
}
