// The conditions and the calendar follow the decisions.
import io
import /src/collection { Id }
import /src/fixtures { day, today }
import /src/folder { open, save, saved_books }
import ./helpers {
  Wish, approval, approve_and_change_capitals, delete_rows, edit_file, expect_documents,
  expect_standstill, file, held, held_closes, is_saved, list_requests, museum_disk, new_close,
  rotation_for, stock_two_objects,
}

with Fs, Disk, FileInfo, FileControl = museum_disk()

type Deed =
  | approve
  | offer
  | decline
  | undo
  | delete_request
  | relist_request
  | delete_decision
  | delete_all_decisions
  | use_older_decisions

// What the curator does if a deed loses a showing.
type Remedy = restore | give_up
type Deeds = List<(Deed, Wish, Remedy)> where it.size <= 16

// A version of decisions.csv, and what it says.
data Record { saved: Text? = none, declined: Set<Wish> = Set(), holds: Map<Wish, Text> = Map() }

fn Record.put_back(self) {
  if @saved is some(text) { io.save("m/decisions.csv", text) } else { io.remove("m/decisions.csv") }
}

test "an approval is saved with its conditions and the calendar, and undoing it clears them" {
  contents = save("m", approval(0), today())
  expect held() == ["R1"] and contents.unwritten is none
  expect file("m/conditions/R1.txt")?.contains("At most 100 lux") == true
  expect file("m/calendar.txt")?.contains("R1 approved") == true

  _ = save("m", :undo(contents.books.decisions[0]), today())
  expect held() == [] and file("m/conditions/R1.txt") is none
  expect file("m/calendar.txt")?.contains("R1") == false
}

test "a request's id can't choose where its conditions go" {
  _ = save("m", approval(1), today())
  expect Fs.files.has("m/conditions/..%2FR2.txt")
}

test "a rotation has one file of conditions and each turn in the calendar, until it's undone" {
  stock_two_objects()
  made = save("m", rotation_for(:first), today()).books.decisions[0]
  expect saved_books().decisions == [made] and io.list_names("m/conditions") == ["R1.txt"]
  calendar = io.read_text("m/calendar.txt")
  expect calendar.contains("1 Mar  A  opens at Hall, 50 lux, R1 rotation, turn 1 of 2")
  expect calendar.contains("5 Apr  B  opens at Hall, 50 lux, R1 rotation, turn 2 of 2")

  _ = save("m", :undo(made), today())
  expect_documents(Map())
}

test "a new close is saved with its conditions and the calendar, beside the other decisions" {
  stock_two_objects()
  _ = save("m", Wish.first.given("B"), today())
  _ = save("m", Wish.third.given("A"), today())
  expect save("m", new_close(:first, "2028-03-15"), day("2028-03-02")).unwritten is none
  expect held_closes() == ["15 Mar 2028", "10 Mar 2029"]
  written = io.read_text("m/conditions/R1.txt")
  expect written.contains("R1, offered on 2 Mar 2028") and written.contains("12,000 lux-hours")
  expect io.read_text("m/calendar.txt").contains("15 Mar  B  closes at Hall")
}

test "a held request's file and the calendar are rewritten, whatever is in them" {
  _ = save("m", approval(0), today())
  before = copy Fs.files
  io.save("m/conditions/R1.txt", "My notes")
  io.save("m/calendar.txt", "My notes")
  expect open("m", today()).unwritten is none and Fs.files == before
}

test "a decision stands if the calendar can't be written" {
  io.make_folders("m/calendar.txt")
  expect save("m", approval(0), today()).unwritten is not none and held() == ["R1"]
}

test "the calendar and the other conditions are written even if one file can't be" {
  edit_file("m/objects.csv", "8000", "16000")
  _ = save("m", approval(0), today())
  io.remove("m/conditions/R1.txt")
  io.make_folders("m/conditions/R1.txt")
  expect save("m", approval(1), today()).unwritten?.contains("R1.txt") == true
  expect file("m/conditions/..%2FR2.txt") is not none
  expect file("m/calendar.txt")?.contains("R2 approved") == true
}

test "conditions follow an id whose capitals were changed, whether or not the disk can tell" {
  Fs.ignores_case = each(false, true)
  approve_and_change_capitals()
  expect open("m", today()).unwritten is none and io.list_names("m/conditions") == ["r1.txt"]
}

test "the documents follow a change of capitals even if another file can't be read" {
  approve_and_change_capitals()
  io.save("m/conditions/Notes.txt", "")
  Fs.denied = ["m/conditions/Notes.txt"]
  expect open("m", today()).unwritten?.contains("Notes.txt") == true
  expect io.list_names("m/conditions") == ["Notes.txt", "r1.txt"]

  // The showing is still held, so the calendar has it under its new id alone.
  listed = io.read_text("m/calendar.txt")
  expect listed.contains("r1 approved") and not listed.contains("R1")
}

test "the files agree with a plain list, through decisions and edits by hand" (deeds: Deeds) {
  set_time_limit(120s)
  stock_two_objects()
  _ = open("m", today())
  var listed = Set.of(Wish.all), record = Record {}, versions: List<Record> = [Record {}]
  for (deed, wish, remedy) in deeds {
    was = copy record
    is_waiting = listed.has(wish) and not was.declined.has(wish) and not was.holds.has(wish)
    match deed {
      :approve | :offer => {
        object: Id = if deed == :approve { "A" } else { "B" }
        sharing = was.holds.keys().filter(other => was.holds[other] == object) + [wish]
        fits = sharing.size <= 2 and not (sharing.has(:first) and sharing.has(:rival))
        expect is_saved(wish.given(object)) == (is_waiting and fits)
        if is_waiting and fits { record.holds[wish] = object }
      }
      :decline => {
        expect is_saved(:decline(wish.request())) == is_waiting
        if is_waiting { record.declined.add(wish) }
      }
      :undo => if saved_books().decision(wish.id) is some(made) { expect is_saved(:undo(made)) }
      :delete_request => _ = listed.swap_remove(wish)
      :relist_request => listed.add(wish)
      :delete_decision => if io.exists("m/decisions.csv") {
        delete_rows("m/decisions.csv", wish.id)
      }
      :delete_all_decisions | :use_older_decisions => {
        record = versions[if deed == :use_older_decisions { Int(wish) % versions.size } else { 0 }]
        record.put_back()
      }
    }

    if deed is :undo | :delete_decision {
      _ = record.declined.swap_remove(wish)
      _ = record.holds.swap_remove(wish)
    }

    record.saved = file("m/decisions.csv")
    list_requests(listed.keys())
    if deed is :delete_decision | :delete_all_decisions | :use_older_decisions {
      lost = Wish.all.filter(each => was.holds.has(each) and not record.holds.has(each))
      swapped = Wish.all.filter(
        each => was.holds.has(each)
          and record.holds.has(each)
          and was.holds[each] != record.holds[each]
      )
      if remedy == :give_up {
        for named in [lost, swapped] {
          for at, given_up in named {
            expect_standstill(named[at..])
            io.remove("m/conditions/{given_up.id}.txt")
          }
        }
      } else if not (lost + swapped).is_empty() {
        expect_standstill(if lost.is_empty() { swapped } else { lost })
        record = was
        record.put_back()
      }
    } else {
      expect_documents(record.holds)  // Only an edit by hand has to wait for a reload.
    }

    contents = open("m", today())
    expect contents.unwritten is none
    queued = Wish.all.filter(each => listed.has(each) or record.holds.has(each))
    expect contents.books.queue().map(row => "{row.id}").sorted() == queued.map(each => "{each.id}")
    expect_documents(record.holds)
    versions.push_unique(record)
  }
}
