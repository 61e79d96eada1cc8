import file_details
import sim
import system { FakeDisk }
import tasks
import ./collection { Id }
import ./fixtures { day, shown, today, turns_of }
import ./ledger { Booking, Request }
import ./showing { Showing }

// The object has the light for one of the two requests.
fn museum_disk() -> FakeDisk {
  var disk = FakeDisk.new()
  columns = "object,venue,opens,closes,lux,hours,travel_days\n"
  disk.write_file(
    "m/objects.csv",
    "id,title,medium,group,allowance,years,rest_days\nA,,,,8000,5,0\n",
  )
  disk.write_file("m/showings.csv", columns)
  disk.write_file(
    "m/requests.csv",
    "id,{columns}R1,A,Hall,2028-03-01,2028-03-10,100,8,0\n../R2,A,Hall,2029-03-01,2029-03-10,100,8,0\n",
  )
  disk
}

with Fs, Disk, FileInfo, FileControl = museum_disk()

fn approval(at: Size) -> Change {
  request = load("m").requests[at]
  :approve(request, "A", request.asked.showing)
}

fn held() -> List<Text> {
  load("m").decisions.filter(each => each.is_held()).map(each => each.request)
}

fn file(path: Str) -> Text? { Fs.files.get(path)?.utf8_lossy() }

test "an approval is saved with its conditions and the calendar, and withdrawing it clears them" {
  contents = save("m", approval(0), today())
  expect held() == ["R1"] and contents.unwritten is none
  expect file("m/conditions/R1.txt")?.contains("At most 100 lux") == true
  expect file("m/calendar.txt")?.contains("R1 approved") == true

  _ = save("m", :withdraw(contents.books.decisions[0]), today())
  expect held() == [] and file("m/conditions/R1.txt") is none
  expect file("m/calendar.txt")?.contains("R1") == false
}

test "a request's id can't choose where its conditions go" {
  _ = save("m", approval(1), today())
  expect Fs.files.has("m/conditions/..%2FR2.txt")
}

test "a commitment that was added since the request was seen is counted" {
  change = approval(0)
  io.append_lines("m/showings.csv", "A,Tour,2031-01-01,2031-01-01,1,1,0\n")
  expect save("m", change, today()) fails ledger.Refusal.does_not_fit
  expect file("m/decisions.csv") is none
}

test "a decision still counts after its request is cleared away" {
  _ = save("m", approval(0), today())
  edit_file("m/requests.csv", "R1,", "R3,")
  expect save("m", approval(0), today()) fails ledger.Refusal.does_not_fit

  // A second decision whose id differs only in its capitals would make the file unreadable.
  request = Request { ..load("m").requests[0], id: "r1" }
  edit_file("m/requests.csv", "R3,", "r1,")
  expect save("m", :decline(request), today()) fails sheets.Mistake { .. }
  delete_rows("m/requests.csv", "r1")
  expect held() == ["R1"]
}

test "a request whose id could never be saved is reported with its line" {
  _ = save("m", approval(0), today())
  id = each("r1", "Заявка Государственного Русского музея на осень 2027")
  edit_file("m/requests.csv", "../R2,", "{id},")
  delete_rows("m/requests.csv", "R1")
  expect refusal().starts_with("requests.csv: line 2: {id} ")
}

// `bytes` is what each takes up in a file's name, which has room for 255 with its ".txt".
table Letter | text: Str | bytes: Int {
  capital    | "R"       | 1
  small      | "r"       | 1
  dot        | "."       | 1
  slash      | "/"       | 3
  accented   | "é"       | 6
  chinese    | "光"      | 9
}

test "a request is either reported when it's loaded, or can be decided in every way" {
  letter = each(Letter.all)
  longest = 251 / letter.bytes
  count = each(1, 2, longest, longest + 1)
  id = letter.text.repeat(count)

  // RR was declined, and its row has been given to the new request.
  edit_file("m/requests.csv", "R1,", "RR,")
  _ = save("m", :decline(load("m").requests[0]), today())
  edit_file("m/requests.csv", "RR,", "{id},")
  books = open("m", today()).books catch sheets.Mistake(mistake) {
    expect "{mistake}".starts_with("requests.csv: line 2: ") and (id == "rr" or count > longest)
    return
  }

  if books.decision(id) is some(made) { expect is_saved(:withdraw(made)) }
  for change in [approval(0), :decline(books.requests[0])] {
    contents = save("m", change, today())
    expect contents.unwritten is none
    expect is_saved(:withdraw(contents.books.decision(id) else panic("it was just saved")))
  }
}

test "damaged decisions are never replaced" {
  change = approval(0)
  damaged = each("", "shopping list\n")
  io.save("m/decisions.csv", damaged)
  expect save("m", change, today()) fails sheets.Mistake { .. }
  expect file("m/decisions.csv") == damaged
}

test "decisions that can't be read aren't taken to be none" {
  _ = save("m", approval(0), today())
  Fs.denied = ["m/decisions.csv"]
  expect open("m", today()) fails io.Error { reason: :denied, .. }
  expect file("m/conditions/R1.txt") is not none
}

test "nothing is read or written while a colleague is using the folder" {
  change = approval(0)
  _lock = io.lock("m/")
  expect open("m", today()) fails io.Error { reason: :busy, .. }
  expect save("m", change, today()) fails io.Error { reason: :busy, .. }
  expect file("m/decisions.csv") is none and file("m/calendar.txt") is none
}

test "a letter in Windows-1252 is reported with its file and its line" {
  _ = save("m", approval(0), today())
  (name, line) =
    each(("objects.csv", 3), ("showings.csv", 2), ("requests.csv", 4), ("decisions.csv", 3))
  io.append_lines("m/{name}", concat(["Mus", [u8(0xe9)], "e\n"]))
  expect open("m", today()) fails sheets.Mistake {
    file: name,
    message: "line {line}: a character isn't in UTF-8, so save the file as CSV UTF-8",
  }
}

test "the first five lost showings are named, and the rest are counted" {
  (count, named) = each((5, "L1, L2, L3, L4, L5"), (7, "L1, L2, L3, L4, L5 and 2 more"))
  _ = save("m", approval(0), today())
  written = io.read_text("m/conditions/R1.txt")
  for n in 1..=count {
    io.save("m/conditions/L{n}.txt", written.replace("R1,", "L{n},"))
  }

  expect refusal().contains(" for {named}, whose")
}

fn edit_file(path: Path, from: Str, to: Str) {
  text = io.read_text(path)
  expect text.contains(from)
  io.save(path, text.replace(from, to))
}

// Deletes the rows that begin with this id, as a curator would in a spreadsheet.
fn delete_rows(path: Path, id: Str) {
  kept = io.read_text(path).lines().filter(line => not line.replace("\"", "").starts_with("{id},"))
  io.save(path, kept.join("\n") + "\n")
}

test "a showing is missed even if its request was deleted too" {
  change = approval(each(0, 1))
  _ = save("m", change, today())
  delete_rows("m/requests.csv", change.request_id())
  expect open("m", today()).unwritten is none and io.list_names("m/conditions").size == 1

  delete_rows("m/decisions.csv", change.request_id())
  expect refusal().contains(" for {change.request_id()}, whose")
  expect io.list_names("m/conditions").size == 1
}

test "a showing is missed if an older copy of the decisions declines it" {
  declined = save("m", :decline(load("m").requests[0]), today()).books.decisions[0]
  older = io.read("m/decisions.csv")
  _ = save("m", :withdraw(declined), today())
  _ = save("m", approval(0), today())
  io.save("m/decisions.csv", older)
  expect refusal().contains(" for R1, whose") and refusal(:withdraw(declined)) == refusal()
}

test "conditions that can't be read aren't taken to be none" {
  rival = approval(1)
  _ = save("m", approval(0), today())
  io.remove("m/decisions.csv")
  is_listed = each(true, false)
  if not is_listed { delete_rows("m/requests.csv", "R1") }
  Fs.denied = ["m/conditions/R1.txt"]
  expect save("m", rival, today()) fails audit.Doubt.unreadable(_)

  // For all that a start can tell, a file that's named for no request is the curator's.
  if is_listed {
    expect open("m", today()) fails audit.Doubt.unreadable(_)
  } else {
    expect open("m", today()).unwritten?.contains("R1.txt") == true
  }

  expect file("m/conditions/R1.txt") is not none and file("m/decisions.csv") is none
}

test "nothing is decided while conditions/ can't be listed" {
  io.save("m/conditions", "")
  expect open("m", today()).unwritten is not none
  expect save("m", approval(0), today()) fails audit.Doubt.unreadable(_)
}

test "a link that leads out of the folder isn't taken for conditions" {
  _ = open("m", today())
  io.save("policy.txt", "")
  file_details.make_symlink("../../policy.txt", "m/conditions/policy.txt")
  expect save("m", approval(0), today()).unwritten is none
}

test "conditions that were rewritten beyond recognition are the curator's, once they aren't held" {
  _ = save("m", approval(0), today())
  io.save("m/conditions/R1.txt", "100 lux is fine\n")
  io.remove("m/decisions.csv")
  expect open("m", today()).unwritten is none
  expect file("m/conditions/R1.txt") == "100 lux is fine\n"
}

test "a curator's notes, folders and copies of the conditions are never removed" {
  _ = save("m", approval(0), today())
  for name in ["R1-signed.txt", "R1.txt.bak", "R1", "R%31.txt", "R.txt"] {
    io.copy_file("m/conditions/R1.txt", "m/conditions/{name}")
  }

  io.save("m/conditions/R7.txt", "Request  R7, by phone\n")
  io.save("m/conditions/100%.txt", [u8(0xe9)])
  io.make_folders("m/conditions/old.txt")
  io.remove("m/conditions/R1.txt")
  own = io.list_names("m/conditions")
  delete_rows("m/requests.csv", "R1")
  delete_rows("m/decisions.csv", "R1")
  expect open("m", today()).unwritten is none and io.list_names("m/conditions") == own
}

fn approve_and_change_capitals() {
  _ = save("m", approval(0), today())
  change_capitals()
}

fn change_capitals() {
  for name in ["requests.csv", "decisions.csv"] { edit_file("m/{name}", "R1,", "r1,") }
}

test "conditions follow an id whose capitals were changed, whether or not the disk can tell" {
  Fs.ignores_case = each(false, true)
  approve_and_change_capitals()
  expect open("m", today()).unwritten is none and io.list_names("m/conditions") == ["r1.txt"]
}

test "an undo that's cut short doesn't leave conditions behind under other capitals" {
  approve_and_change_capitals()
  made = load("m").decisions[0]
  simulate(() => sim.with_crashes(() => {
    _ = save("m", :withdraw(made), today()) catch _ {}  // It may fail, but the folder has to open.
  }))

  expect open("m", today()).unwritten is none
}

test "a decision stands if the calendar can't be written" {
  io.make_folders("m/calendar.txt")
  expect save("m", approval(0), today()).unwritten is not none and held() == ["R1"]
}

test "the calendar and the other conditions are written even if one file can't be" {
  edit_file("m/objects.csv", "8000", "16000")
  _ = save("m", approval(0), today())
  io.remove("m/conditions/R1.txt")
  io.make_folders("m/conditions/R1.txt")
  expect save("m", approval(1), today()).unwritten?.contains("R1.txt") == true
  expect file("m/conditions/..%2FR2.txt") is not none
  expect file("m/calendar.txt")?.contains("R2 approved") == true
}

test "the documents follow a change of capitals even if another file can't be read" {
  approve_and_change_capitals()
  io.save("m/conditions/Notes.txt", "")
  Fs.denied = ["m/conditions/Notes.txt"]
  expect open("m", today()).unwritten?.contains("Notes.txt") == true
  expect io.list_names("m/conditions") == ["Notes.txt", "r1.txt"]

  // The showing is still held, so the calendar has it under its new id alone.
  listed = io.read_text("m/calendar.txt")
  expect listed.contains("r1 approved") and not listed.contains("R1")
}

test "a held request's file and the calendar are rewritten, whatever is in them" {
  _ = save("m", approval(0), today())
  before = copy Fs.files
  io.save("m/conditions/R1.txt", "My notes")
  io.save("m/calendar.txt", "My notes")
  expect open("m", today()).unwritten is none and Fs.files == before
}

test "two curators at once can't both spend the same light" {
  changes = [approval(0), approval(1)]
  saved = simulate(only: [], () => tasks.map_index(2, at => {
    _ = save("m", changes[at], today()) catch ledger.Refusal(_) { return false }
    true
  }))

  expect saved.count(is_saved => is_saved) == 1
  expect held() == [changes[if saved[0] { 0 } else { 1 }].request_id()]
}

fn conditions_are_backed() -> Bool {
  file("m/conditions/R1.txt") is none or file("m/decisions.csv")?.contains("R1,approved") == true
}

test "whatever fails, conditions never stand without their decision" {
  change = approval(0)
  withdraws = each(false, true)
  always(conditions_are_backed, () => {
    simulate(() => sim.with_crashes(() => {
      {
        books = save("m", change, today()).books
        if withdraws { _ = save("m", :withdraw(books.decisions[0]), today()) }
      } catch _ {}  // It may fail, but the rule still has to hold.
    }))
  })

  expect open("m", today()).unwritten is none
  expect (file("m/conditions/R1.txt") is not none) == (held() == ["R1"])
  expect file("m/calendar.txt")?.contains("R1") == (held() == ["R1"])
}

// Each object has the light for two of the four requests, and R1 and R2 want the same days.
fn stock_two_objects() {
  io.save(
    "m/objects.csv",
    "id,title,medium,group,allowance,years,rest_days\nA,Dawn,,Sea,16000,5,0\nB,Fog,,Sea,16000,5,0\n",
  )
  list_requests(Wish.all)
}

table Wish | id: Str | opens: Str   | closes: Str  | span: Str {
  first    | "R1"    | "2028-03-01" | "2028-03-10" | "1 Mar 2028 to 10 Mar 2028"
  rival    | "R2"    | "2028-03-10" | "2028-03-19" | "10 Mar 2028 to 19 Mar 2028"
  third    | "R3"    | "2029-03-01" | "2029-03-10" | "1 Mar 2029 to 10 Mar 2029"
  fourth   | "R4"    | "2030-03-01" | "2030-03-10" | "1 Mar 2030 to 10 Mar 2030"
}

fn list_requests(wishes: [Wish]) {
  rows = wishes.map(wish => "{wish.id},A,Hall,{wish.opens},{wish.closes},100,8,0\n")
  io.save("m/requests.csv", "id,object,venue,opens,closes,lux,hours,travel_days\n" + rows.join(""))
}

fn Wish.request(self) -> Request {
  showing = shown(@opens, @closes, 100)
  Request { id: @id, asked: ledger.Booking { object: "A", venue: "Hall", showing } }
}

fn Wish.given(self, object: Id) -> Change { :approve(@request(), object, @request().asked.showing) }

// `holds` has the object that each request should hold.
fn expect_documents(holds: Map<Wish, Text>) {
  expect held().sorted() == holds.map((wish, _) => "{wish.id}").sorted()
  expect io.list_names("m/conditions") == holds.map((wish, _) => "{wish.id}.txt").sorted()
  openings = io.read_text("m/calendar.txt").lines().filter(line => line.contains("opens at"))
  expect openings.size == holds.size
  for wish, object in holds {
    (name, outcome) = if object == "A" { ("A Dawn", "approved") } else { ("B Fog", "offered") }
    written = io.read_text("m/conditions/{wish.id}.txt")
    expect written.contains("{wish.id}, {outcome}") and written.contains(name)
    expect written.contains(wish.span)
    expect openings.any(
      line => line.ends_with("{object}  opens at Hall, 100 lux, {wish.id} {outcome}")
    )
  }
}

type Deed =
  | approve
  | offer
  | decline
  | undo
  | delete_request
  | relist_request
  | delete_decision
  | delete_all_decisions
  | use_older_decisions

// What the curator does if a deed loses a showing.
type Remedy = restore | give_up
type Deeds = List<(Deed, Wish, Remedy)> where it.size <= 16

// A version of decisions.csv, and what it says.
data Record { saved: Text? = none, declined: Set<Wish> = Set(), holds: Map<Wish, Text> = Map() }

fn Record.put_back(self) {
  if @saved is some(text) { io.save("m/decisions.csv", text) } else { io.remove("m/decisions.csv") }
}

test "the files agree with a plain list, through decisions and edits by hand" (deeds: Deeds) {
  set_time_limit(120s)
  stock_two_objects()
  _ = open("m", today())
  var listed = Set.of(Wish.all), record = Record {}, versions: List<Record> = [Record {}]
  for (deed, wish, remedy) in deeds {
    was = copy record
    is_waiting = listed.has(wish) and not was.declined.has(wish) and not was.holds.has(wish)
    match deed {
      :approve | :offer => {
        object: Id = if deed == :approve { "A" } else { "B" }
        sharing = was.holds.keys().filter(other => was.holds[other] == object) + [wish]
        fits = sharing.size <= 2 and not (sharing.has(:first) and sharing.has(:rival))
        expect is_saved(wish.given(object)) == (is_waiting and fits)
        if is_waiting and fits { record.holds[wish] = object }
      }
      :decline => {
        expect is_saved(:decline(wish.request())) == is_waiting
        if is_waiting { record.declined.add(wish) }
      }
      :undo => if load("m").decision(wish.id) is some(made) { expect is_saved(:withdraw(made)) }
      :delete_request => _ = listed.swap_remove(wish)
      :relist_request => listed.add(wish)
      :delete_decision => if io.exists("m/decisions.csv") {
        delete_rows("m/decisions.csv", wish.id)
      }
      :delete_all_decisions | :use_older_decisions => {
        record = versions[if deed == :use_older_decisions { Int(wish) % versions.size } else { 0 }]
        record.put_back()
      }
    }

    if deed is :undo | :delete_decision {
      _ = record.declined.swap_remove(wish)
      _ = record.holds.swap_remove(wish)
    }

    record.saved = file("m/decisions.csv")
    list_requests(listed.keys())
    if deed is :delete_decision | :delete_all_decisions | :use_older_decisions {
      lost = Wish.all.filter(each => was.holds.has(each) and not record.holds.has(each))
      swapped = Wish.all.filter(
        each => was.holds.has(each)
          and record.holds.has(each)
          and was.holds[each] != record.holds[each]
      )
      if remedy == :give_up {
        for named in [lost, swapped] {
          for at, given_up in named {
            expect_standstill(named[at..])
            io.remove("m/conditions/{given_up.id}.txt")
          }
        }
      } else if not (lost + swapped).is_empty() {
        expect_standstill(if lost.is_empty() { swapped } else { lost })
        record = was
        record.put_back()
      }
    } else {
      expect_documents(record.holds)  // Only an edit by hand has to wait for a reload.
    }

    contents = open("m", today())
    expect contents.unwritten is none
    queued = Wish.all.filter(each => listed.has(each) or record.holds.has(each))
    expect contents.books.queue().map(row => "{row.id}").sorted() == queued.map(each => "{each.id}")
    expect_documents(record.holds)
    versions.push_unique(record)
  }
}

// Returns what the curator is told if the change is refused, or with no change, if a reload is.
fn refusal(change: Change? = none) -> Text {
  {
    _ = if change is some(made) { save("m", made, today()) } else { open("m", today()) }
    "it went ahead"
  } catch e {
    "{e}"
  }
}

// Whatever is tried, it's refused for just these requests, and no file changes.
fn expect_standstill(lost: [Wish]) {
  before = copy Fs.files
  named = " for {lost.map(wish => "{wish.id}").join(", ")}, whose"
  expect refusal().contains(named)

  var changes = load("m").decisions.map(made => Change.withdraw(made))
  for wish in Wish.all {
    changes.append([wish.given("A"), wish.given("B"), rotation_for(wish), :decline(wish.request())])
  }

  for change in changes { expect refusal(change).contains(named) }
  expect Fs.files == before
}

fn is_saved(change: Change) -> Bool {
  _ = save("m", change, today()) catch ledger.Refusal(_) { return false }
  true
}

test "an approval, an undo and a reload at the same time lose nothing of each other's" {
  stock_two_objects()
  made = save("m", Wish.first.given("A"), today()).books.decisions[0]
  contents = simulate(only: [], () => tasks.map_index(3, at => match at {
    0 => save("m", Wish.third.given("B"), today())
    1 => save("m", :withdraw(made), today())
    else => open("m", today())
  }))

  expect contents.all(each => each.unwritten is none)
  expect_documents(Map.of_pairs([(Wish.third, "B")]))
}

test "whatever fails while two curators decide and undo, no showing seems to be lost" {
  set_time_limit(120s)
  stock_two_objects()
  made = save("m", Wish.first.given("A"), today()).books.decisions[0]
  changes = [Change.withdraw(made), Wish.rival.given("B")]
  told = simulate(() => tasks.map_index(2, at => sim.with_crashes(() => {
    refusal(changes[at]) + refusal()
  })))

  expect not told.any(text => text.contains("Restore"))
  Disk.restart(Sim.below(9))
  expect open("m", today()).unwritten is none
}

test "a decision and its documents outlast a power cut straight after the save" {
  stock_two_objects()
  made = save("m", Wish.first.given("A"), today()).books.decisions[0]
  _ = save("m", Wish.third.given("B"), today())
  _ = save("m", :withdraw(made), today())
  Disk.restart(each(0..10))
  expect_documents(Map.of_pairs([(Wish.third, "B")]))
}

// Leaves R1 approved, as a save does if it's killed or fails just before it syncs the folder.
fn approve_without_last_sync() {
  var books = load("m")
  books.approve(books.requests[0], "A", books.requests[0].asked.showing, today())
  io.save("m/next", sheets.write_decisions(books.decisions))
  io.rename("m/next", "m/decisions.csv", durable: false)
}

test "a decision that a reload has shown outlasts a power cut, even if its save was cut short" {
  _ = open("m", today())
  approve_without_last_sync()
  Fs.denied = ["m/calendar.txt"]  // Writing this would sync the folder too.
  expect open("m", today()).books.decisions.size == 1
  Disk.restart(each(0..10))
  expect held() == ["R1"]
}

test "a decision that can't be made durable isn't shown, and gets no conditions" {
  _ = open("m", today())
  approve_without_last_sync()
  Fs.failing_syncs = 1
  expect open("m", today()) fails io.Error { .. }
  expect file("m/conditions/R1.txt") is none
}

test "a disk that can't sync a folder can still be used" {
  Fs.can_sync_folders = false
  _ = save("m", approval(0), today())
  expect open("m", today()).books.decisions.size == 1
}

// This takes all of the light of both objects.
fn rotation_for(wish: Wish, objects: [Str; 2] = ["A", "B"]) -> Change {
  :rotate(wish.request(), turns_of(wish.opens, [(objects[0], 35), (objects[1], 35)]))
}

fn held_objects() -> List<Text> {
  load("m").decisions.flat_map(made => made.bookings.map(each => "{each.object}"))
}

test "a rotation has one file of conditions and each turn in the calendar, until it's undone" {
  stock_two_objects()
  made = save("m", rotation_for(:first), today()).books.decisions[0]
  expect load("m").decisions == [made] and io.list_names("m/conditions") == ["R1.txt"]
  calendar = io.read_text("m/calendar.txt")
  expect calendar.contains("1 Mar  A  opens at Hall, 50 lux, R1 rotation, turn 1 of 2")
  expect calendar.contains("5 Apr  B  opens at Hall, 50 lux, R1 rotation, turn 2 of 2")

  _ = save("m", :withdraw(made), today())
  expect_documents(Map())
}

test "a rotation whose rows have all gone is missed like any other showing" {
  stock_two_objects()
  _ = save("m", rotation_for(:first), today())
  delete_rows("m/decisions.csv", "R1")
  expect_standstill([:first])
}

test "of a rotation and a colleague's claim on one of its objects, just one is held, and whole" {
  stock_two_objects()
  (rival, rivals_objects): (Change, List<Text>) = each(
    (Wish.third.given("A"), ["A"]),
    (Wish.third.given("B"), ["B"]),
    (rotation_for(:third, ["B", "A"]), ["B", "A"]),
  )
  changes = [rotation_for(:first), rival]
  saved = simulate(only: [], () => tasks.map_index(2, at => is_saved(changes[at])))
  expect saved[0] != saved[1]
  expect held_objects() == if saved[0] { ["A", "B"] } else { rivals_objects }
}

fn has_all_turns_or_none() -> Bool {
  count = (file("m/decisions.csv") else "").lines().count(line => line.starts_with("R1,rotation,"))
  count == 2 or count == 0 and file("m/conditions/R1.txt") is none
}

test "whatever fails while a rotation is saved or undone, it's held whole or not at all" {
  set_time_limit(120s)
  stock_two_objects()
  is_undo = each(false, true)
  var change = rotation_for(:first)
  if is_undo {
    change = :withdraw(save("m", change, today()).books.decisions[0])
  }

  told = always(has_all_turns_or_none, () => {
    outcome = simulate(() => sim.with_crashes(() => refusal(change)))
    Disk.restart(Sim.below(9))
    outcome
  })

  expect open("m", today()).unwritten is none
  is_held = held_objects() == ["A", "B"]
  expect is_held or held_objects() == []
  expect told != "it went ahead" or is_held != is_undo
  expect (file("m/conditions/R1.txt") is not none) == is_held
}

// Edits the close in the request's row, and returns the change that would take it.
fn new_close(wish: Wish, closes: Str) -> Change {
  edit_file("m/requests.csv", "{wish.opens},{wish.closes}", "{wish.opens},{closes}")
  books = load("m")
  :change_close(books.requests[Int(wish)], books.decision(wish.id) else panic("it's waiting"))
}

fn held_closes() -> List<Text> {
  load("m").decisions.flat_map(made => made.bookings.map(each => days.text(each.showing.last)))
}

test "a new close is saved with its conditions and the calendar, beside the other decisions" {
  stock_two_objects()
  _ = save("m", Wish.first.given("B"), today())
  _ = save("m", Wish.third.given("A"), today())
  expect save("m", new_close(:first, "2028-03-15"), day("2028-03-02")).unwritten is none
  expect held_closes() == ["15 Mar 2028", "10 Mar 2029"]
  written = io.read_text("m/conditions/R1.txt")
  expect written.contains("R1, offered on 2 Mar 2028") and written.contains("12,000 lux-hours")
  expect io.read_text("m/calendar.txt").contains("15 Mar  B  closes at Hall")
}

test "a new close that's refused at the save changes no file" {
  stock_two_objects()
  _ = save("m", Wish.first.given("A"), today())
  change = new_close(:first, "2028-03-15")
  (record, reason) = each(
    ("A,Tour,2031-01-01,2031-01-10,100,8,0\n", ledger.Refusal.too_much_light),
    ("A,Tour,2028-03-15,2028-03-15,1,1,0\n", ledger.Refusal.dates_clash),
  )
  io.append_lines("m/showings.csv", record)
  before = copy Fs.files
  expect refusal(change) == reason.message and Fs.files == before
}

test "of a new close and a colleague's change that rules it out, just one is saved" {
  stock_two_objects()
  made = save("m", Wish.first.given("A"), today()).books.decisions[0]
  change = new_close(:first, "2028-03-15")
  (rival, rivals_closes): (Change, List<Text>) = each(
    (Wish.third.given("A"), ["10 Mar 2028", "10 Mar 2029"]),
    (Change.withdraw(made), []),
    (change, ["15 Mar 2028"]),
  )
  changes = [change, rival]
  saved = simulate(only: [], () => tasks.map_index(2, at => is_saved(changes[at])))
  expect saved[0] != saved[1]
  expect held_closes() == if saved[0] { ["15 Mar 2028"] } else { rivals_closes }
}

// Whether R1 is held to just one of its two closes, and any conditions have that one.
fn has_old_close_or_new() -> Bool {
  rows = (file("m/decisions.csv") else "").lines()
  closes = rows.filter_map(row => row.split(',').get(6)?.strip_prefix("2028-04-"))
  if closes is not ["04", "11" | "14"] { return false }
  file("m/conditions/R1.txt")?.contains("1 Mar 2028 to {closes[1]} Apr 2028") != false
}

test "whatever fails while a close is changed, the showing is held with the old one or the new" {
  set_time_limit(120s)
  stock_two_objects()
  turns = turns_of("2028-03-01", [("A", 35), ("B", 7)])
  _ = save("m", :rotate(Wish.first.request(), turns), today())
  change = new_close(:first, "2028-04-14")
  told = always(has_old_close_or_new, () => {
    outcome = simulate(() => sim.with_crashes(() => refusal(change)))
    Disk.restart(Sim.below(9))
    outcome
  })

  expect open("m", today()).unwritten is none and has_old_close_or_new()
  close = held_closes()[1]
  expect told != "it went ahead" or close == "14 Apr 2028"
  expect file("m/conditions/R1.txt") is not none
  expect io.read_text("m/calendar.txt").contains("{close.trim_suffix(" 2028")}  B  closes")
}

type Pick = Int where 0 <= it <= 3

// Some of these ids begin with another.
const similar_ids: [Str; 4] = ["A", "A 1", "A1", "B\tB"]

fn stock_similar_objects(cells: Str) {
  rows = similar_ids.map(id => "{id},{cells}\n")
  io.save("m/objects.csv", "id,title,medium,group,allowance,years,rest_days\n" + rows.join(""))
}

// A decision for R1, with a pick for each of its terms.
fn promise(picks: [Pick; 8]) -> Decision {
  [object, extra_turns, delay, extra_weeks, extra_days, brightness, week, travel_days] = picks
  weeks: [Str; 4] = ["0", "Mon-Fri 1", "Mon-Fri 10", "Mon-Fri 1; Sat 4"]
  terms =
    shown("2028-03-01", "2028-03-01", [1, 10, 1000, 1001][brightness], weeks[week], travel_days)
  var bookings = List<Booking>(), first = terms.first + delay
  for at in 0..=extra_turns {
    length = if at < extra_turns { 7 + 7 * extra_weeks } else { 1 + 7 * at + extra_days }
    showing = Showing { ..terms, first, last: first + length - 1 }
    bookings.push(Booking { object: similar_ids[(object + at) % 4], venue: "Hall", showing })
    first += length
  }

  outcome: ledger.Outcome = if extra_turns > 0 { :rotation } else { :offered }
  Decision { request: "R1", outcome, decided_on: today(), bookings, asked: none }
}

test "conditions stop everything if any term isn't as it's held, and are otherwise rewritten" (
  picks: [Pick; 8],
  other_pick: Pick,
  are_objects_edited: Bool,
) {
  set_time_limit(120s)
  stock_similar_objects("Dawn,Brightness 5 lux,,8000,5,0")
  promised = promise(picks)
  io.save("m/decisions.csv", sheets.write_decisions([promised]))
  _ = open("m", today())

  var other_picks = picks
  other_picks[each(0..8)] = other_pick
  var older = Decision { ..promise(other_picks), decided_on: today() - 1 }
  has_same_terms = older.bookings == promised.bookings
  older.bookings = older.bookings.map(booking => Booking { ..booking, venue: "Annex" })
  io.save("m/decisions.csv", sheets.write_decisions([older]))
  if are_objects_edited { stock_similar_objects(",,Sea,9000,3,30") }

  if not has_same_terms { return expect_standstill([:first]) }
  books = open("m", today()).books
  expect file("m/conditions/R1.txt") == conditions.text(older, books.objects_of(older))
}

// R1's conditions are for B, and decisions.csv holds A.
fn take_back_an_offer() {
  stock_two_objects()
  _ = save("m", Wish.first.given("B"), today())
  edit_file("m/decisions.csv", ",B,", ",A,")
}

test "conditions with other terms aren't removed for a change of capitals" {
  Fs.ignores_case = each(false, true)
  take_back_an_offer()
  change_capitals()
  expect_standstill([:first])
}

test "whatever fails, conditions with other terms are kept and nothing is decided" {
  take_back_an_offer()
  before = (file("m/conditions/R1.txt"), file("m/decisions.csv"))
  _ = simulate(() => refusal() + refusal(:decline(Wish.third.request())))
  expect (file("m/conditions/R1.txt"), file("m/decisions.csv")) == before
}

test "a held request's conditions that can't be read stop a decision, and a start only warns" {
  take_back_an_offer()
  Fs.denied = ["m/conditions/R1.txt"]
  expect save("m", :decline(Wish.third.request()), today()) fails audit.Doubt.unreadable(_)
  expect open("m", today()).unwritten?.contains("R1.txt") == true
}

test "whatever fails while two curators change one showing, its conditions never disagree" {
  set_time_limit(120s)
  stock_two_objects()
  made = save("m", Wish.first.given("A"), today()).books.decisions[0]
  later = new_close(:first, "2028-03-15")
  request = load("m").requests[0]
  plans: [List<Change>; 2] = [
    [later],
    [:withdraw(made), :approve(request, "B", request.asked.showing)],
  ]
  told = simulate(() => tasks.map_index(2, at => sim.with_crashes(() => {
    plans[at].map(change => refusal(change)).join("")
  })))

  expect not told.any(text => text.contains("Restore"))
  Disk.restart(Sim.below(9))
  expect open("m", today()).unwritten is none
}

type Belonging = notes | empty_file | other_conditions | subfolder | link | broken_link

fn Belonging.put_at(self, path: Path) {
  match self {
    :notes => io.save(path, "My notes")
    :empty_file => io.save(path, "")
    :other_conditions => io.save(path, "CONDITIONS OF DISPLAY\n\nRequest  R9, approved\n")
    :subfolder => io.make_folders(path)
    :link => file_details.make_symlink("../objects.csv", path)
    :broken_link => file_details.make_symlink("gone.txt", path)
  }
}

type Act = approve | offer | rotate | decline | undo | reload
type Acts = List<(Act, Bool)> where it.size <= 8

test "whatever is decided, the curator's own file stays, and stops only what would replace it" (
  belonging: Belonging,
  acts: Acts,
  has_capital: Bool,
  ignores_case: Bool,
) {
  Fs.ignores_case = ignores_case
  stock_two_objects()
  _ = open("m", today())
  name = if has_capital { "R1.txt" } else { "r1.txt" }
  belonging.put_at("m/conditions/{name}")
  before = file("m/conditions/{name}")
  for (act, is_its_request) in acts {
    wish: Wish = if is_its_request { :first } else { :third }
    change: Change? = match act {
      :approve => wish.given("A")
      :offer => wish.given("B")
      :rotate => rotation_for(wish)
      :decline => :decline(wish.request())
      :undo => load("m").decision(wish.id).map(made => Change.withdraw(made))
      :reload => none
    }

    is_valid = act is :undo | :reload or held() == [] and load("m").decision(wish.id) is none
    would_replace =
      is_its_request and act is :approve | :offer | :rotate and (has_capital or ignores_case)
    files = copy Fs.files
    told = refusal(change)
    expect io.list_names("m/conditions").has(name) and file("m/conditions/{name}") == before
    expect not would_replace or Fs.files == files
    expect not is_valid
      or told.contains(if would_replace { "replace conditions/R1.txt" } else { "it went ahead" })
  }
}

test "whatever fails while two curators decide its request, the curator's own file stays" {
  set_time_limit(120s)
  stock_two_objects()
  _ = open("m", today())
  Belonging.notes.put_at("m/conditions/R1.txt")
  changes = [Wish.first.given("A"), :decline(Wish.first.request())]
  _ = simulate(() => tasks.map_index(2, at => sim.with_crashes(() => refusal(changes[at]))))
  _ = open("m", today())
  expect held() == [] and file("m/conditions/R1.txt") == "My notes"
}
