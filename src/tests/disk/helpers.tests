// The tests in this folder open and save a collection in m/, on a fake disk.
import io
import system { FakeDisk }
import /src/booking { Booking, Request }
import /src/change { Change }
import /src/collection { Id }
import /src/days
import /src/fixtures { shown, today, turns_of }
import /src/folder { open, save, saved_books }
import /src/ledger { Refusal }

// The object has the light for one of the two requests.
pub fn museum_disk() -> FakeDisk {
  var disk = FakeDisk.new()
  columns = "object,venue,opens,closes,lux,hours,travel_days\n"
  disk.write_file(
    "m/objects.csv",
    "id,title,medium,group,allowance,years,rest_days\nA,,,,8000,5,0\n",
  )
  disk.write_file("m/showings.csv", columns)
  disk.write_file(
    "m/requests.csv",
    "id,{columns}R1,A,Hall,2028-03-01,2028-03-10,100,8,0\n../R2,A,Hall,2029-03-01,2029-03-10,100,8,0\n",
  )
  disk
}

with Fs, Disk, FileInfo, FileControl = museum_disk()

pub fn approval(at: Size) -> Change {
  request = saved_books().requests[at]
  :approve(request, "A", request.asked.showing)
}

// Each object has the light for two of the four requests, and R1 and R2 want the same days.
pub fn stock_two_objects() {
  io.save(
    "m/objects.csv",
    "id,title,medium,group,allowance,years,rest_days\nA,Dawn,,Sea,16000,5,0\nB,Fog,,Sea,16000,5,0\n",
  )
  list_requests(Wish.all)
}

pub table Wish | id: Str | opens: Str   | closes: Str  | span: Str {
  first        | "R1"    | "2028-03-01" | "2028-03-10" | "1 Mar 2028 to 10 Mar 2028"
  rival        | "R2"    | "2028-03-10" | "2028-03-19" | "10 Mar 2028 to 19 Mar 2028"
  third        | "R3"    | "2029-03-01" | "2029-03-10" | "1 Mar 2029 to 10 Mar 2029"
  fourth       | "R4"    | "2030-03-01" | "2030-03-10" | "1 Mar 2030 to 10 Mar 2030"
}

pub fn list_requests(wishes: [Wish]) {
  rows = wishes.map(wish => "{wish.id},A,Hall,{wish.opens},{wish.closes},100,8,0\n")
  io.save("m/requests.csv", "id,object,venue,opens,closes,lux,hours,travel_days\n" + rows.join(""))
}

pub fn Wish.request(self) -> Request {
  showing = shown(@opens, @closes, 100)
  Request { id: @id, asked: Booking { object: "A", venue: "Hall", showing } }
}

pub fn Wish.given(self, object: Id) -> Change {
  :approve(@request(), object, @request().asked.showing)
}

// This takes all of the light of both objects.
pub fn rotation_for(wish: Wish, objects: [Str; 2] = ["A", "B"]) -> Change {
  :rotate(wish.request(), turns_of(wish.opens, [(objects[0], 35), (objects[1], 35)]))
}

// Edits the close in the request's row, and returns the change that would take it.
pub fn new_close(wish: Wish, closes: Str) -> Change {
  edit_file("m/requests.csv", "{wish.opens},{wish.closes}", "{wish.opens},{closes}")
  books = saved_books()
  :change_close(books.requests[Int(wish)], books.decision(wish.id) else panic("it's waiting"))
}

pub fn is_saved(change: Change) -> Bool {
  _ = save("m", change, today()) catch Refusal(_) { return false }
  true
}

// Returns what the curator is told if the change is refused, or with no change, if a reload is.
pub fn refusal(change: Change? = none) -> Text {
  {
    _ = if change is some(made) { save("m", made, today()) } else { open("m", today()) }
    "it went ahead"
  } catch e {
    "{e}"
  }
}

pub fn file(path: Str) -> Text? { Fs.files.get(path)?.utf8_lossy() }

pub fn held() -> List<Text> {
  saved_books().decisions.filter(each => each.is_held()).map(each => each.request)
}

pub fn held_objects() -> List<Text> {
  saved_books().decisions.flat_map(made => made.bookings.map(each => "{each.object}"))
}

pub fn held_closes() -> List<Text> {
  saved_books().decisions.flat_map(made => made.bookings.map(each => days.text(each.showing.last)))
}

pub fn edit_file(path: Path, from: Str, to: Str) {
  text = io.read_text(path)
  expect text.contains(from)
  io.save(path, text.replace(from, to))
}

// Deletes the rows that begin with this id, as a curator would in a spreadsheet.
pub fn delete_rows(path: Path, id: Str) {
  kept = io.read_text(path).lines().filter(line => not line.replace("\"", "").starts_with("{id},"))
  io.save(path, kept.join("\n") + "\n")
}

pub fn change_capitals() {
  for name in ["requests.csv", "decisions.csv"] { edit_file("m/{name}", "R1,", "r1,") }
}

pub fn approve_and_change_capitals() {
  _ = save("m", approval(0), today())
  change_capitals()
}

// `holds` has the object that each request should hold.
pub fn expect_documents(holds: Map<Wish, Text>) {
  expect held().sorted() == holds.map((wish, _) => "{wish.id}").sorted()
  expect io.list_names("m/conditions") == holds.map((wish, _) => "{wish.id}.txt").sorted()
  openings = io.read_text("m/calendar.txt").lines().filter(line => line.contains("opens at"))
  expect openings.size == holds.size
  for wish, object in holds {
    (name, outcome) = if object == "A" { ("A Dawn", "approved") } else { ("B Fog", "offered") }
    written = io.read_text("m/conditions/{wish.id}.txt")
    expect written.contains("{wish.id}, {outcome}") and written.contains(name)
    expect written.contains(wish.span)
    expect openings.any(
      line => line.ends_with("{object}  opens at Hall, 100 lux, {wish.id} {outcome}")
    )
  }
}

// Whatever is tried, it's refused for just these requests, and no file changes.
pub fn expect_standstill(lost: [Wish]) {
  before = copy Fs.files
  named = " for {lost.map(wish => "{wish.id}").join(", ")}, whose"
  expect refusal().contains(named)

  var changes = saved_books().decisions.map(made => Change.undo(made))
  for wish in Wish.all {
    changes.append([wish.given("A"), wish.given("B"), rotation_for(wish), :decline(wish.request())])
  }

  for change in changes { expect refusal(change).contains(named) }
  expect Fs.files == before
}
