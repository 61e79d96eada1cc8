import ./csv_rows { Mistake }
import ./fixtures { objects_header, showings_header, shown, turns_of, two_objects }
import ./sheets
import ./showing { Showing }

table Awkward | text: Str {
  formula     | "=A1"
  mark        | "'"
  quote       | "\""
  comma       | ","
  space       | " "
  tab         | "\t"
  new_line    | "\r\n"
  number      | "007"
  minus       | "-"
  accent      | "é"
}

// A fortnight on these terms.
fn two_turns(booking: Booking) -> List<Booking> {
  turns_of("2030-01-01", [("A", 7), ("B", 7)]).map(turn => {
    showing = Showing { ..booking.showing, first: turn.showing.first, last: turn.showing.last }
    Booking { ..booking, object: turn.object, showing }
  })
}

// The text goes through a request first, as all of a decision's text does.
fn reads_back(text: Str, terms: Showing, outcome: Outcome, decided_on: Day) -> Bool {
  var writer = csv.Writer.for_programs(',')
  id = "{text.first_bytes(83)}1"  // Each byte may take three in a file's name.
  writer.write_row([id, "A", text, "2030-01-01", "2030-01-02", "50", "8", "0"])
  request = sheets.read_requests("id,{showings_header}{writer.take_text()}", two_objects())[0]

  booking = Booking { ..request.asked, showing: terms }
  bookings: List<Booking> = if outcome is :rotation { two_turns(booking) } else { [booking] }
  decision = Decision { request: request.id, outcome, decided_on, bookings, asked: request.asked }

  decisions = [
    each(decision, Decision { ..decision, asked: booking }, Decision { ..decision, asked: none }),
  ]
  decode(encode(decisions), two_objects()) == decisions
}

test "whatever a request holds, its decision reads back as it was saved" (
  pieces: List<Awkward>,
  terms: Showing,
  outcome: Outcome,
  decided_on: Day,
) {
  // A request can't hold what looks like a ditto mark's cell, so that gets a letter in front.
  first = pieces.first_where(piece => piece is not :space | :tab)
  lead = if pieces.has(:new_line) and first is some(:comma | :new_line) { "x" } else { "" }
  expect reads_back(lead + pieces.map(piece => piece.text).join(""), terms, outcome, decided_on)
}

test "an apostrophe that the curator typed is kept" {
  expect reads_back("' ", shown("2030-01-01", "2030-01-02", 50), :approved, 0)
}

test "notes that were added to the decisions aren't silently dropped" {
  text = "request,outcome,decided_on,notes,{showings_header}"
    + "R1,approved,2027-01-07,ask Jo,A,Hall,2030-01-01,2030-01-02,50,8,0\n"
  expect decode(text, two_objects()) fails Mistake { .. }
  expect decode(text.replace("ask Jo", ""), two_objects()).size == 1
}

// Curators have files in this form, so a later version has to go on reading it.
test "the older saved form of a decision" {
  saved = "\u{feff}request,outcome,decided_on,object,venue,opens,closes,lux,hours,travel_days\r\n"
    + "R1,offered,1970-01-02,B,'=Hall,2030-01-01,2030-02-01,70,Tue-Sun 7,4\r\n"
  showing = shown("2030-01-01", "2030-02-01", 70, "Tue-Sun 7", travel_days: 4)
  booking = Booking { object: "B", venue: "=Hall", showing }
  decision = Decision {
    request: "R1",
    outcome: :offered,
    decided_on: 1,
    bookings: [booking],
    asked: none,
  }

  expect decode(saved, two_objects()) == [decision]
}

// Z isn't in the collection.
const saved_with_asked =
  "\u{feff}request,outcome,decided_on,object,venue,opens,closes,lux,hours,travel_days,"
    + "asked_object,asked_venue,asked_opens,asked_closes,asked_lux,asked_hours,asked_travel_days\r\n"
    + "R1,offered,1970-01-02,B,Hall,2030-01-01,2030-02-01,70,Tue-Sun 7,4,"
    + "Z,Annex,2029-01-01,2029-03-01,80,Mon-Sun 8,5\r\n"

test "the saved form of a decision has what was asked for, even if that object has gone" {
  decisions = decode(saved_with_asked, two_objects())
  showing = shown("2029-01-01", "2029-03-01", 80, travel_days: 5)
  expect decisions[0].asked == Booking { object: "Z", venue: "Annex", showing }
  expect encode(decisions)
    == saved_with_asked.replace("days\r", "days,turn,turns\r").replace("5\r", "5,,\r")
}

test "a damaged record of what was asked for isn't taken to be none" {
  (cell, damaged, message) = each(
    (",Z,", ",,", "asked_object can't be blank"),
    (",80,", ",,", "asked_lux is empty"),
    ("2029-03-01", "3029-03-01", "asked_closes must be in the years"),
  )
  text = saved_with_asked.replace(cell, damaged)
  told = "{decode(text, two_objects()).size} read" catch e { "{e}" }
  expect told.starts_with("decisions.csv: line 2: {message}")
}

fn three_objects() -> Map<Text, Object> {
  sheets.read_objects(objects_header + "A,,,,1,1,0\nB,,,,1,1,0\nC,,,,1,1,0\n")
}

const asked_cells = "A,Hall,2030-01-01,2030-01-31,50,Mon-Sun 8,0"

// Curators have files in this form, so a later version has to go on reading it.
const rotation_rows: [Str; 3] = [
  "G-3,rotation,1970-01-02,B,Hall,2030-01-01,2030-01-14,50,Mon-Sun 8,0,{asked_cells},1,3",
  "G-3,rotation,1970-01-02,A,Hall,2030-01-15,2030-01-21,50,Mon-Sun 8,0,{asked_cells},2,3",
  "G-3,rotation,1970-01-02,C,Hall,2030-01-22,2030-01-31,50,Mon-Sun 8,0,{asked_cells},3,3",
]

fn saved_rows(rows: [Str]) -> Text { encode([]) + rows.map(row => "{row}\r\n").join("") }

fn decisions_mistake(text: Str) -> Text {
  _ = decode(text, three_objects()) catch e { return "{e}" }
  "no mistake"
}

test "a rotation is saved as a row for each turn, and is one decision in whatever order they are" {
  [first, second, third] = rotation_rows
  decisions = decode(saved_rows(rotation_rows), three_objects())
  expect decisions.size == 1 and decisions[0].outcome == :rotation
  expect decisions[0].bookings == turns_of("2030-01-01", [("B", 14), ("A", 7), ("C", 10)])
  expect encode(decisions) == saved_rows(rotation_rows)

  other = "R1,declined,1970-01-02,{asked_cells},{asked_cells},,"
  expect decode(saved_rows([third, other, first, second]), three_objects())[..1] == decisions
}

test "part of a rotation is refused, whichever turns are left" {
  var rows = List<Str>()
  for row in rotation_rows {
    if each(true, false) { rows.push(row) }
  }

  expect decisions_mistake(saved_rows(rows)) == match rows.size {
    0 | 3 => "no mistake"
    else => "decisions.csv: line 2: G-3's rotation has only {rows.size} of its 3 turns"
  }
}

test "a rotation that was edited into something else is refused" {
  (was, edited, message) = each(
    ("2030-01-15,", "2030-01-16,", "has a gap between turns 1 and 2"),
    ("2030-01-21,", "2030-01-22,", "has an overlap between turns 2 and 3"),
    (",2,3\r", ",1,3\r", "doesn't have each of its turns once"),
    (",2,3\r", ",,\r", "doesn't have each of its turns once"),
    (",3\r", ",2\r", "doesn't have each of its turns once"),
    ("01-02,C", "01-03,C", "has rows that aren't of one decision"),
    ("rotation,1970-01-02,B", "approved,1970-01-02,B", "has rows that aren't of one decision"),
    ("0,2,3\r", "1,2,3\r", "has rows that aren't of one decision"),
    (",C,", ",B,", "needs two to four objects"),
    ("2030-01-21,50", "2030-01-21,60", "needs two to four objects"),
    ("22,2030-01-31", "22,2030-01-27", "needs two to four objects"),
  )
  told = decisions_mistake(saved_rows(rotation_rows).replace(was, edited))
  expect told.starts_with("decisions.csv: line ") and told.contains(": G-3's rotation {message}")
}

test "one turn doesn't pass for a whole decision" {
  row = rotation_rows[0]
  edited = each(
    row.replace("rotation", "approved"),
    row.replace(",1,3", ",,"),
    row.replace(",1,3", ",1,1"),
  )
  expect decisions_mistake(saved_rows([edited]))
    .starts_with("decisions.csv: line 2: G-3's rotation ")
}

test "a request has no other decision beside its rotation" {
  (id, outcome) = each(("G-3", "declined"), ("g-3", "rotation"))
  other = "{id},{outcome},1970-01-02,{asked_cells},{asked_cells},,\r\n"
  expect decisions_mistake(saved_rows(rotation_rows) + other)
    == "decisions.csv: line 5: {id} is listed twice"
}

test "a decision that was saved with a venue like a ditto mark still loads" {
  saved = saved_with_asked.replace("Hall", "\",Hall\nB,\"")
  expect decode(saved, two_objects()).size == 1
}
