import ./fixtures { shown, turns_of }

const objects_header = "id,title,medium,group,allowance,years,rest_days\n"

// Returns what the curator is told about these rows of objects.csv.
fn objects_mistake(rows: Str) -> Text {
  _ = read_objects(objects_header + rows) catch e { return "{e}" }
  "no mistake"
}

test "objects are read as a spreadsheet saves them" {
  objects = read_objects(
    "\u{feff}ID,Title,Medium,Group,Allowance,Years,Rest days,Shelf\r\n"
      + "W1,\"Harbor, dawn\", Watercolor ,Sea,75000,5,180,B4\r\n,,,,,,,\r\n"
  )
  care = Care { allowance: 75_000, years: 5, rest_days: 180 }
  expect objects.values()
    == [Object { id: "W1", title: "Harbor, dawn", medium: "Watercolor", group: "Sea", care }]
}

test "a mistake in the objects is reported with its line" {
  expect objects_mistake("W1,a,b,,1,1,0\nW1,a,b,,1,1,0\n")
    == "objects.csv: line 3: W1 is listed twice"
  expect objects_mistake("W1,a,b,,1,0,0\n") == "objects.csv: line 2: years must be 1 to 100"
  expect objects_mistake("W1,a,b,,1.5,1,0\n")
    == "objects.csv: line 2: allowance must be a whole number"
  expect objects_mistake(",a,b,,1,1,0\n") == "objects.csv: line 2: id can't be blank"
  expect objects_mistake("W1,a,b,,1,1,\n")
    == "objects.csv: line 2: rest_days is empty, but must be a whole number"
  expect objects_mistake("W1,a\n")
    == "objects.csv: line 2: a row has a different number of cells than the header"
}

test "a missing column is a mistake even if there are no rows" {
  expect read_objects("id,title,medium,group,allowance,years,rest\n") fails Mistake {
    message: "line 1: no column is named rest_days",
    ..,
  }
}

test "a mistake in headings that come after blank lines is on their own line" {
  expect read_objects("\n\nid\n") fails Mistake { message: "line 3: no column is named title", .. }
}

test "UTF-8 is read as it is, and a mistake in it is on the line of the first bad byte" {
  good = "\u{feff}id\r\nMusée\r\n"
  expect decode("a.csv", good) == good

  (contents, line) = each(
    (concat([[u8(0xff), 0xfe], "i\0d\0\n\0"]), 1),  // UTF-16
    (concat([good, [u8(0xe9)], "\n", [u8(0xe9)]]), 3),
    (concat([good, "\n", [u8(0xc3)]]), 4),  // cut off in the middle of a letter
  )
  told = decode("a.csv", contents) catch e { "{e}" }
  expect told.starts_with("a.csv: line {line}: ")
}

const showings_header = "object,venue,opens,closes,lux,hours,travel_days\n"

fn two_objects() -> Map<Text, Object> { read_objects(objects_header + "A,,,,1,1,0\nB,,,,1,1,0\n") }

fn showings_mistake(rows: Str) -> Text {
  _ = read_showings(showings_header + rows, two_objects()) catch e { return "{e}" }
  "no mistake"
}

test "showings are filed under their objects" {
  recorded = read_showings(
    showings_header
      + "A,Hall,2020-01-01,2020-01-01,50,8,0\n"
      + "B,Tour,2030-01-01,2030-02-01,70,Tue-Sun 7,4\n"
      + "A,Hall,2010-01-01,2010-01-02,50,8,0\n",
    two_objects(),
  )
  tour = shown("2030-01-01", "2030-02-01", 70, "Tue-Sun 7", travel_days: 4)
  expect recorded.get("A")?.size == 2
  expect recorded.get("B") == [Booking { object: "B", venue: "Tour", showing: tour }]
}

test "a showing that can't be counted stops the load" {
  (row, message) = each(
    ("a,,2020-01-01,2020-01-02,50,8,0", "a isn't in objects.csv"),
    ("A,,2020-01-02,2020-01-01,50,8,0", "it closes before it opens"),
    ("A,,2020-01-01,9999-12-31,50,8,0", "closes must be in the years 1800 to 2999"),
    ("A,,2021-02-29,2021-03-01,50,8,0", "opens must be a date"),
    ("A,,2020-01-01,2020-01-02,0,8,0", "lux must be 1 to 200000"),
    ("A,,2020-01-01,2020-01-02,50,7.5,0", "hours must be whole hours a day"),
    ("A,,2020-01-01,2020-01-02,50,8,-1", "travel_days must be 0 to 36600"),
  )
  expect showings_mistake(row).starts_with("showings.csv: line 2: {message}")
}

test "each request needs an id of its own" {
  row = "A,Hall,2030-01-01,2030-01-02,50,8,0\n"
  expect read_requests("id,{showings_header}R1,{row}R2,{row}", two_objects()).size == 2
  expect read_requests("id,{showings_header}R1,{row}r1,{row}", two_objects()) fails Mistake {
    message: "line 3: r1 is listed twice",
    ..,
  }
}

test "accented capitals don't make a new id either" {
  row = "A,Hall,2030-01-01,2030-01-02,50,8,0\n"
  expect read_requests("id,{showings_header}É1,{row}E1,{row}", two_objects()).size == 2
  expect read_requests("id,{showings_header}É1,{row}é1,{row}", two_objects()) fails Mistake {
    message: "line 3: é1 is listed twice",
    ..,
  }
}

table Awkward | text: Str {
  formula     | "=A1"
  mark        | "'"
  quote       | "\""
  comma       | ","
  space       | " "
  tab         | "\t"
  new_line    | "\r\n"
  number      | "007"
  minus       | "-"
  accent      | "é"
}

// A fortnight on these terms.
fn two_turns(booking: Booking) -> List<Booking> {
  turns_of("2030-01-01", [("A", 7), ("B", 7)]).map(turn => {
    showing = Showing { ..booking.showing, first: turn.showing.first, last: turn.showing.last }
    Booking { ..booking, object: turn.object, showing }
  })
}

// The text goes through a request first, as all of a decision's text does.
fn reads_back(text: Str, terms: Showing, outcome: Outcome, decided_on: Day) -> Bool {
  var writer = csv.Writer.for_programs(',')
  id = "{text.first_bytes(83)}1"  // Each byte may take three in a file's name.
  writer.write_row([id, "A", text, "2030-01-01", "2030-01-02", "50", "8", "0"])
  request = read_requests("id,{showings_header}{writer.take_text()}", two_objects())[0]

  booking = Booking { ..request.asked, showing: terms }
  bookings: List<Booking> = if outcome is :rotation { two_turns(booking) } else { [booking] }
  decision = Decision { request: request.id, outcome, decided_on, bookings, asked: request.asked }

  decisions = [
    each(decision, Decision { ..decision, asked: booking }, Decision { ..decision, asked: none }),
  ]
  read_decisions(write_decisions(decisions), two_objects()) == decisions
}

test "whatever a request holds, its decision reads back as it was saved" (
  pieces: List<Awkward>,
  terms: Showing,
  outcome: Outcome,
  decided_on: Day,
) {
  // A request can't hold what looks like a ditto mark's cell, so that gets a letter in front.
  first = pieces.first_where(piece => piece is not :space | :tab)
  lead = if pieces.has(:new_line) and first is some(:comma | :new_line) { "x" } else { "" }
  expect reads_back(lead + pieces.map(piece => piece.text).join(""), terms, outcome, decided_on)
}

test "an apostrophe that the curator typed is kept" {
  expect reads_back("' ", shown("2030-01-01", "2030-01-02", 50), :approved, 0)
}

test "notes that were added to the decisions aren't silently dropped" {
  text = "request,outcome,decided_on,notes,{showings_header}"
    + "R1,approved,2027-01-07,ask Jo,A,Hall,2030-01-01,2030-01-02,50,8,0\n"
  expect read_decisions(text, two_objects()) fails Mistake { .. }
  expect read_decisions(text.replace("ask Jo", ""), two_objects()).size == 1
}

// Curators have files in this form, so a later version has to go on reading it.
test "the older saved form of a decision" {
  saved = "\u{feff}request,outcome,decided_on,object,venue,opens,closes,lux,hours,travel_days\r\n"
    + "R1,offered,1970-01-02,B,'=Hall,2030-01-01,2030-02-01,70,Tue-Sun 7,4\r\n"
  showing = shown("2030-01-01", "2030-02-01", 70, "Tue-Sun 7", travel_days: 4)
  booking = Booking { object: "B", venue: "=Hall", showing }
  decision = Decision {
    request: "R1",
    outcome: :offered,
    decided_on: 1,
    bookings: [booking],
    asked: none,
  }

  expect read_decisions(saved, two_objects()) == [decision]
}

// Z isn't in the collection.
const saved_with_asked =
  "\u{feff}request,outcome,decided_on,object,venue,opens,closes,lux,hours,travel_days,"
    + "asked_object,asked_venue,asked_opens,asked_closes,asked_lux,asked_hours,asked_travel_days\r\n"
    + "R1,offered,1970-01-02,B,Hall,2030-01-01,2030-02-01,70,Tue-Sun 7,4,"
    + "Z,Annex,2029-01-01,2029-03-01,80,Mon-Sun 8,5\r\n"

test "the saved form of a decision has what was asked for, even if that object has gone" {
  decisions = read_decisions(saved_with_asked, two_objects())
  showing = shown("2029-01-01", "2029-03-01", 80, travel_days: 5)
  expect decisions[0].asked == Booking { object: "Z", venue: "Annex", showing }
  expect write_decisions(decisions)
    == saved_with_asked.replace("days\r", "days,turn,turns\r").replace("5\r", "5,,\r")
}

test "a damaged record of what was asked for isn't taken to be none" {
  (cell, damaged, message) = each(
    (",Z,", ",,", "asked_object can't be blank"),
    (",80,", ",,", "asked_lux is empty"),
    ("2029-03-01", "3029-03-01", "asked_closes must be in the years"),
  )
  text = saved_with_asked.replace(cell, damaged)
  told = "{read_decisions(text, two_objects()).size} read" catch e { "{e}" }
  expect told.starts_with("decisions.csv: line 2: {message}")
}

fn three_objects() -> Map<Text, Object> {
  read_objects(objects_header + "A,,,,1,1,0\nB,,,,1,1,0\nC,,,,1,1,0\n")
}

const asked_cells = "A,Hall,2030-01-01,2030-01-31,50,Mon-Sun 8,0"

// Curators have files in this form, so a later version has to go on reading it.
const rotation_rows: [Str; 3] = [
  "G-3,rotation,1970-01-02,B,Hall,2030-01-01,2030-01-14,50,Mon-Sun 8,0,{asked_cells},1,3",
  "G-3,rotation,1970-01-02,A,Hall,2030-01-15,2030-01-21,50,Mon-Sun 8,0,{asked_cells},2,3",
  "G-3,rotation,1970-01-02,C,Hall,2030-01-22,2030-01-31,50,Mon-Sun 8,0,{asked_cells},3,3",
]

fn saved_rows(rows: [Str]) -> Text { write_decisions([]) + rows.map(row => "{row}\r\n").join("") }

fn decisions_mistake(text: Str) -> Text {
  _ = read_decisions(text, three_objects()) catch e { return "{e}" }
  "no mistake"
}

test "a rotation is saved as a row for each turn, and is one decision in whatever order they are" {
  [first, second, third] = rotation_rows
  decisions = read_decisions(saved_rows(rotation_rows), three_objects())
  expect decisions.size == 1 and decisions[0].outcome == :rotation
  expect decisions[0].bookings == turns_of("2030-01-01", [("B", 14), ("A", 7), ("C", 10)])
  expect write_decisions(decisions) == saved_rows(rotation_rows)

  other = "R1,declined,1970-01-02,{asked_cells},{asked_cells},,"
  expect read_decisions(saved_rows([third, other, first, second]), three_objects())[..1]
    == decisions
}

test "part of a rotation is refused, whichever turns are left" {
  var rows = List<Str>()
  for row in rotation_rows {
    if each(true, false) { rows.push(row) }
  }

  expect decisions_mistake(saved_rows(rows)) == match rows.size {
    0 | 3 => "no mistake"
    else => "decisions.csv: line 2: G-3's rotation has only {rows.size} of its 3 turns"
  }
}

test "a rotation that was edited into something else is refused" {
  (was, edited, message) = each(
    ("2030-01-15,", "2030-01-16,", "has a gap between turns 1 and 2"),
    ("2030-01-21,", "2030-01-22,", "has an overlap between turns 2 and 3"),
    (",2,3\r", ",1,3\r", "doesn't have each of its turns once"),
    (",2,3\r", ",,\r", "doesn't have each of its turns once"),
    (",3\r", ",2\r", "doesn't have each of its turns once"),
    ("01-02,C", "01-03,C", "has rows that aren't of one decision"),
    ("rotation,1970-01-02,B", "approved,1970-01-02,B", "has rows that aren't of one decision"),
    ("0,2,3\r", "1,2,3\r", "has rows that aren't of one decision"),
    (",C,", ",B,", "needs two to four objects"),
    ("2030-01-21,50", "2030-01-21,60", "needs two to four objects"),
    ("22,2030-01-31", "22,2030-01-27", "needs two to four objects"),
  )
  told = decisions_mistake(saved_rows(rotation_rows).replace(was, edited))
  expect told.starts_with("decisions.csv: line ") and told.contains(": G-3's rotation {message}")
}

test "one turn doesn't pass for a whole decision" {
  row = rotation_rows[0]
  edited = each(
    row.replace("rotation", "approved"),
    row.replace(",1,3", ",,"),
    row.replace(",1,3", ",1,1"),
  )
  expect decisions_mistake(saved_rows([edited]))
    .starts_with("decisions.csv: line 2: G-3's rotation ")
}

test "a request has no other decision beside its rotation" {
  (id, outcome) = each(("G-3", "declined"), ("g-3", "rotation"))
  other = "{id},{outcome},1970-01-02,{asked_cells},{asked_cells},,\r\n"
  expect decisions_mistake(saved_rows(rotation_rows) + other)
    == "decisions.csv: line 5: {id} is listed twice"
}

// The files that the curator keeps. In `row`, # stands for the row's number.
table Sheet | file: Str     | header: Str     | row: Str {
  objects   | objects_file  | objects_header  | "W#,Dawn,Ink,Sea,1,1,0"
  showings  | showings_file | showings_header | "A,Hall,2030-01-01,2030-01-02,50,8,0"
  requests  | requests_file | requests_header | "R#,A,Hall,2030-01-01,2030-01-02,50,8,0"
}

const requests_header = "id,object,venue,opens,closes,lux,hours,travel_days\n"

// The headings and four rows, with a last column of the curator's own.
fn Sheet.cells(self) -> List<List<Text>> {
  lines = ["{@header.trim()},notes"] + List.filled_by(4, at => @row.replace("#", "{at}") + ",")
  lines.map(line => line.split(',').map(cell => "{cell}"))
}

fn Sheet.verdict(self, cells: [List<Text>], line_end: Str) -> Text {
  text = cells.map(row => row.join(",") + line_end).join("")
  count = {
    match self {
      :objects => read_objects(text).size
      :showings => read_showings(text, two_objects()).values().sum(rows => rows.size)
      :requests => read_requests(text, two_objects()).size
    }
  } catch e {
    return "{e}"
  }

  "{count} rows"
}

type RowIndex = Int where 0 <= it <= 4

test "ditto marks in any two rows and any columns are reported at the first row" (
  sheet: Sheet,
  rows: [RowIndex; 2],
  columns: [u8; 2],
) {
  if rows[0] == rows[1] { return }
  (first, second) = (min(rows[0], rows[1]), max(rows[0], rows[1]))
  var cells = sheet.cells()
  width = cells[0].size
  cells[first][columns[0] % width] = each("\"", "\"  ", " \"\t")
  cells[second][columns[each(0, 1)] % width] = each("\"", " \" ")
  told = sheet.verdict(cells, each("\n", "\r\n"))
  expect told.starts_with("{sheet.file}: line {first + 1}: ") and told.contains("quote mark")
}

test "ditto marks are reported even in rows that are otherwise blank" {
  expect showings_mistake("\n,,,,,,\"\n\"\n").starts_with("showings.csv: line 3: a quote mark")
}

test "every row loads beside any other quoted cell" {
  sheet = each(Sheet.all)
  var cells = sheet.cells()
  note = each("Glazed,\n, UV film", " Glazed\r\n", "\"\"\nGlazed", ", on one line", " ")
  cells[each(0, 2)][cells[0].size - 1] = "\"{note}\""
  expect sheet.verdict(cells, "\n") == "4 rows"
}

test "a decision that was saved with such a venue still loads" {
  saved = saved_with_asked.replace("Hall", "\",Hall\nB,\"")
  expect read_decisions(saved, two_objects()).size == 1
}
