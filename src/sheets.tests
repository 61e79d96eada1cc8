import ./csv_rows { Mistake }
import ./fixtures { objects_header, requests_header, showings_header, shown, two_objects }

// Returns what the curator is told about these rows of objects.csv.
fn objects_mistake(rows: Str) -> Text {
  _ = read_objects(objects_header + rows) catch e { return "{e}" }
  "no mistake"
}

test "objects are read as a spreadsheet saves them" {
  objects = read_objects(
    "\u{feff}ID,Title,Medium,Group,Allowance,Years,Rest days,Shelf\r\n"
      + "W1,\"Harbor, dawn\", Watercolor ,Sea,75000,5,180,B4\r\n,,,,,,,\r\n"
  )
  care = Care { allowance: 75_000, years: 5, rest_days: 180 }
  expect objects.values()
    == [Object { id: "W1", title: "Harbor, dawn", medium: "Watercolor", group: "Sea", care }]
}

test "a mistake in the objects is reported with its line" {
  expect objects_mistake("W1,a,b,,1,1,0\nW1,a,b,,1,1,0\n")
    == "objects.csv: line 3: W1 is listed twice"
  expect objects_mistake("W1,a,b,,1,0,0\n") == "objects.csv: line 2: years must be 1 to 100"
  expect objects_mistake("W1,a,b,,1.5,1,0\n")
    == "objects.csv: line 2: allowance must be a whole number"
  expect objects_mistake(",a,b,,1,1,0\n") == "objects.csv: line 2: id can't be blank"
  expect objects_mistake("W1,a,b,,1,1,\n")
    == "objects.csv: line 2: rest_days is empty, but must be a whole number"
  expect objects_mistake("W1,a\n")
    == "objects.csv: line 2: a row has a different number of cells than the header"
}

test "a missing column is a mistake even if there are no rows" {
  expect read_objects("id,title,medium,group,allowance,years,rest\n") fails Mistake {
    message: "line 1: no column is named rest_days",
    ..,
  }
}

test "a mistake in headings that come after blank lines is on their own line" {
  expect read_objects("\n\nid\n") fails Mistake { message: "line 3: no column is named title", .. }
}

fn showings_mistake(rows: Str) -> Text {
  _ = read_showings(showings_header + rows, two_objects()) catch e { return "{e}" }
  "no mistake"
}

test "showings are filed under their objects" {
  recorded = read_showings(
    showings_header
      + "A,Hall,2020-01-01,2020-01-01,50,8,0\n"
      + "B,Tour,2030-01-01,2030-02-01,70,Tue-Sun 7,4\n"
      + "A,Hall,2010-01-01,2010-01-02,50,8,0\n",
    two_objects(),
  )
  tour = shown("2030-01-01", "2030-02-01", 70, "Tue-Sun 7", travel_days: 4)
  expect recorded.get("A")?.size == 2
  expect recorded.get("B") == [Booking { object: "B", venue: "Tour", showing: tour }]
}

test "a showing that can't be counted stops the load" {
  (row, message) = each(
    ("a,,2020-01-01,2020-01-02,50,8,0", "a isn't in objects.csv"),
    ("A,,2020-01-02,2020-01-01,50,8,0", "it closes before it opens"),
    ("A,,2020-01-01,9999-12-31,50,8,0", "closes must be in the years 1800 to 2999"),
    ("A,,2021-02-29,2021-03-01,50,8,0", "opens must be a date"),
    ("A,,2020-01-01,2020-01-02,0,8,0", "lux must be 1 to 200000"),
    ("A,,2020-01-01,2020-01-02,50,7.5,0", "hours must be whole hours a day"),
    ("A,,2020-01-01,2020-01-02,50,8,-1", "travel_days must be 0 to 36600"),
  )
  expect showings_mistake(row).starts_with("showings.csv: line 2: {message}")
}

test "each request needs an id of its own" {
  row = "A,Hall,2030-01-01,2030-01-02,50,8,0\n"
  expect read_requests("id,{showings_header}R1,{row}R2,{row}", two_objects()).size == 2
  expect read_requests("id,{showings_header}R1,{row}r1,{row}", two_objects()) fails Mistake {
    message: "line 3: r1 is listed twice",
    ..,
  }
}

test "accented capitals don't make a new id either" {
  row = "A,Hall,2030-01-01,2030-01-02,50,8,0\n"
  expect read_requests("id,{showings_header}É1,{row}E1,{row}", two_objects()).size == 2
  expect read_requests("id,{showings_header}É1,{row}é1,{row}", two_objects()) fails Mistake {
    message: "line 3: é1 is listed twice",
    ..,
  }
}

// The files that the curator keeps. In `row`, # stands for the row's number.
table Sheet | file: Str     | header: Str     | row: Str {
  objects   | objects_file  | objects_header  | "W#,Dawn,Ink,Sea,1,1,0"
  showings  | showings_file | showings_header | "A,Hall,2030-01-01,2030-01-02,50,8,0"
  requests  | requests_file | requests_header | "R#,A,Hall,2030-01-01,2030-01-02,50,8,0"
}

// The headings and four rows, with a last column of the curator's own.
fn Sheet.cells(self) -> List<List<Text>> {
  lines = ["{@header.trim()},notes"] + List.filled_by(4, at => @row.replace("#", "{at}") + ",")
  lines.map(line => line.split(',').map(cell => "{cell}"))
}

fn Sheet.verdict(self, cells: [List<Text>], line_end: Str) -> Text {
  text = cells.map(row => row.join(",") + line_end).join("")
  count = {
    match self {
      :objects => read_objects(text).size
      :showings => read_showings(text, two_objects()).values().sum(rows => rows.size)
      :requests => read_requests(text, two_objects()).size
    }
  } catch e {
    return "{e}"
  }

  "{count} rows"
}

type RowIndex = Int where 0 <= it <= 4

test "ditto marks in any two rows and any columns are reported at the first row" (
  sheet: Sheet,
  rows: [RowIndex; 2],
  columns: [u8; 2],
) {
  if rows[0] == rows[1] { return }
  (first, second) = (min(rows[0], rows[1]), max(rows[0], rows[1]))
  var cells = sheet.cells()
  width = cells[0].size
  cells[first][columns[0] % width] = each("\"", "\"  ", " \"\t")
  cells[second][columns[each(0, 1)] % width] = each("\"", " \" ")
  told = sheet.verdict(cells, each("\n", "\r\n"))
  expect told.starts_with("{sheet.file}: line {first + 1}: ") and told.contains("quote mark")
}

test "ditto marks are reported even in rows that are otherwise blank" {
  expect showings_mistake("\n,,,,,,\"\n\"\n").starts_with("showings.csv: line 3: a quote mark")
}

test "every row loads beside any other quoted cell" {
  sheet = each(Sheet.all)
  var cells = sheet.cells()
  note = each("Glazed,\n, UV film", " Glazed\r\n", "\"\"\nGlazed", ", on one line", " ")
  cells[each(0, 2)][cells[0].size - 1] = "\"{note}\""
  expect sheet.verdict(cells, "\n") == "4 rows"
}
