import ./fixtures { example_books, today, turns_of }
import ./sheets

// R-05 is approved, and R-04 has a rotation.
fn decided_books() -> Ledger {
  var books = example_books()
  books.approve(books.requests[4], "P-412", books.requests[4].asked.showing, today())
  turns = turns_of("2028-03-04", [("T-210", 7), ("T-211", 9)])
  books.rotate(books.requests[3], turns, today())
  books
}

fn written_for(decision: Decision, books: Ledger) -> Text {
  conditions.text(decision, books.objects_of(decision))
}

// Edits the first conditions that have that text.
fn differs_after(from: Str, to: Str) -> Bool {
  books = decided_books()
  made = books.decisions.first_where(each => written_for(each, books).contains(from))
    else panic("no conditions have that text")
  differs(written_for(made, books).replace(from, to), made, books)
}

test "an edit to a term is noticed, even if it can't be read" {
  (from, to) = each(
    ("P-412", each("P-413", "P-4120", "P-41")),
    ("25 Jun 2027", each("25 Jul 2027", "the summer")),
    ("4 Apr 2027", "3 Apr 2027 to 4 Apr 2027"),
    ("26 Jun 2027", "26 Jun 2027 to 27 Jun 2027"),
    ("50 lux", each("150 lux", "50.5 lux", "eighty lux")),
    ("Brightness    At most 50", "Brightness: 80"),
    ("Mon-Fri 8", each("Mon-Fri 8.5", "Mon-Fri 8; Sat 4", "Mon-Fri 8 and Saturday 4")),
    ("Hours a day", "Brightness    At most 80 lux at the opening\nHours a day"),
    ("11 Mar 2028, from", "12 Mar 2028, from"),
    ("to T-211", "to T-305"),
    ("Turn 2", "Turn 3"),
  )
  expect differs_after(from, to)
}

test "an edit that leaves the terms as they were isn't" {
  (from, to) = each(
    ("\n", "\r\n"),
    ("  ", " "),
    ("Botanic Garden", "Object P-413"),
    ("Irises in Rain", "Plum by Moonlight"),
    ("7 Jan 2027", "8 Jan 2027"),
    ("23 Dec 2027", "1 Jan 2028"),
    ("24,000", "25,000"),
    ("25 Jun 2027 (82 days)", "25 June 2027, in Gallery 4"),
    ("50 lux on the object", "50 lux, with no UV"),
    ("Mon-Fri 8", "Mon-Thu 8; Fri 8 hours (9 to 5)"),
  )
  expect not differs_after(from, to)
}

test "a note isn't taken for a term, wherever it is and however it begins" {
  books = decided_books()
  made = books.decisions[each(0, 1)]
  note = each(
    "They asked for 80 lux until 30 Jul 2027.",
    "Brightness    to be checked daily",
    "Object P-413 is the spare.",
    "On display 6 Apr 2027 to the press",
    "Turn 1 T-210 needs a mount.",
  )
  written = written_for(made, books)
  lines = written.lines()
  for at in 0..=lines.size {
    expect not differs((lines[..at] + [note] + lines[at..]).join("\n"), made, books)
  }
}

test "a line can be deleted, unless it's a turn's or the last of the travel" {
  books = decided_books()
  made = books.decisions[each(0, 1)]
  written = written_for(made, books)
  for line in written.lines().filter(each => not each.is_empty()) {
    expect differs(written.replace("{line}\n", ""), made, books) == line.starts_with("Turn")
  }

  expect differs_after("Travels", "")
}

test "a title that begins like another object's id doesn't confuse the two" {
  objects = sheets.read_objects(
    "id,title,medium,group,allowance,years,rest_days\nA,1 of 2,,,1,1,0\nA 1,Fog,,,1,1,0\n"
  )
  books = Ledger.new(objects, Map(), [], [])
  [sent, held] = [each("A", "A 1"), each("A", "A 1")].map(id => Decision {
    ..decided_books().decisions[0],
    bookings: turns_of("2028-03-04", [(id, 7)]),
  }) else panic("there are two")

  expect differs(written_for(sent, books) + "Sent.\n", held, books) == (sent != held)
}
