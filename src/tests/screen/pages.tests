// The history, the calendar, the conditions and the list of keys.
import /src/decisions_csv
import /src/fixtures { books_asked, down, escape, left, right, today, up }
import /src/ledger { Ledger }
import /src/sheets
import ./helpers { Desk, WordCount, books_with_approval, has_line, in_box, numbered, screen_after }

table Break           | text: Str {
  line_feed           | "\n"
  windows             | "\r\n"
  old_mac             | "\r"
  vertical_tab        | "\x0b"
  form_feed           | "\x0c"
  next_line           | "\u{85}"
  line_separator      | "\u{2028}"
  paragraph_separator | "\u{2029}"
}

// Every venue, title and medium in all four files has this gap in it.
fn books_with_gap(gap: Str) -> Ledger {
  cell = "\"East{gap}Wing{gap}\""
  objects = sheets.read_objects(
    "id,title,medium,group,allowance,years,rest_days\n"
      + ["A", "B"].map(id => "{id},{cell},{cell},Sea,9000,1,0\n").join("")
  )
  columns = "object,venue,opens,closes,lux,hours,travel_days"
  terms = [3, 4, 5].map(month => "A,{cell},2027-0{month}-01,2027-0{month}-02,50,8,1")
  decisions = decisions_csv.decode(
    "request,outcome,decided_on,{columns},asked_{columns.replace(",", ",asked_")}\n"
      + "R2,approved,2027-01-07,{terms[2]},{terms[2]}\n",
    objects,
  )
  recorded = sheets.read_showings("{columns}\n{terms[0]}\n", objects)
  requests = sheets.read_requests("id,{columns}\nR1,{terms[1]}\nR2,{terms[2]}\n", objects)
  Ledger.new(objects, recorded, requests, decisions)
}

test "the history, the calendar, the conditions and the keys each have a page" {
  expect has_line(screen_after("h"), "7 Feb 2017 28 May 2017 80 53,760 Gallery 4 (Tue-Sun 7)")
  expect has_line(screen_after("c"), "Mon 26 Apr T-305 leaves for Prairie Folk Art Center")
  expect has_line(screen_after("?"), "r try a related object")
  expect screen_after("{each("h", "c", "?")}{escape}") == screen_after("")

  var desk = Desk(books_with_approval())
  expect has_line(desk.press("{up}v"), "Brightness At most 40 lux")
}

test "the end of a long line of the history can be read" {
  screen = screen_after("h{right}")
  expect has_line(screen, "Port Ellery Maritime Museum (Tue-Sun 7)")
}

test "every word of a venue can be brought into view on each page" (words: WordCount) {
  set_time_limit(120s)
  venue = numbered("Hall", words)
  rows =
    ["2027", "2029"].map(year => "{year},W-102,{venue.join(" ")},{year}-03-01,{year}-03-01,50,8,0")
  var books = books_asked(rows.join("\n"))
  for request in copy books.requests {
    books.approve(request, "W-102", request.asked.showing, today())
  }

  var desk = Desk(books)
  opened = desk.press(each("h", "v", "c"))
  var seen = Set.of(in_box(opened).words().map(word => "{word}"))
  for _ in 0..20 {
    seen.extend(in_box(desk.press(right)).replace(",", "").words().map(word => "{word}"))
  }

  expect venue.all(word => seen.has(word))
  expect desk.press(left.repeat(20)) == opened
}

test "every screen and page shows a line break in a venue, title or medium as a space" {
  count = each(1, 2)
  var broken = Desk(books_with_gap(each(Break.all).text.repeat(count)))
  var spaced = Desk(books_with_gap(" ".repeat(count)))
  for keys in ["", "a", "nx", "nr", "{escape}h", "qc", "q{down}", "v"] {
    expect broken.press(keys) == spaced.press(keys)
  }
}
