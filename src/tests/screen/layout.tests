// How the queue, the chart and the text share a crowded screen.
import extra/term_ui as ui
import /src/booking { Booking, Request }
import /src/fixtures { down, today }
import /src/ledger { Ledger }
import ./helpers { Desk, WordCount, books_closing, books_of_four, has_line, numbered }

// The rows between the legend and the chart's rows of showings and years.
fn bar_rows(screen: Str) -> Int {
  lines = screen.lines()
  legend = lines.find_where(line => line.contains("Light in the")) else return 0
  years = lines.find_where(line => line.contains("↑")) else return 0
  years - legend - 2
}

// The last request is held and has changed. Its venue has that many words.
fn changed_books(words: WordCount, is_rotation: Bool) -> Ledger {
  venue = numbered("Hall", words).join(" ")
  var books = books_of_four(venue)
  request = books.requests[0]
  weeks = fixtures.turns_of("2027-09-14", books.objects.keys().map(id => (id[..], 7)))
  turns = weeks.map(turn => Booking { ..turn, venue })
  if is_rotation {
    books.rotate(request, turns, today())
  } else {
    books.approve(request, turns[0].object, turns[0].showing, today())
  }

  waiting = numbered("R", 5).map(id => Request { ..request, id })
  Ledger.new(
    books.objects,
    Map(),
    waiting + books_of_four("{venue} East").requests,
    books.decisions,
  )
}

test "four turns and the chart are readable in 80 by 24, however the request stands" {
  var books = books_of_four()
  var desk = Desk(books)
  _ = desk.press("o")
  books.rotate(books.requests[0], desk.app.stage.rotation()?.turns else [], today())
  (requests, words) = each(
    (none, "Rotation, 14 Sep 2027 to 10 Sep 2028, 363 days at 50 lux"),
    (some(books.requests), "G was approved as a rotation on 7 Jan 2027"),
    (some(books_of_four("Annex").requests), "1985.123.45a for Annex"),
    (some([]), "Its request is no longer in requests.csv"),
  )
  if requests is some(listed) {
    desk = Desk(Ledger.new(books.objects, Map(), listed, books.decisions))
  }

  screen = desk.press("4")
  expect has_line(screen, words) and has_line(screen, "↑now") and has_line(screen, "q quit")
  expect has_line(screen, "1 1985.123.45a Harbor a… 14 Sep 2027 to 20 Dec 2027 98 days ✓ 800 left")
  expect has_line(screen, "21 Dec 2027 to 27 Mar 2028 98 days ✓ 800 left")
  expect has_line(screen, "28 Mar 2028 to 3 Jul 2028 98 days ✓ 800 left")
  expect has_line(
    screen,
    "▶ 4 1985.123.45d Harbor a… 4 Jul 2028 to 10 Sep 2028 69 days ✓ 12,400 left",
  )
}

test "a changed request has three rows of bars in 80 by 24, and both sets of terms" {
  var desk = Desk(books_closing("2027-12-19"))
  screen = desk.press("")
  expect bar_rows(screen) >= 3
  expect has_line(screen, "Decided 14 Sep 2027 to 9 Jan 2028, 118 days at 40 lux")
  expect has_line(screen, "Now asks 14 Sep 2027 to 19 Dec 2027, 97 days at 60 lux")
  for words in [
    "W-101 for Northgate Art Gallery",
    "Tue-Thu 7; Fri 10; Sat-Sun 7",
    "5 travel days",
  ] {
    expect screen.count(words) == 2
  }
}

test "the queue gives way to the chart, for long terms, four turns or several warnings" {
  (words, is_rotation, warnings) = each((1, false, 4), (8, false, 2), (1, true, 3), (8, true, 1))
  var desk = Desk(changed_books(words, is_rotation))
  _ = desk.press(down.repeat(5))
  desk.app.warn(numbered("Warning", warnings).join("\n"))
  screen = desk.press("")
  expect bar_rows(screen) >= 3 and screen.contains("changed!")
  expect screen.contains("East,") and screen.count("Warning") == warnings
}

test "at any height, there's a legend just when there are bars under it" {
  set_time_limit(120s)
  var desk = Desk(changed_books(8, each(false, true)))
  desk.app.select(each(0, 5))
  columns = each(30, 80)
  for rows in 1..=30 {
    desk.session = ui.Session.new((columns, rows))
    screen = desk.press("")
    expect screen.contains("Light in the") == screen.contains("40,000 _")
  }
}
