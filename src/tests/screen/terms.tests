// The three limits, and trying other terms or another object.
import /src/days
import /src/fixtures { books_asked, down, escape, example_books, left, right, today }
import /src/offers
import ./helpers { Desk, actions_after, has_line, screen_after }

table Press    | keys: Str {
  next_request | down
  shorter      | "s"
  dimmer       | "d"
  later        | "l"
  open_sooner  | left
  open_later   | right
  close_sooner | "["
  dim          | "-"
  relative     | "r\r"
  another      | "r{down}\r"
  back         | escape
}

type Presses = List<Press> where it.size <= 6

// Returns the words that follow a line's title, such as "Longest".
fn words_after(screen: Str, title: Str) -> List<Text> {
  line = screen.lines().first_where(each => each.contains(title)) else panic("it isn't drawn")
  (line.cut_text(title).1 else "").words().map(word => word.replace(",", ""))
}

fn number(word: Str) -> Int { word.to_int() else panic("that's no number") }

test "a request appears with its longest showing, brightest lighting and earliest start" {
  screen = screen_after("")
  expect has_line(screen, "✗ 15,000 lux-hours over the allowance from 4 Apr 2023 to 3 Apr 2028")
  expect has_line(screen, "▶ esc As asked 14 Sep 2027 to 9 Jan 2028, 118 days at 60 lux")
  expect has_line(screen, "s Longest 79 days 14 Sep 2027 to 1 Dec 2027")
  expect has_line(screen, "d Brightest 40 lux") and has_line(screen, "l Earliest 9 Jul 2030")
}

test "a key tries an offer, and Esc goes back" {
  expect has_line(screen_after("s"), "✓ 360 lux-hours left") and has_line(screen_after("d"), "▶ d")
  expect screen_after("l{escape}") == screen_after("")
}

test "each offer's line has its own terms, and its length counts from the start that's tried" {
  screen = screen_after("")
  expect has_line(screen, "40 lux 14 Sep 2027 to 9 Jan 2028, 118 days at 40 lux")
  expect has_line(screen, "9 Jul 2030 9 Jul 2030 to 3 Nov 2030, 118 days at 60 lux")
  expect has_line(screen_after(right), "Longest 79 days 21 Sep 2027 to 8 Dec 2027, 79 days")
}

test "the chart is of the offer that's chosen" {
  // The row of the allowance has bars in it only if something goes over.
  expect not has_line(screen_after(""), "75,000 {"_".repeat(71)}")
  expect has_line(screen_after(each("s", "d", "l")), "75,000 {"_".repeat(71)}")
}

test "a request that fits shows how much room it has" {
  expect has_line(screen_after(down), "d Brightest 160 lux no change is needed")
}

test "a clash names the other showing, and a notice lasts for one key" {
  expect has_line(screen_after(down + down), "26 Apr 2027 to 2 Dec 2027 for Prairie")
  expect has_line(screen_after(down + down), "d Brightest none fits")
  expect screen_after(down + down + "d").contains("No dimmer showing would fit")
  expect not screen_after(down + down + "dl").contains("No dimmer")
}

test "a request for a day on which the gallery is closed fits, and its limits agree" {
  var desk = Desk(books_asked("R-9,W-102,X,2027-06-07,2027-06-07,50,Tue-Sun 7,0"))
  screen = desk.press(each("", "s", "d", "l"))
  expect has_line(screen, "7 Jun 2027 fits") and desk.app.notice is none
  expect has_line(screen, "s Longest 250 days no change is needed")
  expect has_line(screen, "d Brightest 200,000 lux no change is needed")
  expect has_line(screen, "l Earliest 7 Jun 2027 no change is needed")
}

test "a limit that fits only because the gallery is closed is reported, but isn't offered" {
  // The print has no light for one day at 9,000 lux. 4 January and 7 June 2027 are Mondays.
  (dates, key, limit) = each(
    ("2027-06-07,2027-06-08", "s", "s Longest 1 day"),
    ("2027-01-04,2027-01-04", "l", "l Earliest 11 Jan 2027"),
  )
  var desk = Desk(books_asked("R-9,P-412,X,{dates},9000,Tue-Sun 7,0"))
  screen = desk.press(key)
  expect has_line(screen, "{limit} but the gallery would never open")
  expect has_line(screen, "closed on every day of that showing") and has_line(screen, "▶ esc")
}

test "an open day has no earliest start if only a closed one would fit" {
  var desk = Desk(books_asked("R-9,P-412,X,2027-06-08,2027-06-08,9000,Tue-Sun 7,0"))
  screen = desk.press("l")
  expect has_line(screen, "l Earliest none fits") and has_line(screen, "No later showing would fit")
}

test "a short showing is offered a later date on which the gallery opens" {
  (row, offer) = each(
    ("G-1,W-101,Gala,2027-09-18,2027-09-18,6000,Sat 6,0", "22 Apr 2028 22 Apr 2028, 1 day"),
    ("G-2,W-102,Fair,2027-01-02,2027-01-03,50,Sat-Sun 6,0", "9 Jan 2027 9 Jan 2027 to 10 Jan 2027"),
  )
  var desk = Desk(books_asked(row))
  expect has_line(desk.press("l"), "▶ l Earliest {offer}")
}

test "terms can be mixed, and Esc steps back through them" {
  expect has_line(
    screen_after("--{right}"),
    "▶ esc Adjusted 21 Sep 2027 to 16 Jan 2028, 118 days at 50 lux",
  )
  expect has_line(
    screen_after("--s"),
    "▶ s Longest 95 days 14 Sep 2027 to 17 Dec 2027, 95 days at 50",
  )
  expect screen_after("--s{escape}") == screen_after("--")
  expect screen_after(each("--{escape}", "-[]+")) == screen_after("")
}

test "related objects are listed with their standing, and one can be offered" {
  screen = screen_after("r")
  expect has_line(screen, "W-102 Harbor in Fog Watercolor fits")
  expect has_line(screen, "W-103 Boats Drawn Up Watercolor and gouache too much light")
  expect has_line(screen_after("r{down}\r"), "Instead: W-103 Boats Drawn Up")

  request = example_books().requests[0]
  expect actions_after("r\ray") == [:save(:approve(request, "W-102", request.asked.showing))]
  expect has_line(screen_after("r\ra"), "W-102 Harbor in Fog, for Northgate")
  expect screen_after("r\r{escape}") == screen_after("")
}

test "an object with no group has no relatives" {
  expect screen_after(down + down + "r").contains("No other object is in a group with T-305")
}

test "the limits as drawn are what the ledger would accept for the object as drawn" (
  presses: Presses,
) {
  set_time_limit(120s)
  var desk = Desk()
  var screen = desk.press("")
  for press in presses { screen = desk.press(press.keys) }

  books = example_books()
  open = desk.app.review else panic("there are requests")
  terms = open.terms
  expect has_line(screen, terms.text())
  drawn = books.objects.values().filter(each => screen.contains("{each.name()}  "))
  expect drawn.size == 1
  budget = books.budget(drawn[0].id, open.request.id, today())

  longest = words_after(screen, "Longest")
  length = if longest == ["none", "fits"] { 0 } else { number(longest[0]) }
  expect length == 0 or budget.fits(terms.ending_on(terms.first + length - 1))
  expect terms.first + length > days.last_day
    or not budget.fits(terms.ending_on(terms.first + length))

  brightest = words_after(screen, "Brightest")
  lux = if brightest == ["none", "fits"] { 0 } else { number(brightest[0]) }
  expect lux == 0 or budget.fits(terms.lit_at(lux))
  expect not budget.fits(terms.lit_at(lux + 1))

  earliest = offers.earliest(budget, terms.moved_to(open.request.asked.showing.first))
  expect has_line(screen, "Earliest {earliest.map(first => days.text(first)) else "none fits"}")
}
