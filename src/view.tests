// A Session runs the view with no terminal.
import ./fixtures { books_asked, day, down, escape, example_books, left, right, today, up }
import ./folder { Contents }
import ./offers
import ./sheets
import ./showing { Showing }

type Desk { app: App, session: ui.Session, actions: List<Action> = [] }

fn Desk.new(
  take books: Ledger = example_books(),
  size: (Int, Int) = (80, 24),
  on: Day = today(),
) -> Desk {
  app = App(Contents { books, unwritten: none }, on)
  Desk { app, session: ui.Session.new(size) }
}

// Returns the text on the screen after these keys are typed.
fn Desk.press(edit self, keys: Str) -> Text {
  @session.send_keys(keys, uses_alt: false)
  @session
    .render((edit provider) => with ui.View = edit provider {
      match show(edit @app) {
        some(:read_new_close(request)) => @app.ask_to_change_close(request)  // There are no files.
        some(action) => @actions.push(action)
        none => {}
      }
    })
    .text()
}

fn screen_after(keys: Str) -> Text {
  var desk = Desk()
  desk.press(keys)
}

fn has_line(screen: Str, words: Str) -> Bool {
  screen.lines().any(line => line.words().list().join(" ").contains(words))
}

test "the queue says how each request stands" {
  screen = screen_after("")
  expect has_line(screen, "14 Sep 2027 too much light")
  expect has_line(screen, "1 Jun 2027 fits") and has_line(screen, "2 Oct 2027 dates clash")
}

test "a request appears with its longest showing, brightest lighting and earliest start" {
  screen = screen_after("")
  expect has_line(screen, "✗ 15,000 lux-hours over the allowance from 4 Apr 2023 to 3 Apr 2028")
  expect has_line(screen, "▶ esc As asked 14 Sep 2027 to 9 Jan 2028, 118 days at 60 lux")
  expect has_line(screen, "s Longest 79 days 14 Sep 2027 to 1 Dec 2027")
  expect has_line(screen, "d Brightest 40 lux") and has_line(screen, "l Earliest 9 Jul 2030")
}

test "a key tries an offer, and Esc goes back" {
  expect has_line(screen_after("s"), "✓ 360 lux-hours left") and has_line(screen_after("d"), "▶ d")
  expect screen_after("l{escape}") == screen_after("")
}

test "each offer's line has its own terms, and its length counts from the start that's tried" {
  screen = screen_after("")
  expect has_line(screen, "40 lux 14 Sep 2027 to 9 Jan 2028, 118 days at 40 lux")
  expect has_line(screen, "9 Jul 2030 9 Jul 2030 to 3 Nov 2030, 118 days at 60 lux")
  expect has_line(screen_after(right), "Longest 79 days 21 Sep 2027 to 8 Dec 2027, 79 days")
}

test "the chart is of the offer that's chosen" {
  // The row of the allowance has bars in it only if something goes over.
  expect not has_line(screen_after(""), "75,000 {"_".repeat(71)}")
  expect has_line(screen_after(each("s", "d", "l")), "75,000 {"_".repeat(71)}")
}

test "a request that fits shows how much room it has" {
  expect has_line(screen_after(down), "d Brightest 160 lux no change is needed")
}

test "a clash names the other showing, and a notice lasts for one key" {
  expect has_line(screen_after(down + down), "26 Apr 2027 to 2 Dec 2027 for Prairie")
  expect has_line(screen_after(down + down), "d Brightest none fits")
  expect screen_after(down + down + "d").contains("No dimmer showing would fit")
  expect not screen_after(down + down + "dl").contains("No dimmer")
}

test "a request for a day on which the gallery is closed fits, and its limits agree" {
  var desk = Desk(books_asked("R-9,W-102,X,2027-06-07,2027-06-07,50,Tue-Sun 7,0"))
  screen = desk.press(each("", "s", "d", "l"))
  expect has_line(screen, "7 Jun 2027 fits") and desk.app.notice is none
  expect has_line(screen, "s Longest 250 days no change is needed")
  expect has_line(screen, "d Brightest 200,000 lux no change is needed")
  expect has_line(screen, "l Earliest 7 Jun 2027 no change is needed")
}

test "a limit that fits only because the gallery is closed is reported, but isn't offered" {
  // The print has no light for one day at 9,000 lux. 4 January and 7 June 2027 are Mondays.
  (dates, key, limit) = each(
    ("2027-06-07,2027-06-08", "s", "s Longest 1 day"),
    ("2027-01-04,2027-01-04", "l", "l Earliest 11 Jan 2027"),
  )
  var desk = Desk(books_asked("R-9,P-412,X,{dates},9000,Tue-Sun 7,0"))
  screen = desk.press(key)
  expect has_line(screen, "{limit} but the gallery would never open")
  expect has_line(screen, "closed on every day of that showing") and has_line(screen, "▶ esc")
}

test "an open day has no earliest start if only a closed one would fit" {
  var desk = Desk(books_asked("R-9,P-412,X,2027-06-08,2027-06-08,9000,Tue-Sun 7,0"))
  screen = desk.press("l")
  expect has_line(screen, "l Earliest none fits") and has_line(screen, "No later showing would fit")
}

test "a short showing is offered a later date on which the gallery opens" {
  (row, offer) = each(
    ("G-1,W-101,Gala,2027-09-18,2027-09-18,6000,Sat 6,0", "22 Apr 2028 22 Apr 2028, 1 day"),
    ("G-2,W-102,Fair,2027-01-02,2027-01-03,50,Sat-Sun 6,0", "9 Jan 2027 9 Jan 2027 to 10 Jan 2027"),
  )
  var desk = Desk(books_asked(row))
  expect has_line(desk.press("l"), "▶ l Earliest {offer}")
}

test "an empty queue says so" {
  var desk = Desk(Ledger.new(Map(), Map(), [], []))
  expect desk.press("s{down}").contains("There are no requests")
}

fn actions_after(keys: Str) -> List<Action> {
  var desk = Desk()
  _ = desk.press(keys)
  desk.actions
}

test "an approval is for the offer on the screen, and needs a yes" {
  request = example_books().requests[0]
  expect has_line(screen_after("da"), "14 Sep 2027 to 9 Jan 2028, 118 days at 40 lux")
  expect actions_after("day")
    == [:save(:approve(request, "W-101", request.asked.showing.lit_at(40)))]
  expect actions_after(each("da", "dany", "da{escape}y", "dax")) == []
}

test "a request that doesn't fit can't be approved as it is" {
  expect actions_after("ay") == [] and screen_after("a").contains("That doesn't fit")
}

// R-01 is approved at 40 lux.
fn books_with_approval() -> Ledger {
  var books = example_books()
  request = books.requests[0]
  books.approve(request, "W-101", request.asked.showing.lit_at(40), today())
  books
}

test "the queue opens at the first request that's waiting, and a decided one can only be undone" {
  var desk = Desk(books_with_approval())
  expect desk.app.selected == 1
  expect has_line(desk.press("{up}ayx"), "R-01 was approved on 7 Jan 2027") and desk.actions == []
  _ = desk.press("uy")
  expect desk.actions == [:save(:withdraw(desk.app.books.decisions[0]))]
}

test "an approval's row names the object that was approved, after its request is edited" {
  edited = books_asked("R-01,T-210,Northgate Art Gallery,2027-09-14,2028-01-09,60,8,5")
  decisions = books_with_approval().decisions
  var desk = Desk(Ledger.new(edited.objects, edited.recorded, edited.requests, decisions))
  screen = desk.press("")
  expect has_line(screen, "R-01 Harbor at Dawn") and not screen.contains("Wedding Kimono")
}

test "a row that holds a showing says what its conditions do, whatever its request says now" {
  is_offer = each(false, true)
  var books = example_books()
  request = books.requests[0]
  (object, standing) = if is_offer { ("W-102", "offered W-102") } else { ("W-101", "approved") }
  later = request.asked.showing.moved_to(day("2031-01-07"))
  books.approve(request, object, later, today())

  // It's rewritten as each request in the example, and then deleted.
  var requests = List<ledger.Request>()
  at = each(0..=6)
  if books.requests.get(at) is some(other) {
    requests.push(ledger.Request { ..other, id: request.id })
  }

  var desk = Desk(Ledger.new(books.objects, books.recorded, requests, books.decisions), (120, 24))
  screen = desk.press("")
  marked = if 1 <= at <= 5 { "{books.decisions[0].outcome.name}: changed!" } else { standing }
  expect has_line(screen, "Northgate Art Gallery 7 Jan 2031 {marked}")
  expect has_line(screen, "{object} Harbor")

  // An offer's standing names the object that it holds, and an approval's doesn't.
  expect is_offer or has_line(screen, "R-01 Harbor at Dawn Northgate")
}

// A request's cells, as they were when it was decided and as they might be edited.
table Term | was: Str     | edited: Str  | drawn: Str {
  object   | "W-102"      | "W-103"      | "W-103 for"
  venue    | "Hall"       | "Annex"      | "for Annex"
  opens    | "2035-03-06" | "2035-03-07" | "7 Mar 2035 to"
  closes   | "2035-03-30" | "2035-03-29" | "to 29 Mar 2035"
  lux      | "50"         | "40"         | "at 40 lux"
  hours    | "Tue-Sun 7"  | "Tue-Sat 7"  | "Tue-Sat 7"
  travel   | "2"          | "3"          | "3 travel days"
}

fn books_edited(edits: [Term]) -> Ledger {
  cells = Term.all.map(term => if edits.has(term) { term.edited } else { term.was })
  books_asked("R-9,{cells.join(",")}")
}

// The decisions go through their file, as they do at a restart.
fn reloaded(decided: Ledger, edited: Ledger) -> Ledger {
  decisions = sheets.read_decisions(sheets.write_decisions(decided.decisions), edited.objects)
  Ledger.new(edited.objects, edited.recorded, edited.requests, decisions)
}

test "whichever terms are edited, a decided request is marked unless it asks for what it holds" (
  outcome: ledger.Outcome,
  is_dimmed: Bool,
  picks: [Term?; 3],
) {
  set_time_limit(120s)
  var books = books_edited([])
  request = books.requests[0]
  var given = List<Term>()
  if outcome == :declined {
    books.decline(request, today())
  } else {
    given = Term.all.filter(
      term => term == :lux and is_dimmed or term == :object and outcome != :approved
    )
    held = books_edited(given).requests[0].asked
    if outcome == :rotation {
      first = Booking {
        ..held,
        object: "W-102",
        showing: held.showing.ending_on(day("2035-03-12")),
      }

      second = Booking { ..held, showing: Showing { ..held.showing, first: day("2035-03-13") } }
      books.rotate(request, [first, second], today())
    } else {
      books.approve(request, held.object, held.showing, today())
    }
  }

  // A rotation holds its run with either of its objects.
  also_given = given.filter(term => outcome != :rotation or term != :object)
  with_close = Term.all.filter(term => term == :closes or given.has(term))
  edits = each(Term.all.filter(term => picks.has(term)), given, also_given, with_close)
  var desk = Desk(reloaded(books, books_edited(edits)))
  screen = desk.press("")
  is_changed = edits != [] and edits != given and edits != also_given
  expect has_line(screen, "2035 {outcome.name}: changed!") == is_changed
  others = edits.filter(term => term != :closes)
  is_new_close = outcome != :declined
    and edits.has(:closes)
    and (others == [] or others == given or others == also_given)
  expect has_line(screen, "press e to take its new close") == is_new_close
  expect has_line(screen, "needs an undo or a new id to be judged")
    == (is_changed and not is_new_close)
  if not is_changed { return }

  // Each term is drawn on both sides, as it stands on that side. A rotation's objects are above.
  expect (has_line(screen, "1 W-102") and has_line(screen, "2 W-103")) == (outcome == :rotation)
  (decided, asked) = (screen.cut_text("Decided").1 else "").cut_text("Now asks")
  for term in Term.all {
    expect decided.contains(term.drawn) == also_given.has(term)
    expect asked?.contains(term.drawn) == edits.has(term)
  }
}

test "related objects are listed with their standing, and one can be offered" {
  screen = screen_after("r")
  expect has_line(screen, "W-102 Harbor in Fog Watercolor fits")
  expect has_line(screen, "W-103 Boats Drawn Up Watercolor and gouache too much light")
  expect has_line(screen_after("r{down}\r"), "Instead: W-103 Boats Drawn Up")

  request = example_books().requests[0]
  expect actions_after("r\ray") == [:save(:approve(request, "W-102", request.asked.showing))]
  expect has_line(screen_after("r\ra"), "W-102 Harbor in Fog, for Northgate")
  expect screen_after("r\r{escape}") == screen_after("")
}

test "an object with no group has no relatives" {
  expect screen_after(down + down + "r").contains("No other object is in a group with T-305")
}

test "terms can be mixed, and Esc steps back through them" {
  expect has_line(
    screen_after("--{right}"),
    "▶ esc Adjusted 21 Sep 2027 to 16 Jan 2028, 118 days at 50 lux",
  )
  expect has_line(
    screen_after("--s"),
    "▶ s Longest 95 days 14 Sep 2027 to 17 Dec 2027, 95 days at 50",
  )
  expect screen_after("--s{escape}") == screen_after("--")
  expect screen_after(each("--{escape}", "-[]+")) == screen_after("")
}

test "the history, the calendar, the conditions and the keys each have a page" {
  expect has_line(screen_after("h"), "7 Feb 2017 28 May 2017 80 53,760 Gallery 4 (Tue-Sun 7)")
  expect has_line(screen_after("c"), "Mon 26 Apr T-305 leaves for Prairie Folk Art Center")
  expect has_line(screen_after("?"), "r try a related object")
  expect screen_after("{each("h", "c", "?")}{escape}") == screen_after("")

  var desk = Desk(books_with_approval())
  expect has_line(desk.press("{up}v"), "Brightness At most 40 lux")
}

type Columns = Int where 1 <= it <= 140
type Rows = Int where 1 <= it <= 50

test "whatever is pressed, only a showing that fits is sent to be saved" (
  choices: List<u8>,
  columns: Columns,
  rows: Rows,
) {
  var desk = Desk(books_with_approval(), (columns, rows))
  _ = desk.press("")
  for choice in choices.first_items(30) {
    events = desk.session.active_events()
    desk.session.send_event(events[choice % events.size])
    _ = desk.press("")
  }

  for action in desk.actions {
    var books = books_with_approval()
    if action is :save(:approve(request, object, showing)) {
      expect books.approve(request, object, showing, today()) succeeds
    } else if action is :save(:rotate(request, turns)) {
      expect books.rotate(request, turns, today()) succeeds
    }
  }
}

table Press    | keys: Str {
  next_request | down
  shorter      | "s"
  dimmer       | "d"
  later        | "l"
  open_sooner  | left
  open_later   | right
  close_sooner | "["
  dim          | "-"
  relative     | "r\r"
  another      | "r{down}\r"
  back         | escape
}

type Presses = List<Press> where it.size <= 6

// Returns the words that follow a line's title, such as "Longest".
fn words_after(screen: Str, title: Str) -> List<Text> {
  line = screen.lines().first_where(each => each.contains(title)) else panic("it isn't drawn")
  (line.cut_text(title).1 else "").words().map(word => word.replace(",", ""))
}

fn number(word: Str) -> Int { word.to_int() else panic("that's no number") }

test "the limits as drawn are what the ledger would accept for the object as drawn" (
  presses: Presses,
) {
  set_time_limit(120s)
  var desk = Desk()
  var screen = desk.press("")
  for press in presses { screen = desk.press(press.keys) }

  books = example_books()
  open = desk.app.review else panic("there are requests")
  terms = open.terms
  expect has_line(screen, terms.text())
  drawn = books.objects.values().filter(each => screen.contains("{each.name()}  "))
  expect drawn.size == 1
  budget = books.budget(drawn[0].id, open.request.id, today())

  longest = words_after(screen, "Longest")
  length = if longest == ["none", "fits"] { 0 } else { number(longest[0]) }
  expect length == 0 or budget.fits(terms.ending_on(terms.first + length - 1))
  expect terms.first + length > days.last_day
    or not budget.fits(terms.ending_on(terms.first + length))

  brightest = words_after(screen, "Brightest")
  lux = if brightest == ["none", "fits"] { 0 } else { number(brightest[0]) }
  expect lux == 0 or budget.fits(terms.lit_at(lux))
  expect not budget.fits(terms.lit_at(lux + 1))

  earliest = offers.earliest(budget, terms.moved_to(open.request.asked.showing.first))
  expect has_line(screen, "Earliest {earliest.map(first => days.text(first)) else "none fits"}")
}

test "an approval first names the requests that it would crowd out" {
  expect has_line(screen_after(down.repeat(4) + "a"), "too little light or time for R-06")
  expect not screen_after(down + "a").contains("too little")
}

test "all the requests that would be crowded out are named, though they take more than a line" {
  ids = ["LOAN-2027-01", "LOAN-2027-02", "LOAN-2027-03", "LOAN-2027-04"]
  rows = ids.map(id => "{id},W-102,Hall,2027-09-10,2027-10-18,50,8,0")
  var desk = Desk(books_asked(rows.join("\n")))
  expect in_box(desk.press("a")).contains("time for {ids[1..].join(", ")}")
}

test "the end of a long line of the history can be read" {
  screen = screen_after("h{right}")
  expect has_line(screen, "Port Ellery Maritime Museum (Tue-Sun 7)")
}

type WordCount = Int where 1 <= it <= 30

// As in "Hall-1 Hall-2 Hall-3".
fn numbered(word: Str, count: WordCount) -> List<Text> {
  List.filled_by(count, at => "{word}-{at + 1}")
}

test "a question gives its venue and its rivals in full" (words: WordCount, rivals: WordCount) {
  venue = numbered("Hall", words).join(" ")
  ids = numbered("LOAN-2027", rivals)
  rows = (["R"] + ids).map(id => "{id},W-102,{venue},2027-09-10,2027-10-18,50,8,0")
  var desk = Desk(books_asked(rows.join("\n")))
  question = in_box(desk.press("a"))
  expect question.contains(venue) and question.contains(ids.join(", "))
  expect in_box(desk.press("nx")).contains(venue)
}

test "every word of a venue can be brought into view on each page" (words: WordCount) {
  set_time_limit(120s)
  venue = numbered("Hall", words)
  rows =
    ["2027", "2029"].map(year => "{year},W-102,{venue.join(" ")},{year}-03-01,{year}-03-01,50,8,0")
  var books = books_asked(rows.join("\n"))
  for request in copy books.requests {
    books.approve(request, "W-102", request.asked.showing, today())
  }

  var desk = Desk(books)
  opened = desk.press(each("h", "v", "c"))
  var seen = Set.of(in_box(opened).words().map(word => "{word}"))
  for _ in 0..20 {
    seen.extend(in_box(desk.press(right)).replace(",", "").words().map(word => "{word}"))
  }

  expect venue.all(word => seen.has(word))
  expect desk.press(left.repeat(20)) == opened
}

// Returns the words inside the dialog, as one line.
fn in_box(screen: Str) -> Text {
  rows = screen.lines().filter_map(line => line.split_text("│").get(1))
  rows.join(" ").words().list().join(" ")
}

test "the hints and the help have the key for a rotation" {
  expect screen_after("").lines()[23]
    == "a approve  r related  o rotate  x decline  h history  c calendar  ? keys  q quit"
  expect has_line(screen_after("?"), "o propose a rotation")
}

test "a rotation lists each turn's object, dates and days, and the light that it leaves" {
  screen = screen_after(down.repeat(3) + "o")
  expect has_line(screen, "▶ 1 T-210 Wedding Kimono 4 Mar 2028 to 7 Apr 2028 35 days ✓ 675 left")
  expect has_line(screen, "2 T-211 Summer Robe 8 Apr 2028 to 27 Aug 2028 142 days ✓ 18,450 left")
}

const harbor_year = "G-3,W-101,Harbor year,2027-09-14,2028-09-10,60,Tue-Sun 7,2"

test "a year has three turns, and an object that's resting has the second" {
  var desk = Desk(books_asked(harbor_year))
  screen = desk.press("o")
  expect has_line(screen, "14 Sep 2027 to 3 Apr 2028 203 days ✓ 1,920 left")
  expect has_line(screen, "4 Apr 2028 to 17 Jul 2028 105 days ✓ 1,500 left")
  expect has_line(screen, "18 Jul 2028 to 10 Sep 2028 55 days ✓ 2,340 left")

  desk = Desk(books_asked("G-4,W-101,Winter harbors,2029-11-06,2030-02-24,50,Tue-Sun 7,2"))
  expect has_line(desk.press(""), "6 Nov 2029 dates clash")
  expect has_line(desk.press("o"), "2 W-101 Harbor at Dawn 1 Jan 2030 to 24 Feb 2030")
}

test "the curator is told why there's no rotation" {
  (was, edited, reason) = each(
    ("W-101", "T-305", "There's no related object to rotate with T-305."),
    ("2028-09-10", "2027-09-26", "The run is under 14 days"),
    (",60,", ",70,", "No rotation fits"),
  )
  var desk = Desk(books_asked(harbor_year.replace(was, edited)))
  expect has_line(desk.press("o"), reason) and desk.app.rotation is none
}

test "a rotation is for the brightness on the screen" {
  var books = example_books()
  books.approve(books.requests[1], "T-211", books.requests[1].asked.showing, today())
  var desk = Desk(books)
  for keys in [down.repeat(3) + "o", "-o", "-o"] {
    expect has_line(desk.press(keys), "No rotation fits")
  }

  screen = desk.press("-o")
  expect has_line(screen, "1 T-211 Summer Robe 4 Mar 2028 to 14 Jul 2028 133 days ✓ 6,780 left")
  expect has_line(screen, "2 T-210 Wedding Kimono 15 Jul 2028 to 27 Aug 2028 44 days ✓ 540 left")
}

test "a rotation is for the offer and the object on the screen" {
  expect has_line(screen_after("so"), "Rotation, 14 Sep 2027 to 1 Dec 2027, 79 days at 60 lux")
  expect has_line(screen_after("r{down}\ro"), "W-103 Boats Drawn Up")
}

test "the chart and the history follow the turn that's chosen" {
  expect has_line(screen_after("o"), "Turn 1: W-101") and has_line(screen_after("oh"), "7 Feb 2017")
  screen = screen_after("o2")
  expect has_line(screen, "Turn 2: W-102") and has_line(screen, "▶ 2 W-102")
  expect has_line(screen, "✓ 58,800 lux-hours left") and has_line(screen, "■■─── ◆◆═══")
  expect has_line(screen_after("o2h"), "1 Mar 2022 29 May 2022")
  expect screen_after("o234") == screen and screen_after("o21") == screen_after("o")
}

test "Esc goes back to the terms that she had, and their other keys do nothing to a rotation" {
  terms = each("", "--s", "r\r-")
  expect screen_after("{terms}o2{escape}") == screen_after(terms)
  expect screen_after("{terms}o2sdl-+=o{right}{left}{right}") == screen_after("{terms}o2")
  expect screen_after("{terms}osdl-{right}{escape}") == screen_after(terms)
}

test "a rotation isn't carried to another request" {
  expect screen_after("o{down}") == screen_after(down)
}

// Each object has the light for 14 weeks of a year's run.
fn books_of_four(venue: Str = "Hall") -> Ledger {
  rows = ["a", "b", "c", "d"].map(letter => "1985.123.45{letter},Harbor at Dawn,,Sea,40000,5,180\n")
  objects = sheets.read_objects("id,title,medium,group,allowance,years,rest_days\n" + rows.join(""))
  showing = fixtures.shown("2027-09-14", "2028-09-10", 50)
  request = ledger.Request { id: "G", asked: Booking { object: "1985.123.45a", venue, showing } }
  Ledger.new(objects, Map(), [request], [])
}

test "four turns and the chart are readable in 80 by 24, however the request stands" {
  var books = books_of_four()
  var desk = Desk(books)
  _ = desk.press("o")
  books.rotate(books.requests[0], desk.app.rotation?.turns else [], today())
  (requests, words) = each(
    (none, "Rotation, 14 Sep 2027 to 10 Sep 2028, 363 days at 50 lux"),
    (some(books.requests), "G was approved as a rotation on 7 Jan 2027"),
    (some(books_of_four("Annex").requests), "1985.123.45a for Annex"),
    (some([]), "Its request is no longer in requests.csv"),
  )
  if requests is some(listed) {
    desk = Desk(Ledger.new(books.objects, Map(), listed, books.decisions))
  }

  screen = desk.press("4")
  expect has_line(screen, words) and has_line(screen, "↑now") and has_line(screen, "q quit")
  expect has_line(screen, "1 1985.123.45a Harbor a… 14 Sep 2027 to 20 Dec 2027 98 days ✓ 800 left")
  expect has_line(screen, "21 Dec 2027 to 27 Mar 2028 98 days ✓ 800 left")
  expect has_line(screen, "28 Mar 2028 to 3 Jul 2028 98 days ✓ 800 left")
  expect has_line(
    screen,
    "▶ 4 1985.123.45d Harbor a… 4 Jul 2028 to 10 Sep 2028 69 days ✓ 12,400 left",
  )
}

test "turns can be lengthened, shortened and given to other objects" {
  var desk = Desk()
  asked = desk.press("")
  screen = desk.press("o")
  expect has_line(screen, "W-101 Harbor at Dawn 14 Sep 2027 to 29 Nov 2027 77 days ✓ 1,200 left")
  expect has_line(screen, "W-102 Harbor in Fog 30 Nov 2027 to 9 Jan 2028 41 days ✓ 58,800 left")
  expect has_line(desk.press("]"), "6 Dec 2027 84 days ✗ over by 1,500")

  shortened = desk.press("[[[[")
  expect has_line(shortened, "14 Sep 2027 to 8 Nov 2027 56 days ✓ 9,300 left")
  expect has_line(shortened, "9 Nov 2027 to 9 Jan 2028 62 days ✓ 50,700 left")

  listed = in_box(desk.press("2r"))
  expect listed.contains("W-103 Boats Drawn Up over by 1,800") and not listed.contains("W-102")
  expect listed.contains("W-101 Harbor at Dawn turn 1 6,600 left")
  expect has_line(
    desk.press("{down}\r"),
    "▶ 2 W-103 Boats Drawn Up 9 Nov 2027 to 9 Jan 2028 62 days ✗ over by 1,800",
  )
  expect desk.press(escape) == asked and desk.actions == []
}

test "an object that has a turn trades places" {
  screen = screen_after("or\r")
  expect has_line(screen, "▶ 1 W-102 Harbor in Fog 14 Sep 2027 to 29 Nov 2027")
  expect has_line(screen, "2 W-101 Harbor at Dawn 30 Nov 2027 to 9 Jan 2028")
}

test "a turn says if its dates clash" {
  var desk = Desk(books_asked("G-4,W-101,Winter harbors,2029-11-06,2030-02-24,50,Tue-Sun 7,2"))
  screen = desk.press("o[2")
  expect has_line(screen, "25 Dec 2029 to 24 Feb 2030 62 days ✗ dates clash")
  expect has_line(screen, "for Marsh centenary")
}

test "a rotation is asked about only if every turn fits, and is saved as it's shown" {
  keys = each("o]a", "o[[[[2r{down}\r1a")
  expect screen_after(keys).contains("doesn't fit. Move a close") and actions_after("{keys}y") == []

  question = in_box(screen_after("o[a"))
  expect question.contains("W-101, 14 Sep 2027 to 22 Nov 2027, uses 27,000 lux-hours.")
  expect question.contains("W-102, 23 Nov 2027 to 9 Jan 2028, uses 18,900 lux-hours.")
  [:save(:rotate(request, turns))] = actions_after("o[ay") else panic("it wasn't sent")
  expect request.id == "R-01" and turns.map(turn => turn.showing.day_count()) == [70, 48]
  expect screen_after("o[an") == screen_after("o[")
}

table Tweak | keys: Str {
  first     | "1"
  second    | "2"
  third     | "3"
  fourth    | "4"
  sooner    | "["
  later     | "]"
  relative  | "r\r"
  another   | "r{down}\r"
}

type Tweaks = List<Tweak> where it.size <= 6

test "however it's adjusted, a rotation fills its run, and is sent only if the ledger takes it" (
  tweaks: Tweaks,
  has_four: Bool,
) {
  set_time_limit(120s)
  var books = if has_four { books_of_four() } else { books_asked(harbor_year) }
  var desk = Desk(books)
  screen = desk.press("o" + tweaks.map(tweak => tweak.keys).join(""))
  request = books.requests[0]
  turns = copy desk.app.rotation?.turns else []
  on_display =
    turns.flat_map(turn => List.filled_by(turn.showing.day_count(), at => turn.showing.first + at))
  expect on_display == List.filled_by(363, at => day("2027-09-14") + at)

  _ = desk.press("ay")
  _ = books.rotate(request, turns, today()) catch :does_not_fit {}
  is_held = books.decisions.size == 1
  expect screen.contains("✗") != is_held
  expect desk.actions == if is_held { [:save(:rotate(request, turns))] } else { [] }
}

test "a rotation that's held can be looked through and undone, but not adjusted" {
  var books = books_of_four()
  var desk = Desk(books)
  _ = desk.press("o")
  books.rotate(books.requests[0], desk.app.rotation?.turns else [], today())
  desk = Desk(books)
  screen = desk.press("2")
  expect has_line(screen, "14 Sep 2027 rotation") and has_line(screen, "Turn 2: 1985.123.45b")
  expect desk.press("[or\r{escape}ay") == screen and desk.actions == []
  expect has_line(desk.press("v"), "Changeover 21 Dec 2027, from 1985.123.45a to 1985.123.45b")
  _ = desk.press("{escape}uy")
  expect desk.actions == [:save(:withdraw(books.decisions[0]))]
}

test "a rotation's row has the run's opening and an object that it holds, whatever is asked now" {
  row = "G-4,W-101,Winter harbors,2029-11-06,2030-02-24,50,Tue-Sun 7,2"
  var books = books_asked(row)
  var desk = Desk(books)
  _ = desk.press("o")
  books.rotate(books.requests[0], desk.app.rotation?.turns else [], today())

  (object, title) = each(("W-101", "Harbor at Dawn"), ("T-210", "Harbor in Fog"))
  desk = Desk(reloaded(books, books_asked(row.replace("W-101", object))))
  expect has_line(desk.press(""), "G-4 {title} Winter harbors 6 Nov 2029 rotation")
}

// R-01 is approved at 40 lux, and its row now has this close and brightness.
fn books_closing(closes: Str, lux: Int = 60) -> Ledger {
  row = "R-01,W-101,Northgate Art Gallery,2027-09-14,{closes},{lux},Tue-Thu 7; Fri 10; Sat-Sun 7,5"
  reloaded(books_with_approval(), books_asked(row))
}

test "the hints and the help have the key for a new close, which only a held showing has" {
  var desk = Desk(books_closing("2027-12-19"))
  expect desk.press("").lines()[23].trim_end()
    == "v conditions  e new close  u undo  h history  c calendar  ? keys  q quit"
  expect has_line(desk.press("?"), "e give a held showing the closing date")

  var books = example_books()
  if each(false, true) { books.decline(books.requests[0], today()) }
  desk = Desk(reloaded(books, books_closing("2027-12-19")))
  screen = desk.press("")
  expect not screen.contains("new close") and desk.press("e") == screen
}

test "the question about a new close has both closes and the new light, and needs a yes" {
  books = books_closing("2027-12-19")
  var desk = Desk(books)
  question = in_box(desk.press("e"))
  expect question.contains("It would close on 19 Dec 2027, instead of 9 Jan 2028.")
  expect question.contains("97 days at 40 lux It would use 25,200 lux-hours in all.")
  _ = desk.press(each("ny", "{escape}y"))
  expect desk.actions == []
  _ = desk.press("ey")
  expect desk.actions == [:save(:change_close(books.requests[0], books.decisions[0]))]
}

test "the curator is told why a close isn't taken, and isn't asked" {
  (books, reason) = each(
    (books_closing("2028-01-09"), "close is the one that's held"),
    (books_closing("2027-12-19", lux: 45), "other terms are neither"),
    (books_closing("2028-01-12"), "beyond the object's allowance"),
    (reloaded(books_with_approval(), books_asked("")), "so it has no close to take"),
  )
  var desk = Desk(books)
  screen = desk.press("e")
  expect has_line(screen, reason) and not screen.contains("press e")
  _ = desk.press("y")
  expect desk.actions == []
}

table Break           | text: Str {
  line_feed           | "\n"
  windows             | "\r\n"
  old_mac             | "\r"
  vertical_tab        | "\x0b"
  form_feed           | "\x0c"
  next_line           | "\u{85}"
  line_separator      | "\u{2028}"
  paragraph_separator | "\u{2029}"
}

// Every venue, title and medium in all four files has this gap in it.
fn books_with_gap(gap: Str) -> Ledger {
  cell = "\"East{gap}Wing{gap}\""
  objects = sheets.read_objects(
    "id,title,medium,group,allowance,years,rest_days\n"
      + ["A", "B"].map(id => "{id},{cell},{cell},Sea,9000,1,0\n").join("")
  )
  columns = "object,venue,opens,closes,lux,hours,travel_days"
  terms = [3, 4, 5].map(month => "A,{cell},2027-0{month}-01,2027-0{month}-02,50,8,1")
  decisions = sheets.read_decisions(
    "request,outcome,decided_on,{columns},asked_{columns.replace(",", ",asked_")}\n"
      + "R2,approved,2027-01-07,{terms[2]},{terms[2]}\n",
    objects,
  )
  recorded = sheets.read_showings("{columns}\n{terms[0]}\n", objects)
  requests = sheets.read_requests("id,{columns}\nR1,{terms[1]}\nR2,{terms[2]}\n", objects)
  Ledger.new(objects, recorded, requests, decisions)
}

test "every screen and page shows a line break in a venue, title or medium as a space" {
  count = each(1, 2)
  var broken = Desk(books_with_gap(each(Break.all).text.repeat(count)))
  var spaced = Desk(books_with_gap(" ".repeat(count)))
  for keys in ["", "a", "nx", "nr", "{escape}h", "qc", "q{down}", "v"] {
    expect broken.press(keys) == spaced.press(keys)
  }
}

// The rows between the legend and the chart's rows of showings and years.
fn bar_rows(screen: Str) -> Int {
  lines = screen.lines()
  legend = lines.find_where(line => line.contains("Light in the")) else return 0
  years = lines.find_where(line => line.contains("↑")) else return 0
  years - legend - 2
}

test "a changed request has three rows of bars in 80 by 24, and both sets of terms" {
  var desk = Desk(books_closing("2027-12-19"))
  screen = desk.press("")
  expect bar_rows(screen) >= 3
  expect has_line(screen, "Decided 14 Sep 2027 to 9 Jan 2028, 118 days at 40 lux")
  expect has_line(screen, "Now asks 14 Sep 2027 to 19 Dec 2027, 97 days at 60 lux")
  for words in [
    "W-101 for Northgate Art Gallery",
    "Tue-Thu 7; Fri 10; Sat-Sun 7",
    "5 travel days",
  ] {
    expect screen.count(words) == 2
  }
}

// The last request is held and has changed. Its venue has that many words.
fn changed_books(words: WordCount, is_rotation: Bool) -> Ledger {
  venue = numbered("Hall", words).join(" ")
  var books = books_of_four(venue)
  request = books.requests[0]
  weeks = fixtures.turns_of("2027-09-14", books.objects.keys().map(id => (id[..], 7)))
  turns = weeks.map(turn => Booking { ..turn, venue })
  if is_rotation {
    books.rotate(request, turns, today())
  } else {
    books.approve(request, turns[0].object, turns[0].showing, today())
  }

  waiting = numbered("R", 5).map(id => Request { ..request, id })
  Ledger.new(
    books.objects,
    Map(),
    waiting + books_of_four("{venue} East").requests,
    books.decisions,
  )
}

test "the queue gives way to the chart, for long terms, four turns or several warnings" {
  (words, is_rotation, warnings) = each((1, false, 4), (8, false, 2), (1, true, 3), (8, true, 1))
  var desk = Desk(changed_books(words, is_rotation))
  _ = desk.press(down.repeat(5))
  desk.app.warn(numbered("Warning", warnings).join("\n"))
  screen = desk.press("")
  expect bar_rows(screen) >= 3 and screen.contains("changed!")
  expect screen.contains("East,") and screen.count("Warning") == warnings
}

test "at any height, there's a legend just when there are bars under it" {
  set_time_limit(120s)
  var desk = Desk(changed_books(8, each(false, true)))
  desk.app.select(each(0, 5))
  columns = each(30, 80)
  for rows in 1..=30 {
    desk.session = ui.Session.new((columns, rows))
    screen = desk.press("")
    expect screen.contains("Light in the") == screen.contains("40,000 _")
  }
}

test "whatever was decided, the note advises an undo exactly when u would work" {
  var books = example_books()
  request = books.requests[0]
  match each(ledger.Outcome.all) {
    :approved => books = books_with_approval()
    :offered => books.approve(request, "W-102", request.asked.showing, today())
    :declined => books.decline(request, today())
    :rotation =>
      books.rotate(request, fixtures.turns_of("2027-09-09", [("W-101", 7), ("W-102", 7)]), today())
  }

  books = reloaded(books, books_closing("2028-01-09", lux: 45))
  var desk = Desk(books, on: day(each("2027-09-08", "2027-09-09", "2027-09-10", "2030-01-01")))
  screen = desk.press("")
  _ = desk.press("uy")
  expect screen.contains("a new id to be judged")
  expect screen.contains("an undo") == (desk.actions == [:save(:withdraw(books.decisions[0]))])
}
