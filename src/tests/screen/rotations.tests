// Proposing, adjusting and approving a rotation, and looking through one that's held.
import /src/fixtures { books_asked, day, down, escape, example_books, left, right, today }
import ./helpers { Desk, actions_after, books_of_four, has_line, in_box, reloaded, screen_after }

const harbor_year = "G-3,W-101,Harbor year,2027-09-14,2028-09-10,60,Tue-Sun 7,2"

table Tweak | keys: Str {
  first     | "1"
  second    | "2"
  third     | "3"
  fourth    | "4"
  sooner    | "["
  later     | "]"
  relative  | "r\r"
  another   | "r{down}\r"
}

type Tweaks = List<Tweak> where it.size <= 6

test "the hints and the help have the key for a rotation" {
  expect screen_after("").lines()[23]
    == "a approve  r related  o rotate  x decline  h history  c calendar  ? keys  q quit"
  expect has_line(screen_after("?"), "o propose a rotation")
}

test "a rotation lists each turn's object, dates and days, and the light that it leaves" {
  screen = screen_after(down.repeat(3) + "o")
  expect has_line(screen, "▶ 1 T-210 Wedding Kimono 4 Mar 2028 to 7 Apr 2028 35 days ✓ 675 left")
  expect has_line(screen, "2 T-211 Summer Robe 8 Apr 2028 to 27 Aug 2028 142 days ✓ 18,450 left")
}

test "a year has three turns, and an object that's resting has the second" {
  var desk = Desk(books_asked(harbor_year))
  screen = desk.press("o")
  expect has_line(screen, "14 Sep 2027 to 3 Apr 2028 203 days ✓ 1,920 left")
  expect has_line(screen, "4 Apr 2028 to 17 Jul 2028 105 days ✓ 1,500 left")
  expect has_line(screen, "18 Jul 2028 to 10 Sep 2028 55 days ✓ 2,340 left")

  desk = Desk(books_asked("G-4,W-101,Winter harbors,2029-11-06,2030-02-24,50,Tue-Sun 7,2"))
  expect has_line(desk.press(""), "6 Nov 2029 dates clash")
  expect has_line(desk.press("o"), "2 W-101 Harbor at Dawn 1 Jan 2030 to 24 Feb 2030")
}

test "the curator is told why there's no rotation" {
  (was, edited, reason) = each(
    ("W-101", "T-305", "There's no related object to rotate with T-305."),
    ("2028-09-10", "2027-09-26", "The run is under 14 days"),
    (",60,", ",70,", "No rotation fits"),
  )
  var desk = Desk(books_asked(harbor_year.replace(was, edited)))
  expect has_line(desk.press("o"), reason) and desk.app.stage.rotation() is none
}

test "a rotation is for the brightness on the screen" {
  var books = example_books()
  books.approve(books.requests[1], "T-211", books.requests[1].asked.showing, today())
  var desk = Desk(books)
  for keys in [down.repeat(3) + "o", "-o", "-o"] {
    expect has_line(desk.press(keys), "No rotation fits")
  }

  screen = desk.press("-o")
  expect has_line(screen, "1 T-211 Summer Robe 4 Mar 2028 to 14 Jul 2028 133 days ✓ 6,780 left")
  expect has_line(screen, "2 T-210 Wedding Kimono 15 Jul 2028 to 27 Aug 2028 44 days ✓ 540 left")
}

test "a rotation is for the offer and the object on the screen" {
  expect has_line(screen_after("so"), "Rotation, 14 Sep 2027 to 1 Dec 2027, 79 days at 60 lux")
  expect has_line(screen_after("r{down}\ro"), "W-103 Boats Drawn Up")
}

test "the chart and the history follow the turn that's chosen" {
  expect has_line(screen_after("o"), "Turn 1: W-101") and has_line(screen_after("oh"), "7 Feb 2017")
  screen = screen_after("o2")
  expect has_line(screen, "Turn 2: W-102") and has_line(screen, "▶ 2 W-102")
  expect has_line(screen, "✓ 58,800 lux-hours left") and has_line(screen, "■■─── ◆◆═══")
  expect has_line(screen_after("o2h"), "1 Mar 2022 29 May 2022")
  expect screen_after("o234") == screen and screen_after("o21") == screen_after("o")
}

test "Esc goes back to the terms that she had, and their other keys do nothing to a rotation" {
  terms = each("", "--s", "r\r-")
  expect screen_after("{terms}o2{escape}") == screen_after(terms)
  expect screen_after("{terms}o2sdl-+=o{right}{left}{right}") == screen_after("{terms}o2")
  expect screen_after("{terms}osdl-{right}{escape}") == screen_after(terms)
}

test "a rotation isn't carried to another request" {
  expect screen_after("o{down}") == screen_after(down)
}

test "turns can be lengthened, shortened and given to other objects" {
  var desk = Desk()
  asked = desk.press("")
  screen = desk.press("o")
  expect has_line(screen, "W-101 Harbor at Dawn 14 Sep 2027 to 29 Nov 2027 77 days ✓ 1,200 left")
  expect has_line(screen, "W-102 Harbor in Fog 30 Nov 2027 to 9 Jan 2028 41 days ✓ 58,800 left")
  expect has_line(desk.press("]"), "6 Dec 2027 84 days ✗ over by 1,500")

  shortened = desk.press("[[[[")
  expect has_line(shortened, "14 Sep 2027 to 8 Nov 2027 56 days ✓ 9,300 left")
  expect has_line(shortened, "9 Nov 2027 to 9 Jan 2028 62 days ✓ 50,700 left")

  listed = in_box(desk.press("2r"))
  expect listed.contains("W-103 Boats Drawn Up over by 1,800") and not listed.contains("W-102")
  expect listed.contains("W-101 Harbor at Dawn turn 1 6,600 left")
  expect has_line(
    desk.press("{down}\r"),
    "▶ 2 W-103 Boats Drawn Up 9 Nov 2027 to 9 Jan 2028 62 days ✗ over by 1,800",
  )
  expect desk.press(escape) == asked and desk.actions == []
}

test "an object that has a turn trades places" {
  screen = screen_after("or\r")
  expect has_line(screen, "▶ 1 W-102 Harbor in Fog 14 Sep 2027 to 29 Nov 2027")
  expect has_line(screen, "2 W-101 Harbor at Dawn 30 Nov 2027 to 9 Jan 2028")
}

test "a turn says if its dates clash" {
  var desk = Desk(books_asked("G-4,W-101,Winter harbors,2029-11-06,2030-02-24,50,Tue-Sun 7,2"))
  screen = desk.press("o[2")
  expect has_line(screen, "25 Dec 2029 to 24 Feb 2030 62 days ✗ dates clash")
  expect has_line(screen, "for Marsh centenary")
}

test "a rotation is asked about only if every turn fits, and is saved as it's shown" {
  keys = each("o]a", "o[[[[2r{down}\r1a")
  expect screen_after(keys).contains("doesn't fit. Move a close") and actions_after("{keys}y") == []

  question = in_box(screen_after("o[a"))
  expect question.contains("W-101, 14 Sep 2027 to 22 Nov 2027, uses 27,000 lux-hours.")
  expect question.contains("W-102, 23 Nov 2027 to 9 Jan 2028, uses 18,900 lux-hours.")
  [:save(:rotate(request, turns))] = actions_after("o[ay") else panic("it wasn't sent")
  expect request.id == "R-01" and turns.map(turn => turn.showing.day_count()) == [70, 48]
  expect screen_after("o[an") == screen_after("o[")
}

test "however it's adjusted, a rotation fills its run, and is sent only if the ledger takes it" (
  tweaks: Tweaks,
  has_four: Bool,
) {
  set_time_limit(120s)
  var books = if has_four { books_of_four() } else { books_asked(harbor_year) }
  var desk = Desk(books)
  screen = desk.press("o" + tweaks.map(tweak => tweak.keys).join(""))
  request = books.requests[0]
  turns = copy desk.app.stage.rotation()?.turns else []
  on_display =
    turns.flat_map(turn => List.filled_by(turn.showing.day_count(), at => turn.showing.first + at))
  expect on_display == List.filled_by(363, at => day("2027-09-14") + at)

  _ = desk.press("ay")
  _ = books.rotate(request, turns, today()) catch :does_not_fit {}
  is_held = books.decisions.size == 1
  expect screen.contains("✗") != is_held
  expect desk.actions == if is_held { [:save(:rotate(request, turns))] } else { [] }
}

test "a rotation that's held can be looked through and undone, but not adjusted" {
  var books = books_of_four()
  var desk = Desk(books)
  _ = desk.press("o")
  books.rotate(books.requests[0], desk.app.stage.rotation()?.turns else [], today())
  desk = Desk(books)
  screen = desk.press("2")
  expect has_line(screen, "14 Sep 2027 rotation") and has_line(screen, "Turn 2: 1985.123.45b")
  expect desk.press("[or\r{escape}ay") == screen and desk.actions == []
  expect has_line(desk.press("v"), "Changeover 21 Dec 2027, from 1985.123.45a to 1985.123.45b")
  _ = desk.press("{escape}uy")
  expect desk.actions == [:save(:undo(books.decisions[0]))]
}

test "a rotation's row has the run's opening and an object that it holds, whatever is asked now" {
  row = "G-4,W-101,Winter harbors,2029-11-06,2030-02-24,50,Tue-Sun 7,2"
  var books = books_asked(row)
  var desk = Desk(books)
  _ = desk.press("o")
  books.rotate(books.requests[0], desk.app.stage.rotation()?.turns else [], today())

  (object, title) = each(("W-101", "Harbor at Dawn"), ("T-210", "Harbor in Fog"))
  desk = Desk(reloaded(books, books_asked(row.replace("W-101", object))))
  expect has_line(desk.press(""), "G-4 {title} Winter harbors 6 Nov 2029 rotation")
}
