// The question before an approval, and what's sent to be saved.
import /src/fixtures { books_asked, down, escape, example_books, today }
import ./helpers {
  Desk, WordCount, actions_after, books_with_approval, has_line, in_box, numbered, screen_after,
}

type Columns = Int where 1 <= it <= 140
type Rows = Int where 1 <= it <= 50

test "an approval is for the offer on the screen, and needs a yes" {
  request = example_books().requests[0]
  expect has_line(screen_after("da"), "14 Sep 2027 to 9 Jan 2028, 118 days at 40 lux")
  expect actions_after("day")
    == [:save(:approve(request, "W-101", request.asked.showing.lit_at(40)))]
  expect actions_after(each("da", "dany", "da{escape}y", "dax")) == []
}

test "a request that doesn't fit can't be approved as it is" {
  expect actions_after("ay") == [] and screen_after("a").contains("That doesn't fit")
}

test "an approval first names the requests that it would crowd out" {
  expect has_line(screen_after(down.repeat(4) + "a"), "too little light or time for R-06")
  expect not screen_after(down + "a").contains("too little")
}

test "all the requests that would be crowded out are named, though they take more than a line" {
  ids = ["LOAN-2027-01", "LOAN-2027-02", "LOAN-2027-03", "LOAN-2027-04"]
  rows = ids.map(id => "{id},W-102,Hall,2027-09-10,2027-10-18,50,8,0")
  var desk = Desk(books_asked(rows.join("\n")))
  expect in_box(desk.press("a")).contains("time for {ids[1..].join(", ")}")
}

test "a question gives its venue and its rivals in full" (words: WordCount, rivals: WordCount) {
  venue = numbered("Hall", words).join(" ")
  ids = numbered("LOAN-2027", rivals)
  rows = (["R"] + ids).map(id => "{id},W-102,{venue},2027-09-10,2027-10-18,50,8,0")
  var desk = Desk(books_asked(rows.join("\n")))
  question = in_box(desk.press("a"))
  expect question.contains(venue) and question.contains(ids.join(", "))
  expect in_box(desk.press("nx")).contains(venue)
}

test "whatever is pressed, only a showing that fits is sent to be saved" (
  choices: List<u8>,
  columns: Columns,
  rows: Rows,
) {
  var desk = Desk(books_with_approval(), (columns, rows))
  _ = desk.press("")
  for choice in choices.first_items(30) {
    events = desk.session.active_events()
    desk.session.send_event(events[choice % events.size])
    _ = desk.press("")
  }

  for action in desk.actions {
    var books = books_with_approval()
    if action is :save(:approve(request, object, showing)) {
      expect books.approve(request, object, showing, today()) succeeds
    } else if action is :save(:rotate(request, turns)) {
      expect books.rotate(request, turns, today()) succeeds
    }
  }
}
