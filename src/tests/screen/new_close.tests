// The key and the question for a new close.
import /src/fixtures { books_asked, escape, example_books, today }
import ./helpers { Desk, books_closing, books_with_approval, has_line, in_box, reloaded }

test "the hints and the help have the key for a new close, which only a held showing has" {
  var desk = Desk(books_closing("2027-12-19"))
  expect desk.press("").lines()[23].trim_end()
    == "v conditions  e new close  u undo  h history  c calendar  ? keys  q quit"
  expect has_line(desk.press("?"), "e give a held showing the closing date")

  var books = example_books()
  if each(false, true) { books.decline(books.requests[0], today()) }
  desk = Desk(reloaded(books, books_closing("2027-12-19")))
  screen = desk.press("")
  expect not screen.contains("new close") and desk.press("e") == screen
}

test "the question about a new close has both closes and the new light, and needs a yes" {
  books = books_closing("2027-12-19")
  var desk = Desk(books)
  question = in_box(desk.press("e"))
  expect question.contains("It would close on 19 Dec 2027, instead of 9 Jan 2028.")
  expect question.contains("97 days at 40 lux It would use 25,200 lux-hours in all.")
  _ = desk.press(each("ny", "{escape}y"))
  expect desk.actions == []
  _ = desk.press("ey")
  expect desk.actions == [:save(:change_close(books.requests[0], books.decisions[0]))]
}

test "the curator is told why a close isn't taken, and isn't asked" {
  (books, reason) = each(
    (books_closing("2028-01-09"), "close is the one that's held"),
    (books_closing("2027-12-19", lux: 45), "other terms are neither"),
    (books_closing("2028-01-12"), "beyond the object's allowance"),
    (reloaded(books_with_approval(), books_asked("")), "so it has no close to take"),
  )
  var desk = Desk(books)
  screen = desk.press("e")
  expect has_line(screen, reason) and not screen.contains("press e")
  _ = desk.press("y")
  expect desk.actions == []
}
