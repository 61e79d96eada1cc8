// The tests in this folder run the view in a Session, with no terminal and no files.
import extra/term_ui as ui
import /src/app { Action, App }
import /src/booking { Booking, Request }
import /src/days { Day }
import /src/decisions_csv
import /src/fixtures { books_asked, example_books, today }
import /src/folder { Contents }
import /src/ledger { Ledger }
import /src/sheets
import /src/view

pub data Desk { app: App, session: ui.Session, actions: List<Action> = [] }

pub fn Desk.new(
  take books: Ledger = example_books(),
  size: (Int, Int) = (80, 24),
  on: Day = today(),
) -> Desk {
  app = App(Contents { books, unwritten: none }, on)
  Desk { app, session: ui.Session.new(size) }
}

// Returns the text on the screen after these keys are typed.
pub fn Desk.press(edit self, keys: Str) -> Text {
  @session.send_keys(keys, uses_alt: false)
  @session
    .render((edit provider) => with ui.View = edit provider {
      match view.show(edit @app) {
        some(:read_new_close(request)) => @app.ask_to_change_close(request)  // There are no files.
        some(action) => @actions.push(action)
        none => {}
      }
    })
    .text()
}

pub fn screen_after(keys: Str) -> Text {
  var desk = Desk()
  desk.press(keys)
}

pub fn actions_after(keys: Str) -> List<Action> {
  var desk = Desk()
  _ = desk.press(keys)
  desk.actions
}

pub fn has_line(screen: Str, words: Str) -> Bool {
  screen.lines().any(line => line.words().list().join(" ").contains(words))
}

// Returns the words inside the dialog, as one line.
pub fn in_box(screen: Str) -> Text {
  rows = screen.lines().filter_map(line => line.split_text("│").get(1))
  rows.join(" ").words().list().join(" ")
}

pub type WordCount = Int where 1 <= it <= 30

// As in "Hall-1 Hall-2 Hall-3".
pub fn numbered(word: Str, count: WordCount) -> List<Text> {
  List.filled_by(count, at => "{word}-{at + 1}")
}

// The decisions go through their file, as they do at a restart.
pub fn reloaded(decided: Ledger, edited: Ledger) -> Ledger {
  decisions = decisions_csv.decode(decisions_csv.encode(decided.decisions), edited.objects)
  Ledger.new(edited.objects, edited.recorded, edited.requests, decisions)
}

// R-01 is approved at 40 lux.
pub fn books_with_approval() -> Ledger {
  var books = example_books()
  request = books.requests[0]
  books.approve(request, "W-101", request.asked.showing.lit_at(40), today())
  books
}

// R-01 is approved at 40 lux, and its row now has this close and brightness.
pub fn books_closing(closes: Str, lux: Int = 60) -> Ledger {
  row = "R-01,W-101,Northgate Art Gallery,2027-09-14,{closes},{lux},Tue-Thu 7; Fri 10; Sat-Sun 7,5"
  reloaded(books_with_approval(), books_asked(row))
}

// Each object has the light for 14 weeks of a year's run.
pub fn books_of_four(venue: Str = "Hall") -> Ledger {
  rows = ["a", "b", "c", "d"].map(letter => "1985.123.45{letter},Harbor at Dawn,,Sea,40000,5,180\n")
  objects = sheets.read_objects("id,title,medium,group,allowance,years,rest_days\n" + rows.join(""))
  showing = fixtures.shown("2027-09-14", "2028-09-10", 50)
  request = Request { id: "G", asked: Booking { object: "1985.123.45a", venue, showing } }
  Ledger.new(objects, Map(), [request], [])
}
