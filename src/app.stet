// The state of the interface. There are no ports here, so main reads and saves for it.
import ./days { Day }
import ./folder { Contents }
import ./ledger { Ledger }
import ./review { Choice, Review }

pub data Notice { text: Text, is_problem: Bool }

pub type App {
  pub readonly books: Frozen<Ledger>,
  pub readonly today: Day,
  pub readonly selected: Size = 0,
  pub review: Review? = none,  // of the selected request, if there are any
  pub notice: Notice? = none,
}

pub fn App.new(take contents: Contents, today: Day) -> App {
  var app = App { books: Frozen.of(take contents.books), today }
  app.select(app.books.requests.find_where(each => app.books.decision(each.id) is none) else 0)
  if contents.unwritten is some(reason) {
    app.warn("The conditions or the calendar couldn't be written: {reason}")
  }

  app
}

// Opens a request afresh, and forgets any terms that were being tried.
pub fn App.select(edit self, row: Size) {
  @selected = row
  @review = @books.requests.get(row).map(request => Review(@books.value, request, @today))
}

pub fn App.warn(edit self, text: Str) { @notice = Notice { text, is_problem: true } }

pub fn App.choose(edit self, choice: Choice) {
  edit open = @review else return
  if not open.choose(choice) { @warn("No {choice.name} showing would fit by itself.") }
}
