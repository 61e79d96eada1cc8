// Checks conditions/ against the decisions, and decides what each file there stops. It only reads.
//
// Conditions are written after their decision and removed before it changes, so if they're ever
// found without it, or with other terms, the record has been lost.
import file_details
import io
import unicode
import ./change { Change }
import ./conditions
import ./csv_rows { decisions_file }
import ./decision { Decision }
import ./ledger { Ledger }
import ./promised

// A start or a reload only shows the decisions, so it can do without some files that a save can't.
pub type Purpose = showing | saving

// Why decisions.csv can't be trusted to have every showing that was promised.
pub type Doubt =
  | lost(requests: List<Text>)
  | other_terms(requests: List<Text>)
  | unreadable(cause: io.Error)

// What an audit that passed has found.
pub type Report {
  pub readonly misnamed: List<Text>,  // the ids of conditions that are held under other capitals
  pub readonly warning: Text?,        // of something that couldn't be read
  unchecked: Set<Text>,               // the held requests whose conditions couldn't be read
}

// Fails with a Doubt if there are conditions for a showing that the decisions have lost, or hold on
// other terms.
//
// What can't be read might be either, so it stops every save. It stops a start or a reload only if
// it may be a lost showing, and is otherwise reported and left as it is.
pub fn check(folder: Path, books: Ledger, purpose: Purpose) -> Report {
  claim never uses files except [files.read]
  claim if succeeds and purpose is :saving { result.warning is none }

  found = survey(folder, books)
  if found.gaps.first_where(each => each.may_be_lost) is some(gap) {
    fail Doubt.unreadable(gap.cause)
  }

  lost = found.named(:lost)
  if not lost.is_empty() { fail Doubt.lost(lost) }

  altered = found.named(:other_terms)
  if not altered.is_empty() { fail Doubt.other_terms(altered) }

  unreadable = found.gaps.last()?.cause
  if purpose is :saving and unreadable is some(cause) { fail Doubt.unreadable(cause) }

  unchecked = Set.of(found.gaps.flat_map(gap => gap.held))
  Report {
    misnamed: found.named(:misnamed),
    warning: unreadable.map(cause => "{cause}"),
    unchecked,
  }
}

// Returns the decisions whose conditions are to be written. Those that couldn't be read may give
// other terms, which a rewrite would hide.
pub fn Report.to_rewrite(self, books: Ledger) -> List<Decision> {
  books.decisions.filter(each => each.is_held() and not @unchecked.has(each.request))
}

// Returns the ids of the conditions that have to go before the change is saved. Unless its request
// is already held, a file with that name is the curator's, so this fails if the change needs it.
pub fn Report.in_the_way_of(self, change: Change, folder: Path) -> List<Text> {
  request = change.request_id()
  match change {
    :approve(_, _, _) | :rotate(_, _) => {
      if io.exists(conditions.path(folder, request)) { fail OwnFileInTheWay { request } }
      []
    }
    :decline(_) => []
    :undo(decision) | :change_close(_, decision) => {
      if not decision.is_held() { return [] }
      [request] + @misnamed.filter(id => unicode.fold_simple(id) == unicode.fold_simple(request))
    }
  }
}

// What a file that's named for a request turns out to be.
type Verdict = own_file | in_order | misnamed | lost | other_terms

// A file that couldn't be read, or all of conditions/ if it couldn't be listed.
data Gap {
  cause: io.Error,
  held: List<Text> = [],      // the held requests whose conditions it hides
  may_be_lost: Bool = false,  // it's named for a request that's in the CSV files, but isn't held
}

data Survey { verdicts: List<(Text, Verdict)> = [], gaps: List<Gap> = [] }

// Returns the ids of the files that have this verdict.
fn Survey.named(self, wanted: Verdict) -> List<Text> {
  @verdicts.filter(((_, verdict)) => verdict == wanted).map(((id, _)) => id)
}

fn survey(folder: Path, books: Ledger) -> Survey {
  held = books.decisions.filter(each => each.is_held())
  names = io.list_names("{folder}/conditions") catch cause {
    if cause.reason is :missing { return Survey {} }
    return Survey { gaps: [Gap { cause, held: held.map(each => "{each.request}") }] }
  }

  held_in_any_capitals = Map.of(held, each => (unicode.fold_simple(each.request), each))
  listed = Set.of(books.requests.map(each => each.id) + books.decisions.map(each => each.request))
  var found = Survey {}
  for id in names.filter_map(name => conditions.request_named_by(name)) {
    decision = held_in_any_capitals.get(unicode.fold_simple(id))
    written = read_file(conditions.path(folder, id)) catch cause {
      found.gaps.push(match decision {
        some(made) => Gap { cause, held: [made.request] }
        none => Gap { cause, may_be_lost: listed.has(id) }
      })

      continue
    }

    found.verdicts.push((id, judge(id, written, decision, books)))
  }

  found
}

// `held` is the decision that holds a showing under this id, in any capitals. A file is the
// curator's unless it has the conditions of the request that it's named for, so a copy is hers too.
fn judge(id: Str, written: Text?, held: read Decision?, books: Ledger) -> Verdict {
  text = written else return :own_file
  if not conditions.are_for(text, id) { return :own_file }
  made = held else return :lost
  if promised.differs(text, made, books) { return :other_terms }
  if made.request == id { :in_order } else { :misnamed }
}

// Returns none for what the program can't have written, such as a folder or a broken link.
fn read_file(path: Path) -> Text? {
  {
    if io.stat(path)?.kind != :file { return none }
    io.read(path).utf8_lossy()
  } catch e {
    // A link that leads out of the folder can't be read, and the program never wrote through it.
    if e.reason is :denied and is_link(path) { none } else { fail e }
  }
}

fn is_link(path: Path) -> Bool {
  _ = file_details.link_target(path) catch _ { return false }
  true
}

Doubt is Shown {
  fn text(self) -> Text {
    remedy = "Restore {decisions_file}, or delete those conditions"
    match self {
      :lost(requests) =>
        "{decisions_file} has no approval or offer for {name_with_conditions(requests)}. "
          + "{remedy} to give the showings up."
      :other_terms(requests) =>
        "{decisions_file} holds other terms for {name_with_conditions(requests)}. "
          + "{remedy} to accept what it holds."
      :unreadable(cause) => "The conditions can't be checked against {decisions_file}: {cause}"
    }
  }
}

const max_named = 5

fn name_with_conditions(requests: [Text]) -> Text {
  named = requests.first_items(max_named).join(", ")
  more = if requests.size > max_named { " and {requests.size - max_named} more" } else { "" }
  "{named}{more}, whose conditions are in conditions/"
}

// A file of the curator's own has the name that this request's conditions need.
type OwnFileInTheWay { request: Text }

OwnFileInTheWay is Shown {
  fn text(self) -> Text {
    "The conditions would replace conditions/{conditions.file_name(@request)}, which is a file of your own. Move it or rename it first."
  }
}
