// The folder that holds a collection's files. No other module reads or writes them.
//
// decisions.csv is the record, and is replaced in one step. The conditions and the calendar are
// made from it, so whatever a crash leaves undone is finished when the folder is next opened.
// Conditions are written after their decision and removed before it changes, so if they're ever
// found without it, or with other terms, the record has been lost.
import file_details
import io
import unicode
import ./calendar
import ./change { Change }
import ./conditions
import ./days { Day }
import ./ledger { Ledger }
import ./promised
import ./sheets

// How long to wait while another copy of the program is using the folder.
const patience = 10s

// What the folder holds. `unwritten` says why the conditions or the calendar are out of date.
pub data Contents { books: Ledger, unwritten: Text? }

// Why decisions.csv can't be trusted to have every showing that was promised.
type Loss =
  | found(requests: List<Text>)
  | other_terms(requests: List<Text>)
  | possible(cause: io.Error)

const max_named = 5

fn name_with_conditions(requests: [Text]) -> Text {
  named = requests.first_items(max_named).join(", ")
  more = if requests.size > max_named { " and {requests.size - max_named} more" } else { "" }
  "{named}{more}, whose conditions are in conditions/"
}

Loss is Shown {
  fn text(self) -> Text {
    remedy = "Restore {sheets.decisions_file}, or delete those conditions"
    match self {
      :found(requests) =>
        "{sheets.decisions_file} has no approval or offer for {name_with_conditions(requests)}. "
          + "{remedy} to give the showings up."
      :other_terms(requests) =>
        "{sheets.decisions_file} holds other terms for {name_with_conditions(requests)}. "
          + "{remedy} to accept what it holds."
      :possible(cause) => "The conditions can't be checked against {sheets.decisions_file}: {cause}"
    }
  }
}

// A file of the curator's own has the name that this request's conditions need.
type FileInTheWay { request: Text }

FileInTheWay is Shown {
  fn text(self) -> Text {
    "The conditions would replace conditions/{conditions.file_name(@request)}, which is a file of your own. Move it or rename it first."
  }
}

pub fn open(folder: Path, today: Day) -> Contents {
  claim before with_documents(_, _, _, _) { io.sync_parent returned _ }
  claim before with_documents(_, now, _, _) {
    last check_conditions(_, checked) returned _ and identical(checked, now)
  }

  _lock = io.lock("{folder}/", patience)

  // A save that was cut short may have left decisions that a power cut would still take back.
  io.sync_parent("{folder}/{sheets.decisions_file}")
  books = load(folder)
  leftovers = check_conditions(folder, books)
  with_documents(folder, books, leftovers, today)
}

// The change is judged against the files as they are now, since a colleague may have made a
// decision or added a commitment since they were last read.
pub fn save(folder: Path, change: Change, today: Day) -> Contents {
  claim before load(_) { io.lock returned _ }
  claim before write_record(_, now, _) {
    last load returned was and change.leads_to(was.decisions, now.decisions)
  }

  // Nothing is decided until all of the conditions have been checked against those decisions.
  claim before write_record(_, _, _) {
    last load returned was
      and last check_conditions(_, checked) returned leftovers
      and identical(checked, was)
      and leftovers.unreadable is none
  }

  claim if succeeds {
    last write_record(_, now, _) returned _ and identical(now, result.books)
  }

  claim before with_documents(_, now, _, _) {
    last write_record(_, saved, _) returned _ and identical(saved, now)
  }

  _lock = io.lock("{folder}/", patience)
  var books = load(folder)
  leftovers = check_conditions(folder, books)
  if leftovers.unreadable is some(cause) { fail Loss.possible(cause) }
  change.apply_to(edit books, today)

  request = change.request_id()
  if change is :approve(_, _, _) | :rotate(_, _) and io.exists(conditions_path(folder, request)) {
    fail FileInTheWay { request }
  }

  write_record(folder, books, outdated_conditions(change, leftovers))
  with_documents(folder, books, leftovers, today)
}

// Returns the ids whose conditions have to go before the change is saved. Unless its request is
// already held, a file with that name is the curator's.
fn outdated_conditions(change: Change, leftovers: Leftovers) -> List<Text> {
  match change {
    :approve(_, _, _) | :rotate(_, _) | :decline(_) => []
    :withdraw(decision) | :change_close(_, decision) => {
      if not decision.is_held() { return [] }

      // They may also be there under other capitals.
      request = change.request_id()
      [request]
        + leftovers.stale.filter(id => unicode.fold_simple(id) == unicode.fold_simple(request))
    }
  }
}

// Removes the conditions that have these ids, and replaces decisions.csv.
fn write_record(folder: Path, books: Ledger, ids: [Text]) {
  claim if succeeds {
    any io.save(_, contents, is_durable) returned _ {
      is_durable and contents == sheets.write_decisions(books.decisions).bytes
    }
  }

  // A file that couldn't be loaded again is never saved.
  saved = sheets.write_decisions(books.decisions)
  _ = sheets.read_decisions(saved, books.objects)

  // Old conditions go first, so that they can't outlive their decision.
  for id in ids { io.remove(conditions_path(folder, id)) }
  io.save("{folder}/{sheets.decisions_file}", saved)
}

fn load(folder: Path) -> Ledger {
  objects = sheets.read_objects(read_sheet(folder, sheets.objects_file))
  recorded = sheets.read_showings(read_sheet(folder, sheets.showings_file), objects)
  saved = read_sheet(folder, sheets.decisions_file) catch io.Error { reason: :missing, .. } {
    sheets.write_decisions([])
  }

  decisions = sheets.read_decisions(saved, objects)
  requests = sheets.read_requests(read_sheet(folder, sheets.requests_file), objects, decisions)
  Ledger.new(objects, recorded, requests, decisions)
}

fn read_sheet(folder: Path, file: Str) -> Text { sheets.decode(file, io.read("{folder}/{file}")) }

// A file that can't be written or removed doesn't keep the others out of date.
fn with_documents(folder: Path, take books: Ledger, leftovers: Leftovers, today: Day) -> Contents {
  var problems = List<Text>()
  io.make_folders("{folder}/conditions") catch e { problems.push("{e}") }
  if leftovers.unreadable is some(cause) { problems.push("{cause}") }

  // Stale conditions go first, since on some disks r1.txt and R1.txt are the same file.
  for request in leftovers.stale {
    io.remove(conditions_path(folder, request)) catch e { problems.push("{e}") }
  }

  for decision in books.decisions.filter(each => each.is_held()) {
    if leftovers.unchecked.has(decision.request) { continue }
    written = conditions.text(decision, books.objects_of(decision))
    save_if_changed(conditions_path(folder, decision.request), written) catch e {
      problems.push("{e}")
    }
  }

  save_if_changed("{folder}/calendar.txt", calendar.text(books, today)) catch e {
    problems.push("{e}")
  }

  Contents { books, unwritten: problems.first() }
}

fn conditions_path(folder: Path, request: Str) -> Path {
  "{folder}/conditions/{conditions.file_name(request)}"
}

// What's left to deal with in conditions/, once it has been checked.
data Leftovers {
  stale: List<Text> = [],  // the ids of conditions that are held under other capitals now
  unreadable: io.Error? = none,
  // the held requests whose files may have other terms, and must stay
  unchecked: Set<Text> = Set(),
}

// Fails if there are conditions for a showing that the decisions have lost, or hold on other terms.
fn check_conditions(folder: Path, books: Ledger) -> Leftovers {
  claim never uses files except [files.read]

  held = books.decisions.filter(each => each.is_held())
  names = io.list_names("{folder}/conditions") catch e {
    if e.reason is :missing { return Leftovers {} }
    return Leftovers { unreadable: e, unchecked: Set.of(held.map(each => "{each.request}")) }
  }

  held_in_any_capitals = Map.of(held, each => (unicode.fold_simple(each.request), each))
  listed = Set.of(books.requests.map(each => each.id) + books.decisions.map(each => each.request))
  var leftovers = Leftovers {}, lost = List<Text>(), altered = List<Text>()
  for request in names.filter_map(name => conditions.request_named_by(name)) {
    decision = held_in_any_capitals.get(unicode.fold_simple(request))
    found = read_conditions(conditions_path(folder, request), request) catch e {
      if decision is some(made) {
        leftovers.unchecked.add(made.request)
      } else if listed.has(request) {
        fail Loss.possible(e)
      }

      leftovers.unreadable = e
      continue
    }

    written = found else continue
    match decision {
      none => lost.push(request)
      some(made) if promised.differs(written, made, books) => altered.push(request)
      some(made) => if made.request != request { leftovers.stale.push(request) }
    }
  }

  if not lost.is_empty() { fail Loss.found(lost) }
  if not altered.is_empty() { fail Loss.other_terms(altered) }
  leftovers
}

// Returns the file's text, if it has the conditions of the request that it's named for, which the
// CSV files may no longer mention. Anything else is the curator's, including a copy under another
// name.
fn read_conditions(path: Path, request: Str) -> Text? {
  {
    if io.stat(path)?.kind != :file { return none }
    written = io.read(path).utf8_lossy()
    if conditions.are_for(written, request) { written } else { none }
  } catch e {
    // A link that leads out of the folder can't be read, and the program never wrote through it.
    if e.reason is :denied and is_link(path) { none } else { fail e }
  }
}

fn is_link(path: Path) -> Bool {
  _ = file_details.link_target(path) catch _ { return false }
  true
}

fn save_if_changed(path: Path, text: Str) {
  had = io.read(path) catch io.Error { reason: :missing, .. } { return io.save(path, text) }
  if had != text.bytes { io.save(path, text) }
}
