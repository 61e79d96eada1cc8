// The folder that holds a collection's files. No other module reads or writes them.
//
// decisions.csv is the record, and is replaced in one step. The conditions and the calendar are
// made from it, so whatever a crash leaves undone is finished when the folder is next opened.
import io
import ./calendar
import ./collection { Id }
import ./conditions
import ./days { Day }
import ./ledger { Decision, Ledger, Request }
import ./sheets
import ./showing { Showing }

// How long to wait while another copy of the program is using the folder.
const patience = 10s

pub type Change =
  | approve(request: Request, object: Id, showing: Showing)
  | decline(request: Request)
  | withdraw(decision: Decision)

pub fn Change.request_id(self) -> Text {
  match self {
    :approve(request, _, _) | :decline(request) => request.id
    :withdraw(decision) => decision.request
  }
}

// Whether `now` has the decisions of `was` with this change made, and no other.
spec fn Change.leads_to(self, was: [Decision], now: [Decision]) -> Bool {
  adds_one = now.size == was.size + 1 and now[..was.size] == was
  match self {
    :approve(request, object, showing) => adds_one
      and now.last() is some(made)
      and made.request == request.id
      and made.is_held()
      and made.booking.object == object
      and made.booking.showing == showing
    :decline(request) =>
      adds_one and now.last() is some(made) and made.request == request.id and not made.is_held()
    :withdraw(decision) => is_permutation(now + [decision], was)
  }
}

// What the folder holds. `unwritten` says why the conditions or the calendar are out of date.
pub data Contents { books: Ledger, unwritten: Text? }

pub fn open(folder: Path, today: Day) -> Contents {
  claim before with_documents(_, _, _) { io.sync_parent returned _ }

  _lock = io.lock("{folder}/", patience)

  // A save that was cut short may have left decisions that a power cut would still take back.
  io.sync_parent("{folder}/{sheets.decisions_file}")
  with_documents(folder, load(folder), today)
}

// The change is judged against the files as they are now, since a colleague may have made a
// decision or added a commitment since they were last read.
pub fn save(folder: Path, change: Change, today: Day) -> Contents {
  claim before load(_) { io.lock returned _ }
  claim before write_record(_, now, _) {
    last load returned was and change.leads_to(was.decisions, now.decisions)
  }

  claim if succeeds {
    last write_record(_, now, _) returned _ and identical(now, result.books)
  }

  claim before with_documents(_, now, _) {
    last write_record(_, saved, _) returned _ and identical(saved, now)
  }

  _lock = io.lock("{folder}/", patience)
  var books = load(folder)
  match change {
    :approve(request, object, showing) => books.approve(request, object, showing, today)
    :decline(request) => books.decline(request, today)
    :withdraw(decision) => books.withdraw(decision, today)
  }

  write_record(folder, books, change.request_id())
  with_documents(folder, books, today)
}

// Replaces decisions.csv, after a change to this request's decision.
fn write_record(folder: Path, books: Ledger, request: Str) {
  claim if succeeds {
    any io.save(_, contents, is_durable) returned _ {
      is_durable and contents == sheets.write_decisions(books.decisions).bytes
    }
  }

  // A file that couldn't be loaded again is never saved.
  saved = sheets.write_decisions(books.decisions)
  _ = sheets.read_decisions(saved, books.objects)

  // Old conditions go first, so that they can't outlive their decision.
  io.remove("{folder}/conditions/{conditions.file_name(request)}")
  io.save("{folder}/{sheets.decisions_file}", saved)
}

fn load(folder: Path) -> Ledger {
  objects = sheets.read_objects(read_sheet(folder, sheets.objects_file))
  recorded = sheets.read_showings(read_sheet(folder, sheets.showings_file), objects)
  saved = read_sheet(folder, sheets.decisions_file) catch io.Error { reason: :missing, .. } {
    sheets.write_decisions([])
  }

  decisions = sheets.read_decisions(saved, objects)
  requests = sheets.read_requests(read_sheet(folder, sheets.requests_file), objects, decisions)
  Ledger.new(objects, recorded, requests, decisions)
}

fn read_sheet(folder: Path, file: Str) -> Text { sheets.decode(file, io.read("{folder}/{file}")) }

// A file that can't be written or removed doesn't keep the others out of date.
fn with_documents(folder: Path, take books: Ledger, today: Day) -> Contents {
  var problems = List<Text>()
  io.make_folders("{folder}/conditions") catch e { problems.push("{e}") }

  // Stale conditions go first, since on some disks r1.txt and R1.txt are the same file.
  remove_stale_conditions(folder, books, edit problems) catch e { problems.push("{e}") }
  for decision in books.decisions.filter(each => each.is_held()) {
    path: Path = "{folder}/conditions/{conditions.file_name(decision.request)}"
    written = conditions.text(decision, books.object(decision.booking.object))
    save_if_changed(path, written) catch e { problems.push("{e}") }
  }

  save_if_changed("{folder}/calendar.txt", calendar.text(books, today)) catch e {
    problems.push("{e}")
  }

  Contents { books, unwritten: problems.first() }
}

fn remove_stale_conditions(folder: Path, books: Ledger, edit problems: List<Text>) {
  held = books.decisions.filter(each => each.is_held())
  wanted = Set.of(held.map(each => conditions.file_name(each.request)))
  ids = books.requests.map(each => each.id) + books.decisions.map(each => each.request)
  reserved = Set.of(ids.map(id => conditions.file_name(id)))
  for name in io.list_names("{folder}/conditions") {
    if wanted.has(name) { continue }
    path: Path = "{folder}/conditions/{name}"
    {
      if reserved.has(name) or is_own_file(path, name) { io.remove(path) }
    } catch e {
      problems.push("{e}")
    }
  }
}

// Whether the file has the conditions of the request that it's named for, which the CSV files may
// no longer mention. Anything else is the curator's, including a copy under another name.
fn is_own_file(path: Path, name: Str) -> Bool {
  request = name.trim_suffix(".txt").percent_decode()?.utf8_lossy() else return false
  conditions.file_name(request) == name
    and io.stat(path)?.kind == :file
    and conditions.are_for(io.read(path).utf8_lossy(), request)
}

fn save_if_changed(path: Path, text: Str) {
  had = io.read(path) catch io.Error { reason: :missing, .. } { return io.save(path, text) }
  if had != text.bytes { io.save(path, text) }
}
