// The folder that holds a collection's files. No other module changes them.
//
// decisions.csv is the record, and is replaced in one step. The conditions and the calendar are
// made from it, so whatever a crash leaves undone is finished when the folder is next opened.
import io
import ./audit { Report }
import ./calendar
import ./change { Change }
import ./conditions
import ./days { Day }
import ./ledger { Ledger }
import ./sheets

// How long to wait while another copy of the program is using the folder.
const patience = 10s

// What the folder holds. `unwritten` says why the conditions or the calendar are out of date.
pub data Contents { books: Ledger, unwritten: Text? }

pub fn open(folder: Path, today: Day) -> Contents {
  claim before with_documents(_, _, _, _) { io.sync_parent returned _ }
  claim before with_documents(_, now, _, _) {
    last audit.check(_, checked, _) returned _ and identical(checked, now)
  }

  _lock = io.lock("{folder}/", patience)

  // A save that was cut short may have left decisions that a power cut would still take back.
  io.sync_parent("{folder}/{sheets.decisions_file}")
  books = load(folder)
  report = audit.check(folder, books, :showing)
  with_documents(folder, books, report, today)
}

// The change is judged against the files as they are now, since a colleague may have made a
// decision or added a commitment since they were last read.
pub fn save(folder: Path, change: Change, today: Day) -> Contents {
  claim before load(_) { io.lock returned _ }
  claim before write_record(_, now, _) {
    last load returned was and change.leads_to(was.decisions, now.decisions)
  }

  // Nothing is decided until all of the conditions have been checked against those decisions.
  claim before write_record(_, _, _) {
    last load returned was
      and last audit.check(_, checked, _) returned report
      and identical(checked, was)
      and report.unreadable is none
  }

  claim if succeeds {
    last write_record(_, now, _) returned _ and identical(now, result.books)
  }

  claim before with_documents(_, now, _, _) {
    last write_record(_, saved, _) returned _ and identical(saved, now)
  }

  _lock = io.lock("{folder}/", patience)
  var books = load(folder)
  report = audit.check(folder, books, :saving)
  change.apply_to(edit books, today)
  write_record(folder, books, report.in_the_way_of(change, folder))
  with_documents(folder, books, report, today)
}

// Removes the conditions that have these ids, and replaces decisions.csv.
fn write_record(folder: Path, books: Ledger, ids: [Text]) {
  claim if succeeds {
    any io.save(_, contents, is_durable) returned _ {
      is_durable and contents == sheets.write_decisions(books.decisions).bytes
    }
  }

  // A file that couldn't be loaded again is never saved.
  saved = sheets.write_decisions(books.decisions)
  _ = sheets.read_decisions(saved, books.objects)

  // Old conditions go first, so that they can't outlive their decision.
  for id in ids { io.remove(conditions.path(folder, id)) }
  io.save("{folder}/{sheets.decisions_file}", saved)
}

fn load(folder: Path) -> Ledger {
  objects = sheets.read_objects(read_sheet(folder, sheets.objects_file))
  recorded = sheets.read_showings(read_sheet(folder, sheets.showings_file), objects)
  saved = read_sheet(folder, sheets.decisions_file) catch io.Error { reason: :missing, .. } {
    sheets.write_decisions([])
  }

  decisions = sheets.read_decisions(saved, objects)
  requests = sheets.read_requests(read_sheet(folder, sheets.requests_file), objects, decisions)
  Ledger.new(objects, recorded, requests, decisions)
}

fn read_sheet(folder: Path, file: Str) -> Text { sheets.decode(file, io.read("{folder}/{file}")) }

// A file that can't be written or removed doesn't keep the others out of date.
fn with_documents(folder: Path, take books: Ledger, report: Report, today: Day) -> Contents {
  var problems = List<Text>()
  io.make_folders("{folder}/conditions") catch e { problems.push("{e}") }
  if report.unreadable is some(cause) { problems.push("{cause}") }

  // Misnamed conditions go first, since on some disks r1.txt and R1.txt are the same file.
  for request in report.misnamed {
    io.remove(conditions.path(folder, request)) catch e { problems.push("{e}") }
  }

  for decision in books.decisions.filter(
    each => each.is_held() and report.may_rewrite(each.request)
  ) {
    written = conditions.text(decision, books.objects_of(decision))
    save_if_changed(conditions.path(folder, decision.request), written) catch e {
      problems.push("{e}")
    }
  }

  save_if_changed("{folder}/calendar.txt", calendar.text(books, today)) catch e {
    problems.push("{e}")
  }

  Contents { books, unwritten: problems.first() }
}

fn save_if_changed(path: Path, text: Str) {
  had = io.read(path) catch io.Error { reason: :missing, .. } { return io.save(path, text) }
  if had != text.bytes { io.save(path, text) }
}
