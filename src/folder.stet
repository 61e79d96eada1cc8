// The folder that holds a collection's files. No other module changes them.
//
// decisions.csv is the record, and is replaced in one step. The conditions and the calendar are
// made from it, so whatever a crash leaves undone is finished when the folder is next opened.
part folder_documents

import io
import ./audit { Report }
import ./calendar
import ./change { Change }
import ./conditions
import ./csv_rows { decisions_file, objects_file, requests_file, showings_file }
import ./days { Day }
import ./decision { Decision }
import ./decisions_csv
import ./ledger { Ledger }
import ./sheets

// How long to wait while another copy of the program is using the folder.
const patience = 10s

// What the folder holds. `unwritten` says why the conditions or the calendar are out of date.
pub data Contents { books: Ledger, unwritten: Text? }

pub fn open(folder: Path, today: Day) -> Contents {
  claim before write_documents(_, _, _, _) { io.sync_parent returned _ }
  claim before write_documents(_, now, _, _) {
    last audit.check(_, checked, _) returned _ and identical(checked, now)
  }

  _lock = io.lock("{folder}/", patience)

  // A save that was cut short may have left decisions that a power cut would still take back.
  io.sync_parent("{folder}/{decisions_file}")
  books = load(folder)
  report = audit.check(folder, books, :showing)
  unwritten = write_documents(folder, books, report, today)
  Contents { books, unwritten }
}

// The change is judged against the files as they are now, since a colleague may have made a
// decision or added a commitment since they were last read.
pub fn save(folder: Path, change: Change, today: Day) -> Contents {
  claim before load(_) { io.lock returned _ }
  claim before commit(_, now, _) {
    last load returned was and change.leads_to(was.decisions, now.decisions)
  }

  // Nothing is decided until all of the conditions have been checked against those decisions.
  claim before commit(_, _, _) {
    last load returned was
      and last audit.check(_, checked, _) returned report
      and identical(checked, was)
      and report.warning is none
  }

  claim if succeeds {
    last commit(_, now, _) returned _ and identical(now, result.books)
  }

  claim before write_documents(_, now, _, _) {
    last commit(_, saved, _) returned _ and identical(saved, now)
  }

  _lock = io.lock("{folder}/", patience)
  var books = load(folder)
  report = audit.check(folder, books, :saving)
  change.apply_to(edit books, today)
  outdated = report.in_the_way_of(change, folder)
  commit(folder, books, outdated)
  unwritten = write_documents(folder, books, report, today)
  Contents { books, unwritten }
}

// Puts a change into effect: the conditions with these ids go, and then decisions.csv is replaced.
// In that order, a crash can't leave conditions that have outlived their decision.
fn commit(folder: Path, books: Ledger, outdated: [Text]) {
  claim if succeeds {
    any io.save(_, contents, is_durable) returned _ {
      is_durable and contents == decisions_csv.encode(books.decisions).bytes
    }
  }

  // A file that couldn't be loaded again is never saved.
  saved = decisions_csv.encode(books.decisions)
  _ = decisions_csv.decode(saved, books.objects)

  for request in outdated { remove_conditions(folder, request) }
  io.save("{folder}/{decisions_file}", saved)
}

fn load(folder: Path) -> Ledger {
  objects = sheets.read_objects(read_sheet(folder, objects_file))
  recorded = sheets.read_showings(read_sheet(folder, showings_file), objects)
  saved = read_sheet(folder, decisions_file) catch io.Error { reason: :missing, .. } {
    decisions_csv.encode([])
  }

  decisions = decisions_csv.decode(saved, objects)
  requests = sheets.read_requests(read_sheet(folder, requests_file), objects, decisions)
  Ledger.new(objects, recorded, requests, decisions)
}

fn read_sheet(folder: Path, file: Str) -> Text { csv_rows.decode(file, io.read("{folder}/{file}")) }
