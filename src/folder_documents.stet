// Brings the conditions and the calendar up to date with the decisions.
part of folder

// Returns the first problem. A file that can't be written or removed doesn't keep the others out of
// date.
fn write_documents(folder: Path, books: Ledger, report: Report, today: Day) -> Text? {
  var problems = List<Text>()
  io.make_folders("{folder}/conditions") catch e { problems.push("{e}") }
  if report.warning is some(warning) { problems.push(warning) }

  // Misnamed conditions go first, since on some disks r1.txt and R1.txt are the same file.
  for request in report.misnamed {
    remove_conditions(folder, request) catch e { problems.push("{e}") }
  }

  for decision in report.to_rewrite(books) {
    write_conditions(folder, decision, books) catch e { problems.push("{e}") }
  }

  write_calendar(folder, books, today) catch e { problems.push("{e}") }
  problems.first()
}

fn write_conditions(folder: Path, decision: Decision, books: Ledger) {
  text = conditions.text(decision, books.objects_of(decision))
  save_if_changed(conditions.path(folder, decision.request), text)
}

fn remove_conditions(folder: Path, request: Str) { io.remove(conditions.path(folder, request)) }

fn write_calendar(folder: Path, books: Ledger, today: Day) {
  save_if_changed("{folder}/calendar.txt", calendar.text(books, today))
}

fn save_if_changed(path: Path, text: Str) {
  had = io.read(path) catch io.Error { reason: :missing, .. } { return io.save(path, text) }
  if had != text.bytes { io.save(path, text) }
}
