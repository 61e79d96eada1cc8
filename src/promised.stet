// Reads back what a file of conditions promises, which may have been edited since it was written.
import ./collection { Object }
import ./conditions { Term }
import ./decision { Decision }
import ./hours { Hours }
import ./ledger { Ledger }

// A line that begins with a term's label. Its value has one spelling, and is none if it can't be
// read. `turn` is 0 outside a rotation's turns.
data Statement { turn: Int, term: Term, value: Text? }

// Whether the conditions give another object, display dates, travel, brightness, hours or turns
// than the decision holds.
//
// While their table has just the terms that are held, a sentence beside it is only a note. Once
// those have been edited, a sentence may be standing in for a row, so every line counts.
pub fn differs(written: Str, decision: Decision, books: Ledger) -> Bool {
  objects = books.objects_of(decision)
  fresh = conditions.text(decision, objects)
  if written == fresh { return false }

  held = statements(fresh.lines(), objects, books)
  in_table = statements(written.lines().filter(line => is_table_row(line)), objects, books)
  is_table_intact = readable(in_table) == held
  not is_table_intact and contradicts(statements(written.lines(), objects, books), held)
}

// The table has at least two spaces between its columns, where a sentence has one between words.
fn is_table_row(line: Str) -> Bool { line.contains("  ") }

fn readable(given: [Statement]) -> List<Statement> { given.filter(each => each.value is not none) }

// Whether the given lines have a term that isn't held, or something else in place of one that is.
fn contradicts(given: [Statement], held: [Statement]) -> Bool {
  readable(given).any(each => not held.has(each))
    or held.any(each => not given.has(each) and is_replaced(each, given))
}

// A term whose line was just deleted isn't replaced, unless the lines that are left would then read
// as the conditions of another showing.
fn is_replaced(missing: Statement, given: [Statement]) -> Bool {
  terms_left = given.filter(each => each.turn == missing.turn).map(each => each.term)

  // Its line is still there, but says something else or can't be read.
  if terms_left.has(missing.term) { return true }

  match missing.term {
    // A showing with neither of its travel lines has no travel.
    :travels_out | :travels_back => terms_left.has(:on_display)
      and not terms_left.has(:travels_out)
      and not terms_left.has(:travels_back)
    // A rotation with just some of its "Turn" lines has other turns.
    :turn => given.any(each => each.turn > 0)
    else => false
  }
}

// `held` has the objects of the decision.
fn statements(lines: [Str], held: [Object], books: Ledger) -> List<Statement> {
  var found = List<Statement>(), turn = 0
  for line in lines {
    term = Term.all.first_where(each => line.starts_with(each.label)) else continue
    cell = line.trim_prefix(term.label).trim_prefix(":").trim()
    limit = cell.trim_prefix("At most")
    value = match term {
      :whole_run | :travels_out | :on_display | :travels_back => read_dates(cell)
      :changeover => read_changeover(cell, held, books)
      :object => read_object(cell, held, books)
      :turn => {
        (number, name) = cell.cut(' ')
        object = read_object((name else "").trim(), held, books)
        if object is not none and number.to_int() is some(next) { turn = next }
        object
      }
      :brightness => read_lux(limit)
      :hours => read_hours(limit)
    }

    found.push(Statement { turn, term, value })
  }

  found
}

// Returns the id that the cell begins with. Ids can have spaces, so more than one may do. Then it's
// the one whose title follows, or if the title has changed since, the longest.
fn read_object(cell: Str, held: [Object], books: Ledger) -> Text? {
  padded = "{cell} "
  var named = held.filter(each => padded.starts_with("{conditions.as_printed(each.id)} "))
  for at, byte in padded.bytes {
    if byte == ' ' and books.objects.get(padded[..at]) is some(object) { named.push(object) }
  }

  titled = named.first_where(each => conditions.as_printed(each.name()) == cell)
  (try (titled else named.max_by(each => each.id.size))).id
}

fn read_changeover(cell: Str, held: [Object], books: Ledger) -> Text? {
  objects =
    [" from ", " to "].map(word => read_object(cell.cut_text(word).1 else "", held, books) else "")
  "{try read_dates(cell)} {objects}"
}

const punctuation = ascii_set(",.;")

fn words_of(cell: Str) -> List<Text> {
  cell.words().map(word => word.trim_chars(punctuation).lower_ascii())
}

// Reads the date, or the span of dates, that the cell begins with.
fn read_dates(cell: Str) -> Text? {
  words = words_of(cell)
  first = try read_date(words)
  if words.get(3) == "to" { "{first} to {try read_date(words[4..])}" } else { first }
}

fn read_date(words: [Text]) -> Text? {
  [day, month, year, ..] = words else return none
  "{try day.to_int()} {month.first_bytes(3)} {try year.to_int()}"
}

fn read_lux(cell: Str) -> Text? {
  [number, "lux", ..] = words_of(cell) else return none
  "{try number.replace(",", "").to_int()}"
}

// The hours end at their last digit, unless that's in a remark in brackets.
fn read_hours(cell: Str) -> Text? {
  text = cell.cut('(').0.trim()
  end = try text.bytes.find_last_where(byte => byte.is_digit())
  "{try Hours.read(text[..end + 1])}"
}
