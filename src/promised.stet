// Reads back what a file of conditions promises, which may have been edited since it was written.
import ./collection { Object }
import ./conditions { Term }
import ./decision { Decision }
import ./hours { Hours }
import ./ledger { Ledger }

// A line that begins with a term's label. Its value has one spelling, and is none if it can't be
// read. `turn` is 0 outside a rotation's turns.
data Statement { turn: Int, term: Term, value: Text? }

// Whether the conditions give another object, display dates, travel, brightness, hours or turns
// than the decision holds.
pub fn differs(written: Str, decision: Decision, books: Ledger) -> Bool {
  objects = books.objects_of(decision)
  fresh = conditions.text(decision, objects)
  if written == fresh { return false }
  held = statements(fresh.lines(), objects, books)

  // While the table has just the terms that are held, a sentence beside it is only a note.
  rows = statements(written.lines().filter(line => line.contains("  ")), objects, books)
  if rows.filter(row => row.value is not none) == held { return false }

  given = statements(written.lines(), objects, books)
  given.any(each => each.value is not none and not held.has(each))
    or held.any(each => not given.has(each) and is_contradicted(each, given))
}

// Whether the lines that are given say something else in place of one that's missing from them.
fn is_contradicted(missing: Statement, given: [Statement]) -> Bool {
  terms = given.filter(each => each.turn == missing.turn).map(each => each.term)
  has_no_travel =
    terms.has(:on_display) and not terms.has(:travels_out) and not terms.has(:travels_back)
  terms.has(missing.term)
    or missing.term is :travels_out | :travels_back and has_no_travel
    or missing.term is :turn and given.any(each => each.turn > 0)
}

// `held` has the objects of the decision.
fn statements(lines: [Str], held: [Object], books: Ledger) -> List<Statement> {
  var found = List<Statement>(), turn = 0
  for line in lines {
    term = Term.all.first_where(each => line.starts_with(each.label)) else continue
    cell = line.trim_prefix(term.label).trim_prefix(":").trim()
    limit = cell.trim_prefix("At most")
    value = match term {
      :whole_run | :travels_out | :on_display | :travels_back => read_dates(cell)
      :changeover => read_changeover(cell, held, books)
      :object => read_object(cell, held, books)
      :turn => {
        (number, name) = cell.cut(' ')
        object = read_object((name else "").trim(), held, books)
        if object is not none and number.to_int() is some(next) { turn = next }
        object
      }
      :brightness => read_lux(limit)
      :hours => read_hours(limit)
    }

    found.push(Statement { turn, term, value })
  }

  found
}

// Returns the id that the cell begins with. Ids can have spaces, so more than one may do. Then it's
// the one whose title follows, or if the title has changed since, the longest.
fn read_object(cell: Str, held: [Object], books: Ledger) -> Text? {
  padded = "{cell} "
  var named = held.filter(each => padded.starts_with("{conditions.as_printed(each.id)} "))
  for at, byte in padded.bytes {
    if byte == ' ' and books.objects.get(padded[..at]) is some(object) { named.push(object) }
  }

  titled = named.first_where(each => conditions.as_printed(each.name()) == cell)
  (try (titled else named.max_by(each => each.id.size))).id
}

fn read_changeover(cell: Str, held: [Object], books: Ledger) -> Text? {
  objects =
    [" from ", " to "].map(word => read_object(cell.cut_text(word).1 else "", held, books) else "")
  "{try read_dates(cell)} {objects}"
}

const punctuation = ascii_set(",.;")

fn words_of(cell: Str) -> List<Text> {
  cell.words().map(word => word.trim_chars(punctuation).lower_ascii())
}

// Reads the date, or the span of dates, that the cell begins with.
fn read_dates(cell: Str) -> Text? {
  words = words_of(cell)
  first = try read_date(words)
  if words.get(3) == "to" { "{first} to {try read_date(words[4..])}" } else { first }
}

fn read_date(words: [Text]) -> Text? {
  [day, month, year, ..] = words else return none
  "{try day.to_int()} {month.first_bytes(3)} {try year.to_int()}"
}

fn read_lux(cell: Str) -> Text? {
  [number, "lux", ..] = words_of(cell) else return none
  "{try number.replace(",", "").to_int()}"
}

// The hours end at their last digit, unless that's in a remark in brackets.
fn read_hours(cell: Str) -> Text? {
  text = cell.cut('(').0.trim()
  end = try text.bytes.find_last_where(byte => byte.is_digit())
  "{try Hours.read(text[..end + 1])}"
}
