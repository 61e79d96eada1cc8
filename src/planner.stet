// Finds the best rotation for a run.
//
// Turns begin and end at whole weeks from the opening, so the search counts in weeks, and the last
// week takes in the odd days. If a turn fits then so does any part of it, so it's never wrong to
// let an object stay for as long as it can.
import ./budget { Budget }
import ./collection { Id }
import ./days { Day }
import ./ledger { Booking, Ledger, Request }
import ./rotation { max_turns, week }
import ./showing { Showing }

// A turn, from the start of one week to the start of another.
data Stint { object: Id, from: Size, until: Size }

// An object of the group. `reach[n]` is where its longest stint from week n would end.
data Member { object: Id, reach: List<Size> }

// Returns the turns of a rotation for that booking's run, in which its object has one.
pub fn propose(books: Ledger, request: Request, wanted: Booking, today: Day) -> List<Booking>? {
  run = wanted.showing
  group = books.group(request.asked.object)
    .map(object => Member { object, reach: reach_of(books.budget(object, request.id, today), run) })
  leads = lead_stints(try group.first_where(each => each.object == wanted.object), run)
  for others in 1..max_turns {
    for lead in leads {
      if cover(group, weeks_in(run), lead, [lead.object], 0, others) is some(stints) {
        return stints.map(each => Booking {
          object: each.object,
          venue: wanted.venue,
          showing: part(run, each.from, each.until),
        })
      }
    }
  }

  none
}

fn weeks_in(run: Showing) -> Size { run.day_count() / week }

fn part(run: Showing, from: Size, until: Size) -> Showing {
  require from < until <= weeks_in(run)

  last = if until == weeks_in(run) { run.last } else { run.first + week * until - 1 }
  Showing { ..run, first: run.first + week * from, last }
}

fn reach_of(budget: Budget, run: Showing) -> List<Size> {
  var reach = List<Size>(), until = 0
  for from in 0..weeks_in(run) {
    // A later start can go at least as far as an earlier one.
    until = max(until, from)
    while until < weeks_in(run) and budget.fits(part(run, from, until + 1)) { until += 1 }
    reach.push(until)
  }

  reach
}

// The wanted object's longest stint from each week, with the most days first and then the earliest.
fn lead_stints(member: Member, run: Showing) -> List<Stint> {
  var stints = List<Stint>()
  for from, reach in member.reach {
    // It has to leave a week for another object.
    until = if from == 0 { min(reach, weeks_in(run) - 1) } else { reach }
    if from < until { stints.push(Stint { object: member.object, from, until }) }
  }

  stints.sorted_by(each => (-part(run, each.from, each.until).day_count(), each.from))
}

// Fills the weeks from `from` on with the lead's stint and at most `others` more, of objects that
// aren't `taken`. Each goes to the first object that leaves a way to finish.
fn cover(
  group: [Member],
  weeks: Size,
  lead: Stint,
  taken: [Id],
  from: Size,
  others: Size,
) -> List<Stint>? {
  if from == weeks { return [] }
  if from == lead.from {
    return [lead] + try cover(group, weeks, lead, taken, lead.until, others)
  }

  if others == 0 { return none }

  end = if from < lead.from { lead.from } else { weeks }
  var failed = List<Stint>()
  for member in group {
    until = min(member.reach[from], end)
    if until == from or taken.has(member.object) { continue }

    // The later stints can't need all of that many objects, so if they could follow this one, they
    // could have followed one of those. This keeps a large group quick.
    if failed.count(each => each.until >= until) >= others { continue }

    stint = Stint { object: member.object, from, until }
    if cover(group, weeks, lead, taken + [member.object], until, others - 1) is some(rest) {
      return [stint] + rest
    }

    failed.push(stint)
  }

  none
}
