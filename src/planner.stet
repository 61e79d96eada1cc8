// Finds the best rotation for a run.
//
// Turns begin and end at whole weeks from the opening, so the search counts in weeks, and the last
// week takes in the odd days. If a turn fits then so does any part of it, so it's never wrong to
// let an object stay for as long as it can.
part planner_proofs

import ./booking { Booking, Request }
import ./budget { Budget }
import ./collection { Care, Id }
import ./days { Day }
import ./ledger { Ledger }
import ./rotation { max_turns, week }
import ./rules
import ./showing { Showing }

// Whether the turns are a rotation for that booking's run, in which its object has one, and all
// fit.
pub spec fn would_do(
  books: Ledger,
  request: Request,
  wanted: Booking,
  today: Day,
  turns: [Booking],
) -> Bool {
  2 <= turns.size <= max_turns
    and rotation.is_rotation(turns)
    and rotation.run_of(turns) == wanted.showing
    and turns.any(turn => turn.object == wanted.object)
    and turns.all(turn => books.can_take(request, turn, today))
}

pub fn propose(books: Ledger, request: Request, wanted: Booking, today: Day) -> List<Booking>? {
  require books.decision(request.id) is none
  claim if result is some(turns) { would_do(books, request, wanted, today, turns) }
  claim every rival: List<Booking> {
    if would_do(books, request, wanted, today, rival) {
      result is some(turns) and turns.size <= rival.size
    }
  }

  run = wanted.showing
  ids = books.group(request.asked.object)
  group = Group(books, request, ids, run, today)
  member = try ids.find(wanted.object)
  found = group.best(member, run)
  prove every rival: List<Booking> {
    if would_do(books, request, wanted, today, rival) {
      found is some(stints) and stints.size <= rival.size
    }
  } by {
    rotation_is_a_plan(books, request, wanted, today, ids, group, member, rival)
  }

  stints = try found
  turns = stints.map(each => Booking {
    object: ids[each.member],
    venue: wanted.venue,
    showing: part(run, each.from, each.until),
  })

  proof plan_is_a_rotation(books, request, wanted, today, ids, group, member, stints, turns)
  turns
}

// The turn of one member of the group, from the start of one week to the start of another.
data Stint { member: Int, from: Int, until: Int }

// `reaches[member][from]` is where that member's longest stint from that week would end.
type Group { weeks: Size, reaches: List<List<Int>> }
  claim every reach in @reaches { is_reach(reach, @weeks) }

fn Group.new(books: Ledger, request: Request, ids: [Id], run: Showing, today: Day) -> Group {
  proved require books.decision(request.id) is none and every id in ids { books.objects.has(id) }
  claim result.is_of(books, ids, run, today)

  var reaches = List<List<Int>>()
  for at, id in ids {
    invariant reaches.size == at

    reaches.push(reach_of(books.budget(id, request.id, today), run))
  }

  Group { weeks: weeks_in(run), reaches }
}

fn weeks_in(run: Showing) -> Size { run.day_count() / week }

fn part(run: Showing, from: Int, until: Int) -> Showing {
  require 0 <= from < until <= weeks_in(run)

  last = if until == weeks_in(run) { run.last } else { run.first + week * until - 1 }
  Showing { ..run, first: run.first + week * from, last }
}

fn reach_of(budget: Budget, run: Showing) -> List<Int> {
  claim is_reach(result, weeks_in(run))
  claim every from, end in result {
    is_longest(budget.care, budget.history.showings, budget.today, run, from, end)
  }

  var reach = List<Int>(), until = 0
  for from in 0..weeks_in(run) {
    invariant every at, end in reach { at <= end <= until }
    invariant reach.is_sorted()

    // A later start can go at least as far as an earlier one.
    until = max(until, from)
    while until < weeks_in(run) and budget.fits(part(run, from, until + 1)) { until += 1 }

    proof longest_is_found(budget, run, from, until)
    reach.push(until)
  }

  reach
}

// Returns the plan with the fewest stints in which this member has one.
fn Group.best(self, member: Size, run: Showing) -> List<Stint>? {
  proved require member < @reaches.size and @weeks == weeks_in(run)
  claim if result is some(stints) {
    @is_plan(stints) and stints.any(each => each.member == member)
  }

  claim every rival: List<Stint> {
    if @is_plan(rival) and rival.any(each => each.member == member) {
      result is some(stints) and stints.size <= rival.size
    }
  }

  leads = @leads(member, run)
  for others in 1..max_turns {
    invariant every lead in leads {
      every rival: List<Stint> { not @shows_way(rival, lead, [member], 0, others - 1) }
    }

    for at, lead in leads {
      invariant every done in 0..at {
        every rival: List<Stint> { not @shows_way(rival, leads[done], [member], 0, others) }
      }

      if @cover(lead, [member], 0, others) is some(stints) {
        proof no_plan_is_shorter(self, member, leads, others - 1)
        return stints
      }
    }
  }

  none
}

// The member's longest stint from each week, with the most days first and then the earliest.
fn Group.leads(self, member: Size, run: Showing) -> List<Stint> {
  proved require member < @reaches.size and @weeks == weeks_in(run)
  claim @are_leads(result, member)

  stints =
    List.filled_by(@weeks, from => @lead(member, from)).filter(each => each.from < each.until)
  stints.sorted_by(each => (-part(run, each.from, each.until).day_count(), each.from))
}

fn Group.lead(self, member: Size, from: Size) -> Stint {
  reach = @reaches[member][from]

  // It has to leave a week for another object.
  Stint { member, from, until: if from == 0 { min(reach, @weeks - 1) } else { reach } }
}

// Fills the weeks from `from` on with the lead's stint and at most `others` more, of members that
// aren't `taken`. Each goes to the first member that leaves a way to finish.
fn Group.cover(self, lead: Stint, taken: [Int], from: Int, others: Size) -> List<Stint>? {
  proved require @allows(lead)
    and taken.has(lead.member)
    and 0 <= from <= @weeks
    and (from <= lead.from or lead.until <= from)
  claim if result is some(stints) { @finishes(stints, lead, taken, from, others) }
  claim every rival: List<Stint> {
    if @shows_way(rival, lead, taken, from, others) { result is not none }
  }

  decreases @weeks - from

  if from == @weeks { return [] }
  if from == lead.from {
    rest = try @cover(lead, taken, lead.until, others)
    return [lead] + rest
  }

  end = if from < lead.from { lead.from } else { @weeks }
  prove every rival: List<Stint> {
    if @shows_way(rival, lead, taken, from, others) {
      @goes_on_with(rival, lead, taken, from, end, others, member_at(rival, from))
    }
  } by {
    rival_has_a_next_stint(self, rival, lead, taken, from, end, others)
  }

  if others == 0 { return none }

  var failed = List<Stint>()
  for member, reach in @reaches {
    // Each rival's next member is still to be tried.
    invariant every rival: List<Stint> {
      if @shows_way(rival, lead, taken, from, others) { member_at(rival, from) >= member }
    }

    // No rival could go on from any of the stints that have failed.
    invariant every each in failed {
      each.member < member and every rival: List<Stint> {
        not @shows_way(rival, lead, taken + [each.member], each.until, others - 1)
      }
    }

    until = min(reach[from], end)
    if until == from or taken.has(member) { continue }

    // The later stints can't need all of that many members, so if they could follow this one, they
    // could have followed one of those. This keeps a large group quick.
    if failed.count(each => each.until >= until) >= others {
      prove every rival: List<Stint> {
        not @shows_way(rival, lead, taken + [member], until, others - 1)
      } by {
        a_failed_member_is_free(self, rival, lead, taken, member, until, others - 1, failed)
      }

      continue
    }

    stint = Stint { member, from, until }
    if @cover(lead, taken + [member], until, others - 1) is some(rest) {
      proof stint_goes_first(self, stint, rest, lead, taken, others)
      return [stint] + rest
    }

    failed.push(stint)
  }

  none
}
