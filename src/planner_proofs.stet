// Why the search finds a rotation with the fewest turns whenever there is one.
//
// A rotation is a plan of stints, and the other way round. While some rival plan shows a way to
// finish, the search keeps level with it or ahead, using no more stints.
part of planner

// How far one member can go from each week. A later start never ends sooner.
spec fn is_reach(reach: [Int], weeks: Int) -> Bool {
  reach.size == weeks and reach.is_sorted() and every from, end in reach { from <= end <= weeks }
}

// Whether the stints from that week that fit are just those that go no further than `end`.
spec fn is_longest(
  care: Care,
  others: [Showing],
  today: Day,
  run: Showing,
  from: Int,
  end: Int,
) -> Bool {
  every until: Int {
    if 0 <= from < until <= weeks_in(run) {
      rules.fits(care, others, today, part(run, from, until)) == (until <= end)
    }
  }
}

spec fn is_exact_for(reach: [Int], books: Ledger, id: Text, run: Showing, today: Day) -> Bool {
  books.objects.get(id) is some(object) and every from, end in reach {
    is_longest(object.care, books.showings(id), today, run, from, end)
  }
}

spec fn Group.is_of(self, books: Ledger, ids: [Id], run: Showing, today: Day) -> Bool {
  @weeks == weeks_in(run)
    and @reaches.size == ids.size
    and every at, id in ids { is_exact_for(@reaches[at], books, id, run, today) }
}

proof fn part_fits_too(budget: Budget, lesser: Showing, greater: Showing) {
  require greater.first <= lesser.first and lesser.last <= greater.last
  require lesser.lux == greater.lux
    and lesser.hours == greater.hours
    and lesser.travel_days == greater.travel_days
  claim if budget.allows(greater) { budget.allows(lesser) }
}

proof fn longest_is_found(budget: Budget, run: Showing, from: Int, end: Int) {
  require 0 <= from <= end <= weeks_in(run)
  require end == from or budget.allows(part(run, from, end))
  require end == weeks_in(run) or not budget.allows(part(run, from, end + 1))
  claim is_longest(budget.care, budget.history.showings, budget.today, run, from, end)
  claim end <= from + 1 or budget.allows(part(run, from + 1, end))

  prove every until: Int {
    if from < until <= end { budget.allows(part(run, from, until)) }
  } by {
    part_fits_too(budget, part(run, from, until), part(run, from, end))
  }

  prove every until: Int {
    if end < until <= weeks_in(run) { not budget.allows(part(run, from, until)) }
  }
}

spec fn Group.allows(self, stint: Stint) -> Bool {
  0 <= stint.member < @reaches.size
    and 0 <= stint.from < stint.until <= @weeks
    and stint.until <= (@reaches[stint.member].get(stint.from) else 0)
}

// Whether the stints fit, are of different members, and fill the weeks from `from` on.
spec fn Group.is_filled(self, stints: [Stint], from: Int) -> Bool {
  (stints.first()?.from else @weeks) == from
    and (stints.last()?.until else @weeks) == @weeks
    and stints.all(each => @allows(each))
    and stints.all_distinct(each => each.member)
    and every at in 1..stints.size { stints[at - 1].until == stints[at].from }
}

spec fn Group.is_plan(self, stints: [Stint]) -> Bool {
  2 <= stints.size <= max_turns and @is_filled(stints, 0)
}

spec fn Group.finishes(
  self,
  stints: [Stint],
  lead: Stint,
  taken: [Int],
  from: Int,
  others: Int,
) -> Bool {
  has_lead = from <= lead.from
  @is_filled(stints, from)
    and stints.size <= others + (if has_lead { 1 } else { 0 })
    and (not has_lead or stints.has(lead))
    and every each in stints { has_lead and each == lead or not taken.has(each.member) }
}

proof fn stint_goes_first(
  group: Group,
  stint: Stint,
  rest: [Stint],
  lead: Stint,
  taken: [Int],
  others: Int,
) {
  require group.allows(stint) and taken.has(lead.member) and not taken.has(stint.member)
  require stint.until <= lead.from or lead.from < stint.from
  require group.finishes(rest, lead, taken + [stint.member], stint.until, others - 1)
  claim group.finishes([stint] + rest, lead, taken, stint.from, others)
}

// Whether the rival is a plan that the lead's stint could be part of, with no more than `others`
// stints beside it that go past `from`, and none of those of a member that's taken.
spec fn Group.shows_way(
  self,
  rival: [Stint],
  lead: Stint,
  taken: [Int],
  from: Int,
  others: Int,
) -> Bool {
  opaque

  @is_plan(rival)
    and rival.any(
      each => each.member == lead.member and each.from == lead.from and each.until <= lead.until
    )
    and rival.count(each => is_to_come(each, lead, from)) <= others
    and every each in rival {
      not (is_to_come(each, lead, from) and taken.has(each.member))
    }
}

spec fn is_to_come(stint: Stint, lead: Stint, from: Int) -> Bool {
  stint.member != lead.member and stint.until > from
}

spec fn member_at(stints: [Stint], from: Int) -> Int {
  stints.first_where(each => each.until > from)?.member else 0
}

// Whether the rival still shows a way after this member's longest stint from `from` up to `end`.
spec fn Group.goes_on_with(
  self,
  rival: [Stint],
  lead: Stint,
  taken: [Int],
  from: Int,
  end: Int,
  others: Int,
  member: Int,
) -> Bool {
  until = min(@reaches.get(member)?.get(from) else from, end)
  others >= 1
    and 0 <= member < @reaches.size
    and until > from
    and not taken.has(member)
    and @shows_way(rival, lead, taken + [member], until, others - 1)
}

proof fn rival_has_a_next_stint(
  group: Group,
  rival: [Stint],
  lead: Stint,
  taken: [Int],
  from: Int,
  end: Int,
  others: Int,
) {
  require group.shows_way(rival, lead, taken, from, others) and 0 <= from < group.weeks
  require from < lead.from and end == lead.from or lead.until <= from and end == group.weeks
  claim group.goes_on_with(rival, lead, taken, from, end, others, member_at(rival, from))

  prove rival[rival.size - 1].until > from

  at = rival.find_where(each => each.until > from) else return
  next = rival[at]
  prove next.from <= from and member_at(rival, from) == next.member
  prove every a in 0..rival.size {
    every b in a + 1..rival.size { rival[a].until <= rival[b].from }
  }

  prove next.member != lead.member and next.until <= end
  until = min(group.reaches[next.member][from], end)
  prove next.until <= until
  prove rival.count(each => is_to_come(each, lead, until))
    < rival.count(each => is_to_come(each, lead, from))
  prove every each in rival {
    not (is_to_come(each, lead, until) and each.member == next.member)
  }
}

proof fn a_failed_member_is_free(
  group: Group,
  rival: [Stint],
  lead: Stint,
  taken: [Int],
  member: Int,
  until: Int,
  others: Int,
  failed: [Stint],
) {
  require failed.all_distinct(each => each.member)
    and failed.count(each => each.until >= until) > others
  require every each in failed {
    not group.shows_way(rival, lead, taken + [each.member], each.until, others)
  }

  claim not group.shows_way(rival, lead, taken + [member], until, others)

  if not group.shows_way(rival, lead, taken + [member], until, others) { return }
  needed = rival.filter(each => is_to_come(each, lead, until)).map(each => each.member)
  as_far = failed.filter(each => each.until >= until)
  if as_far.first_where(each => not needed.has(each.member)) is some(free) {
    prove rival.count(each => is_to_come(each, lead, free.until))
      <= rival.count(each => is_to_come(each, lead, until))
    prove every each in rival {
      not (is_to_come(each, lead, until) and each.member == free.member)
    }
  } else {
    pigeonhole(as_far, each => each.member, needed)
  }
}

// Whether they're stints of this member that leave a week for another, and any such stint is the
// start of one of them.
spec fn Group.are_leads(self, leads: [Stint], member: Int) -> Bool {
  leads.all(lead => @could_lead(lead, member)) and every stint: Stint {
    if @could_lead(stint, member) {
      leads.any(lead => lead.from == stint.from and lead.until >= stint.until)
    }
  }
}

spec fn Group.could_lead(self, stint: Stint, member: Int) -> Bool {
  @allows(stint) and stint.member == member and stint.until - stint.from < @weeks
}

proof fn no_plan_is_shorter(group: Group, member: Int, leads: [Stint], others: Int) {
  require group.are_leads(leads, member)
  require every lead in leads {
    every rival: List<Stint> { not group.shows_way(rival, lead, [member], 0, others) }
  }

  claim every rival: List<Stint> {
    if group.is_plan(rival) and rival.any(each => each.member == member) { rival.size > others + 1 }
  }
}

spec fn is_setting(
  books: Ledger,
  request: Request,
  wanted: Booking,
  today: Day,
  ids: [Id],
  group: Group,
  member: Int,
) -> Bool {
  books.is_group(ids, request.asked.object)
    and group.is_of(books, ids, wanted.showing, today)
    and ids.get(member) == wanted.object
}

proof fn plan_is_a_rotation(
  books: Ledger,
  request: Request,
  wanted: Booking,
  today: Day,
  ids: [Id],
  group: Group,
  member: Int,
  stints: [Stint],
  turns: [Booking],
) {
  require is_setting(books, request, wanted, today, ids, group, member)
  require group.is_plan(stints)
    and stints.any(each => each.member == member)
    and turns.size == stints.size
  require every at, stint in stints {
    turns[at].object == ids[stint.member]
      and turns[at].venue == wanted.venue
      and turns[at].showing == part(wanted.showing, stint.from, stint.until)
  }

  claim would_do(books, request, wanted, today, turns)

  prove every at, turn in turns { books.can_take(request, turn, today) } by {
    stint_is_a_turn(books, request, wanted, today, ids, group, member, stints[at], turn)
  }

  prove rotation.is_rotation(turns)
}

proof fn stint_is_a_turn(
  books: Ledger,
  request: Request,
  wanted: Booking,
  today: Day,
  ids: [Id],
  group: Group,
  member: Int,
  stint: Stint,
  turn: Booking,
) {
  require is_setting(books, request, wanted, today, ids, group, member)
  require 0 <= stint.member < ids.size and 0 <= stint.from < stint.until <= group.weeks
  require turn.object == ids[stint.member]
    and turn.showing == part(wanted.showing, stint.from, stint.until)
  claim group.allows(stint) == books.can_take(request, turn, today)
}

spec fn stint_of(turn: Booking, ids: [Id], run: Showing) -> Stint {
  Stint {
    member: ids.find(turn.object) else 0,
    from: (turn.showing.first - run.first) / week,
    until: (turn.showing.last + 1 - run.first) / week,
  }
}

proof fn rotation_is_a_plan(
  books: Ledger,
  request: Request,
  wanted: Booking,
  today: Day,
  ids: [Id],
  group: Group,
  member: Int,
  turns: [Booking],
) {
  require is_setting(books, request, wanted, today, ids, group, member)
    and would_do(books, request, wanted, today, turns)
  claim any stints: List<Stint> {
    group.is_plan(stints)
      and stints.any(each => each.member == member)
      and stints.size == turns.size
  }

  run = wanted.showing
  stints = turns.map(turn => stint_of(turn, ids, run))
  turns_are_parts(turns, ids, run)
  prove every at, turn in turns { ids.get(stints[at].member) == turn.object }
  prove every at, stint in stints { group.allows(stint) } by {
    stint_is_a_turn(books, request, wanted, today, ids, group, member, stint, turns[at])
  }

  prove stints.all_distinct(each => each.member)
  prove group.is_plan(stints) and stints.any(each => each.member == member)
}

proof fn turns_are_parts(turns: [Booking], ids: [Id], run: Showing) {
  require 2 <= turns.size <= max_turns
    and rotation.is_rotation(turns)
    and rotation.run_of(turns) == run
  claim every turn in turns {
    stint = stint_of(turn, ids, run)
    0 <= stint.from < stint.until <= weeks_in(run)
      and turn.showing == part(run, stint.from, stint.until)
  }
}
