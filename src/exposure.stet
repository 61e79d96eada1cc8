// An object's exposure history, which gives the light in any period without a loop.
import ./days { AnyDay, Day }
import ./showing { Showing }

// The lux-hours from all of these showings, whether they are over or still to come.
pub spec fn total_received(showings: [Showing], first: Int, last: Int) -> Int {
  showings.sum(each => each.received(first, last))
}

// `totals[n]` is the light in the first n days from `start`, and they go on until all has ended.
pub type Exposure { pub readonly showings: List<Showing>, start: Day, totals: List<Int> }
  claim @totals.size >= 1
  claim every each in @showings {
    @start <= each.first and each.last < @start + @totals.size - 1
  }
  claim every n, total in @totals { total == total_received(@showings, @start, @start + n - 1) }

pub fn Exposure.new(take showings: List<Showing>) -> Exposure {
  claim result.showings == old showings

  start = showings.min_by(each => each.first)?.first else 0
  end = showings.max_by(each => each.last)?.last else 0
  var totals: List<Int> = [0]
  daily = daily_light(showings, start, end)
  for n, light in daily {
    proof one_more_day(showings, start, start + n)
    totals.push(totals[n] + light)
  }

  Exposure { showings, start, totals }
}

fn daily_light(showings: [Showing], start: Day, end: Day) -> List<Int> {
  proved require start <= end
    and every each in showings { start <= each.first and each.last <= end }
  claim result.size == end - start + 1
  claim every n, light in result { light == showings.sum(each => each.light_on(start + n)) }

  var daily = List.filled(end - start + 1, 0)
  for each in showings { add_light(edit daily, start, each) }

  daily
}

fn add_light(edit daily: List<Int>, start: Day, added: Showing) {
  proved require start <= added.first and added.last - start < daily.size
  claim daily.size == (old daily).size
  claim every n, light in daily { light == (old daily)[n] + added.light_on(start + n) }

  for day in added.first..added.last + 1 { daily[day - start] += added.lux * added.hours.on(day) }
}

pub fn Exposure.between(self, first: AnyDay, last: AnyDay) -> Int {
  claim result == total_received(@showings, first, last)

  if last < first { return 0 }
  from = (first - @start).clamp(0, @totals.size - 1)
  until = (last + 1 - @start).clamp(0, @totals.size - 1)
  proof difference_of_totals(@showings, @start, @totals.size - 1, first, last, from, until)
  @totals[until] - @totals[from]
}

proof fn one_more_day(showings: [Showing], first: Int, last: Int) {
  require first <= last
  claim total_received(showings, first, last)
    == total_received(showings, first, last - 1) + showings.sum(each => each.light_on(last))
}

// Days before and after all the showings add nothing, so a period can be cut to the `count` days.
proof fn difference_of_totals(
  showings: [Showing],
  start: Int,
  count: Int,
  first: Int,
  last: Int,
  from: Int,
  until: Int,
) {
  require count >= 0 and first <= last + 1
  require every each in showings { start <= each.first and each.last < start + count }
  require from == min(max(first - start, 0), count)
    and until == min(max(last + 1 - start, 0), count)
  claim total_received(showings, first, last)
    == total_received(showings, start, start + until - 1)
      - total_received(showings, start, start + from - 1)
  decreases last - first + 1

  if first <= last {
    difference_of_totals(
      showings,
      start,
      count,
      first,
      last - 1,
      from,
      min(max(last - start, 0), count),
    )
  }
}
