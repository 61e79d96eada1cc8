// Compares the rules and the offers with a slow model that's written from the brief. The model
// walks through real dates a day at a time, and uses none of the program's arithmetic.
import time { Date }
import ./budget { Budget }
import ./collection { Care }
import ./exposure { Exposure }
import ./hours { Hours }
import ./offers
import ./showing { Showing }

type Offset = Int where 0 <= it <= 700
type Length = Int where 1 <= it <= 60
type Small = Int where 0 <= it <= 9
type Percent = Int where 0 <= it <= 120

data Visit { offset: Offset, length: Length, extra_lux: Small, hours: Hours, travel: Small }

// The world is a few years around a leap day. Offsets count from its first date.
const dates = date(2026, 1, 1).through(date(2033, 12, 31))
const today = 400

fn date(year: Int, month: Int, day: Int) -> Date {
  Date.of(year, month, day) else panic("that's no date")
}

data Plan { start: Int, length: Int, lux: Int, hours: Hours, travel: Int }

fn Visit.plan(self) -> Plan {
  Plan {
    start: 380 + @offset,
    length: @length,
    lux: 1 + @extra_lux,
    hours: @hours,
    travel: @travel,
  }
}

fn Plan.showing(self) -> Showing {
  first = dates[@start].day_number()
  Showing { first, last: first + @length - 1, lux: @lux, hours: @hours, travel_days: @travel }
}

fn light_by_day(plans: [Plan]) -> List<Int> {
  var light = List.filled(dates.size, 0)
  for plan in plans {
    for at in plan.start..plan.start + plan.length {
      light[at] += plan.lux * plan.hours.by_weekday[dates[at].weekday() - 1]
    }
  }

  light
}

fn Plan.open_days(self) -> Int { light_by_day([self]).count(light => light > 0) }

fn Plan.delayed(self, days: Int) -> Plan { Plan { ..self, start: @start + days } }

fn busy_days(plan: Plan, care: Care) -> Set<Int> {
  var busy = Set<Int>()
  for at in plan.start - plan.travel..plan.start + plan.length + plan.travel + care.rest_days {
    busy.add(at)
  }

  busy
}

fn model_fits(care: Care, history: [Plan], plan: Plan) -> Bool {
  busy = busy_days(plan, care)
  if busy.any(at => at < today) { return false }
  if history.any(other => busy_days(other, care).has_any(busy)) { return false }

  has_room(care, light_by_day(history), light_by_day([plan]), plan)
}

// Whether every year that gets some of the `added` light, all within the plan, has room for it.
fn has_room(care: Care, used: [Int], added: [Int], plan: Plan) -> Bool {
  for first in max(plan.start - 400, 0)..plan.start + plan.length {
    start = dates[first]
    var at = first, old_light = 0, new_light = 0
    while (dates[at].year - 1, dates[at].month, dates[at].day)
        < (start.year, start.month, start.day) {
      old_light += used[at]
      new_light += added[at]
      at += 1
    }

    if new_light > 0 and old_light + new_light > care.allowance { return false }
  }

  true
}

// An allowance near the light that's wanted makes close cases common.
fn budget_for(history: [Plan], plan: Plan, share: Percent, rest_days: Small) -> Budget {
  allowance = light_by_day(history + [plan]).sum() * share / 100
  care = Care { allowance, years: 1, rest_days }
  exposure = Exposure.new(history.map(other => other.showing()))
  Budget { care, history: exposure, today: dates[today].day_number() }
}

test "the verdict and the three limits agree with the model" (
  visits: [Visit; 3],
  request: Visit,
  share: Percent,
  rest_days: Small,
) {
  history = visits.map(visit => visit.plan())
  plan = request.plan()
  budget = budget_for(history, plan, share, rest_days)
  care = budget.care
  asked = plan.showing()
  expect budget.fits(asked) == model_fits(care, history, plan)

  length = (offers.longest(budget, asked) else asked.first - 1) - asked.first + 1
  for tried in [length, length + 1].filter(n => 1 <= n <= 800) {
    expect model_fits(care, history, Plan { ..plan, length: tried }) == (tried == length)
  }

  lux = offers.brightest(budget, asked) else 0
  for tried in [lux, lux + 1].filter(n => 1 <= n <= showing.max_lux) {
    expect model_fits(care, history, Plan { ..plan, lux: tried }) == (tried == lux)
  }

  // If no start fits, try a week by which the history has left every period.
  delay = offers.earliest(budget, asked).map(first => first - asked.first)
  limit = delay else 1207
  for tried in [0, limit / 2] + List.filled_by(8, back => max(limit - back, 0)) {
    later = plan.delayed(tried)
    would_do = later.open_days() >= plan.open_days() and model_fits(care, history, later)
    expect would_do == (delay == tried)
  }
}

test "the verdict on a new close agrees with the model" (
  visits: [Visit; 3],
  request: Visit,
  length: Length,
  share: Percent,
  rest_days: Small,
) {
  history = visits.map(visit => visit.plan())
  held = request.plan()
  moved = Plan { ..held, length }
  budget = budget_for(history, moved, share, rest_days)
  care = budget.care

  (before, after) = (light_by_day(history + [held]), light_by_day(history + [moved]))
  added = List.filled_by(dates.size, at => max(after[at] - before[at], 0))
  has_light = budget.has_light_until(held.showing(), moved.showing().last)
  expect has_light == has_room(care, before, added, moved)

  var put_off = busy_days(moved, care)
  put_off.retain(at => length > held.length and at >= held.start + held.length)
  is_free = budget.is_free_until(held.showing(), moved.showing().last)
  expect is_free == not history.any(other => busy_days(other, care).has_any(put_off))

  // If the showing fits as it is, its new close is judged just as an approval would be.
  if model_fits(care, history, held) {
    expect (has_light and is_free) == model_fits(care, history, moved)
  }
}
