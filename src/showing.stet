// One spell on display. Past displays, commitments and requests are all showings.
import ./collection { DarkDays }
import ./days { AnyDay, Day }
import ./hours { Hours }

// Direct sunlight is about 120,000 lux.
pub const max_lux = 200_000

pub type Lux = Int where 1 <= it <= max_lux

// The object is lit from `first` to `last`, and spends `travel_days` in its crate on either side.
pub data Showing { first: Day, last: Day, lux: Lux, hours: Hours, travel_days: DarkDays }
  where first <= last

// The lux-hours that the object receives on one day.
pub spec fn Showing.light_on(self, day: Int) -> Int {
  claim result >= 0

  if @first <= day <= @last { @lux * @hours.of_day(day) } else { 0 }
}

// The lux-hours that it receives from `first` to `last`, counted a day at a time.
pub spec fn Showing.received(self, first: Int, last: Int) -> Int {
  claim result >= 0
  decreases max(last - first + 1, 0)

  if last < first { 0 } else { @received(first, last - 1) + @light_on(last) }
}

// Whether the gallery opens on any of its days.
pub spec fn Showing.is_lit(self) -> Bool { @received(@first, @last) > 0 }

// Whether it has as many open days as a showing of its length would have from `start`.
pub spec fn Showing.keeps_open_days(self, start: Int) -> Bool {
  @hours.counted_open(@first, @last) >= @hours.counted_open(start, start + (@last - @first))
}

// Whether the showing needs the object on this day, for travel, display or the rest that follows.
pub spec fn Showing.needs_day(self, rest_days: Int, day: Int) -> Bool {
  @first - @travel_days <= day <= @last + @travel_days + rest_days
}

pub fn Showing.light_between(self, first: AnyDay, last: AnyDay) -> Int {
  claim result == @received(first, last)

  proof received_is_lux_times_hours(self, first, last)
  @lux * @hours.between(max(first, @first), min(last, @last))
}

pub proof fn received_is_lux_times_hours(showing: Showing, first: Int, last: Int) {
  claim showing.received(first, last)
    == showing.lux * showing.hours.counted(max(first, showing.first), min(last, showing.last))
  decreases max(last - first + 1, 0)

  if first <= last { received_is_lux_times_hours(showing, first, last - 1) }
}

// A later close gives the light that the earlier one does, and that of the days in between.
pub proof fn later_close_adds_its_days(showing: Showing, close: Day, first: Int, last: Int) {
  require showing.last < close
  claim showing.ending_on(close).received(first, last)
    == showing.received(first, last)
      + Showing { ..showing, first: showing.last + 1, last: close }.received(first, last)
  decreases max(last - first + 1, 0)

  if first <= last { later_close_adds_its_days(showing, close, first, last - 1) }
}

// An earlier close adds no light, and neither kind changes the light up to the sooner of the two.
pub proof fn new_close_spares_the_past(showing: Showing, close: Day, first: Int, last: Int) {
  require showing.first <= close
  claim if close <= showing.last {
    showing.ending_on(close).received(first, last) <= showing.received(first, last)
  }

  claim if last <= min(close, showing.last) {
    showing.ending_on(close).received(first, last) == showing.received(first, last)
  }

  decreases max(last - first + 1, 0)

  if first <= last { new_close_spares_the_past(showing, close, first, last - 1) }
}

pub proof fn lit_if_open(showing: Showing) {
  claim showing.is_lit() == (showing.hours.counted_open(showing.first, showing.last) > 0)

  received_is_lux_times_hours(showing, showing.first, showing.last)
}

pub fn Showing.light(self) -> Int { @light_between(@first, @last) }

pub fn Showing.day_count(self) -> Int { @last - @first + 1 }

pub fn Showing.open_days(self) -> Int { @hours.open_days(@first, @last) }

pub fn Showing.leaves(self) -> AnyDay { @first - @travel_days }

pub fn Showing.is_back(self) -> AnyDay { @last + @travel_days }

pub fn Showing.rests_until(self, rest_days: DarkDays) -> AnyDay { @is_back() + rest_days }

pub fn Showing.clashes_with(self, other: Showing, rest_days: DarkDays) -> Bool {
  claim result == any day: Int {
    @needs_day(rest_days, day) and other.needs_day(rest_days, day)
  }

  both_left = max(@leaves(), other.leaves())
  is_clash = both_left <= min(@rests_until(rest_days), other.rests_until(rest_days))
  prove if is_clash {
    @needs_day(rest_days, both_left) and other.needs_day(rest_days, both_left)
  }

  is_clash
}

pub fn Showing.ending_on(self, last: Day) -> Showing { Showing { ..self, last } }

pub fn Showing.lit_at(self, lux: Lux) -> Showing { Showing { ..self, lux } }

// The same number of days, from another opening day.
pub fn Showing.moved_to(self, first: Day) -> Showing {
  Showing { ..self, first, last: first + @last - @first }
}

// The last opening day from which it would still close within the calendar.
pub fn Showing.latest_start(self) -> Day { days.last_day - (@last - @first) }

pub fn Showing.text(self) -> Text {
  "{days.span_text(@first, @last)}, {@day_count().with_noun("day", "days")} at {@lux.with_commas()} lux"
}
