// A gallery's opening hours, which repeat every week.
import ./days { AnyDay }

pub type DayHours = Int where 0 <= it <= 24

// The whole hours for which the lights are on, on each day from Monday to Sunday.
pub data Hours { by_weekday: [DayHours; 7] }

const weekday_names: [Str; 7] = ["Mon", "Tue", "Wed", "Thu", "Fri", "Sat", "Sun"]

// Day 0 was a Thursday.
pub spec fn Hours.of_day(self, day: Int) -> Int {
  claim 0 <= result <= 24

  @by_weekday[(day + 3).floor_mod(7)]
}

pub fn Hours.on(self, day: AnyDay) -> DayHours {
  claim result == @of_day(day)
  claim result == @by_weekday[days.date(day).weekday() - 1]

  @by_weekday[(day + 3).floor_mod(7)]
}

// The hours on the days from `first` to `last`, counted a day at a time.
pub spec fn Hours.counted(self, first: Int, last: Int) -> Int {
  claim 0 <= result <= 24 * max(last - first + 1, 0)
  decreases max(last - first + 1, 0)

  if last < first { 0 } else { @counted(first, last - 1) + @of_day(last) }
}

pub fn Hours.between(self, first: AnyDay, last: AnyDay) -> Int {
  claim result == @counted(first, last)

  if last < first { return 0 }
  proof counted_by_weeks(self, first, last)
  @total_before(last + 1) - @total_before(first)
}

// How many of the days from `first` to `last` have any hours, counted a day at a time.
pub spec fn Hours.counted_open(self, first: Int, last: Int) -> Int {
  claim result >= 0 and (result > 0) == (@counted(first, last) > 0)
  decreases max(last - first + 1, 0)

  if last < first { return 0 }
  @counted_open(first, last - 1) + if @of_day(last) > 0 { 1 } else { 0 }
}

pub fn Hours.open_days(self, first: AnyDay, last: AnyDay) -> Int {
  claim result == @counted_open(first, last)

  var one_a_day = copy self
  for edit hours in one_a_day.by_weekday { hours = min(hours, 1) }
  one_a_day.between(first, last)
}

// The hours from a fixed Monday up to the eve of `day`, which are negative before that Monday.
spec fn Hours.running_total(self, day: Int) -> Int {
  (day + 3).floor_div(7) * @by_weekday.sum() + @by_weekday[..(day + 3).floor_mod(7)].sum()
}

fn Hours.total_before(self, day: Int) -> Int {
  claim result == @running_total(day)

  since_monday = day + 3
  since_monday.floor_div(7) * @by_weekday.sum() + @by_weekday[..since_monday.floor_mod(7)].sum()
}

proof fn counted_by_weeks(hours: Hours, first: Int, last: Int) {
  require first <= last + 1
  claim hours.counted(first, last) == hours.running_total(last + 1) - hours.running_total(first)
  decreases last - first + 1

  if first <= last {
    counted_by_weeks(hours, first, last - 1)
    prove hours.running_total(last + 1) == hours.running_total(last) + hours.of_day(last)
  }
}

pub Hours is Shown, FromText {
  misfit = "must be whole hours a day, such as 8, or Tue-Sun 7, or Mon-Fri 8; Sat 4"

  fn text(self) -> Text {
    if @by_weekday.all(hours => hours == @by_weekday[0]) { return "Mon-Sun {@by_weekday[0]}" }

    var parts = List<Text>(), first = 0
    for last, hours in @by_weekday {
      if @by_weekday.get(last + 1) == hours { continue }
      names = weekday_names[first] + if first == last { "" } else { "-" + weekday_names[last] }
      if hours > 0 { parts.push("{names} {hours}") }
      first = last + 1
    }

    parts.join("; ")
  }

  // A weekday that isn't named is closed, and one that's named twice is a mistake.
  fn read(text: Str) -> Hours? {
    if read_day_hours(text) is some(daily) { return Hours { by_weekday: [daily; 7] } }

    var by_weekday: [DayHours; 7] = [0; 7], is_named = [false; 7]
    for part in text.replace(",", ";").split(';') {
      [names, number] = part.words().list() else return none
      (from, to) = names.cut('-')
      first = try read_weekday(from)
      last = try read_weekday(to else from)

      // A range may pass the end of the week, as Wed-Mon does.
      for step in 0..=(last - first).floor_mod(7) {
        weekday = (first + step) % 7
        if is_named[weekday] { return none }
        is_named[weekday] = true
        by_weekday[weekday] = try read_day_hours(number)
      }
    }

    Hours { by_weekday }
  }
}

fn read_day_hours(text: Str) -> DayHours? { DayHours.of(try text.to_int()) }

fn read_weekday(text: Str) -> Size? {
  weekday_names.find_where(name => name.equals_no_case_ascii(text))
}
