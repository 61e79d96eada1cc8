// A run that's divided into turns, so that several objects share its light.
import ./booking { Booking }
import ./collection { Id }
import ./showing { Showing }

pub const week = 7
pub const max_turns = 4

// Whether these bookings, in this order, are the turns of one run.
pub fn is_rotation(turns: [Booking]) -> Bool {
  2 <= turns.size <= max_turns
    and turns.all(turn => turn.showing.day_count() >= week)
    and every at in 1..turns.size { takes_over(turns[at], turns[at - 1]) }
    and every at in 1..turns.size {
      every earlier in 0..at { turns[earlier].object != turns[at].object }
    }
}

fn takes_over(next: Booking, previous: Booking) -> Bool {
  next.showing.first == previous.showing.last + 1
    and previous.showing.day_count() % week == 0
    and next.venue == previous.venue
    and next.showing.lux == previous.showing.lux
    and next.showing.hours == previous.showing.hours
    and next.showing.travel_days == previous.showing.travel_days
}

// The whole run, from the first turn's opening to the last one's close.
pub fn run_of(turns: [Booking]) -> Showing {
  require turns.size == 1 or is_rotation(turns)

  turns[0].showing.ending_on(turns[turns.size - 1].showing.last)
}

// A rotation as it's shown, with the turn that the chart is of.
pub type Rotation { pub readonly turns: List<Booking>, pub readonly chosen: Size = 0 }
  claim is_rotation(@turns) and @chosen < @turns.size

pub fn Rotation.new(take turns: List<Booking>) -> Rotation {
  require is_rotation(turns)

  Rotation { turns }
}

pub fn Rotation.turn(self) -> read Booking { @turns[@chosen] }

pub fn Rotation.choose(edit self, at: Size) {
  if at < @turns.size { @chosen = at }
}

// Moves the chosen turn's close and the next one's opening, unless either would be left too short.
pub fn Rotation.move_close(edit self, weeks: Int) {
  claim run_of(@turns) == run_of(old @turns)

  next = @turns.get(@chosen + 1)?.showing else return
  last = @turn().showing.last + weeks * week
  if last + 1 - @turn().showing.first < week or next.last - last < week { return }
  @turns[@chosen].showing.last = last
  @turns[@chosen + 1].showing.first = last + 1
}

// Gives the chosen turn to an object. If that has another turn, the two objects trade places.
pub fn Rotation.put_in(edit self, object: Id) {
  claim run_of(@turns) == run_of(old @turns) and @turn().object == object

  leaving = copy @turn().object
  if @turn_of(object) is some(at) { @turns[at].object = leaving }
  @turns[@chosen].object = object
}

pub fn Rotation.turn_of(self, object: Str) -> Size? {
  @turns.find_where(each => each.object == object)
}

// The wall is never empty, and never has two objects.
pub proof fn one_object_a_day(turns: [Booking]) {
  require is_rotation(turns)
  claim every day: Int {
    turns.count(turn => turn.showing.first <= day <= turn.showing.last)
      == if run_of(turns).first <= day <= run_of(turns).last { 1 } else { 0 }
  }
}
