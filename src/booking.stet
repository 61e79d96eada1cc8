// An object's showing at a venue, whether it's recorded, asked for or held.
import ./collection { Id }
import ./days { Day }
import ./showing { Showing }

pub data Booking { object: Id, venue: Text, showing: Showing }
pub data Request { id: Id, asked: Booking }

pub fn Booking.ending_on(self, last: Day) -> Booking {
  Booking { ..self, showing: @showing.ending_on(last) }
}

pub fn Booking.is_same_but_for_close(self, other: Booking) -> Bool {
  @showing.first == other.showing.first and @ending_on(other.showing.last) == other
}
