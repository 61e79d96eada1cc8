// The objects, and what each of them can bear.
import ./days { Years }

pub type Id = Text where not it.is_empty(), "can't be blank"

// A century of continuous sunlight is less than this.
pub type Allowance = Int where 0 <= it <= 1_000_000_000_000
pub type DarkDays = Int where 0 <= it <= 36_600

// A conservator's limits for one object.
pub data Care {
  allowance: Allowance,  // in lux-hours, for any run of `years` years
  years: Years,
  rest_days: DarkDays,  // in storage, after it's back from a showing
}

// Objects that share a `group` can stand in for each other.
pub data Object { id: Id, title: Text, medium: Text, group: Text, care: Care }

pub fn Care.period_text(self) -> Text {
  if @years == 1 { "year" } else { "{@years} years" }
}

pub fn Care.allowance_text(self) -> Text {
  "{@allowance.with_commas()} lux-hours in any {@period_text()}"
}

pub fn Object.is_related_to(self, other: Object) -> Bool {
  @id != other.id and not @group.is_empty() and @group == other.group
}

pub fn Object.name(self) -> Text { "{@id} {@title}".trim() }
