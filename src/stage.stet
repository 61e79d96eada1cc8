// Where the selected request stands, which settles what's drawn for it and which keys work.
import ./decision { Decision }
import ./review { Review }
import ./rotation { Rotation }

pub type Stage =
  | empty_queue
  | waiting                    // one showing is being tried
  | trying_rotation(Rotation)  // in place of that showing
  | decided(Decision)          // approved, offered or declined
  | holding_rotation(Decision, Rotation)

// The stage of a request that has just been opened.
pub fn Stage.of(review: Review?) -> Stage {
  claim result.agrees_with(review)

  open = review else return :empty_queue
  made = open.decision else return :waiting
  if made.outcome is :rotation {
    :holding_rotation(made, Rotation(made.bookings))
  } else {
    :decided(made)
  }
}

// Whether it has the review's decision, and the turns of any rotation that's held.
pub spec fn Stage.agrees_with(self, review: Review?) -> Bool {
  match self {
    :empty_queue => review is none
    :waiting | :trying_rotation(_) => review is some(open) and open.decision is none
    :decided(made) => review?.decision == made and made.outcome is not :rotation
    :holding_rotation(made, held) => review?.decision == made and held.turns == made.bookings
  }
}

pub fn Stage.is_undecided(self) -> Bool { self is :waiting | :trying_rotation(_) }

// The turns on the screen, for what treats tried and held ones alike.
pub fn Stage.rotation(self) -> read Rotation? {
  match self {
    :trying_rotation(shown) | :holding_rotation(_, shown) => shown
    :empty_queue | :waiting | :decided(_) => none
  }
}
