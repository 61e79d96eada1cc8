// Colors mean the same in every part of the screen.
import extra/tui { Style }

pub const plain = Style {}
pub const muted = Style { dim: true }
pub const strong = Style { bold: true }
pub const booked = Style { color: :blue }
pub const proposed = Style { color: :yellow }
pub const good = Style { color: :green }
pub const bad = Style { color: :red }
