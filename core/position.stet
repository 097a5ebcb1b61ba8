// How far the antenna has got.

import ./geometry { Format }

// One more than a u32 holds, for when the last turn is over.
pub type Turn = Int where 0 <= it <= 1 << 32

// The spoke that's due next.
pub data Position { turn: Turn, bearing: Size }

pub const start: Position = Position { turn: 0, bearing: 0 }

// The last turn in which the antenna passed the bearing, or -1 if it hasn't yet.
pub fn Position.last_pass(self, bearing: Int) -> Int {
  if bearing < @bearing { @turn } else { @turn - 1 }
}

pub fn Position.following(self, format: Format) -> Position {
  require @turn < 1 << 32

  if @bearing + 1 < format.bearings {
    Position { turn: @turn, bearing: @bearing + 1 }
  } else {
    Position { turn: @turn + 1, bearing: 0 }
  }
}
