// How far the antenna has got.

import ./geometry { Format }

// One more than a u32 holds, for when the last turn is over.
pub type Turn = Int where 0 <= it <= 1 << 32

// One bearing of one turn.
pub data Position { turn: Turn, bearing: Size }

Position is Ordered

pub const start: Position = Position { turn: 0, bearing: 0 }

// Counts bearings from the start of a turn, on into the turns after it or back into those before.
pub fn counted_from(format: Format, turn: Turn, count: Int) -> Position {
  proved require 0 <= turn * format.bearings + count <= (1 << 32) * format.bearings
  claim result.bearing < format.bearings
  claim (result.turn - turn) * format.bearings + result.bearing == count

  // This spares the proofs about a spoke, which is never further off, from having to divide.
  claim if -format.bearings <= count < 2 * format.bearings {
    (Int(result.turn), Int(result.bearing))
      == if count < 0 {
        (turn - 1, count + format.bearings)
      } else if count < format.bearings {
        (Int(turn), count)
      } else {
        (turn + 1, count - format.bearings)
      }
  }

  Position {
    turn: turn + count.floor_div(format.bearings),
    bearing: count.floor_mod(format.bearings),
  }
}

// If this position is due next, the last turn in which the antenna passed the bearing, or -1 if it
// hasn't yet.
pub fn Position.last_pass(self, bearing: Int) -> Int {
  if bearing < @bearing { @turn } else { @turn - 1 }
}

pub fn Position.following(self, format: Format) -> Position {
  require @turn < 1 << 32

  if @bearing + 1 < format.bearings {
    Position { turn: @turn, bearing: @bearing + 1 }
  } else {
    Position { turn: @turn + 1, bearing: 0 }
  }
}
