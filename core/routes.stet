// The tables that say which pixels a spoke paints, and from which bins.
//
// Each bearing has a route that winds outward through its pixels. One pixel and its bins are close
// to the last, so a step only stores the difference, in two bytes.
import ./area { Area, Rect, band_count }
import ./geometry { Format, Link, View }

// The most bins that one step reads. A pixel with more takes several steps.
pub const max_run = 7

pub type Run = Int where 0 <= it <= max_run

// A longer way is covered by steps that read nothing.
type Hop = Int where -8 <= it <= 7

// From the lowest bit, move has the hops in x and y, in four bits each. action has the hop in bins
// in four, the run in three, and then whether the step closes its pixel.
data Step { move: u8, action: u8 }

// Where a route is: at a pixel, and at a bin.
data Cursor { x: Int, y: Int, bin: Int }

type Route { start: Cursor, steps: List<Step>, area: Area }

pub type Routes {
  // A pixel's index is y * stride + x.
  pub readonly stride: Int,
  // The longest run of any step.
  pub readonly longest_run: Run,
  // What each value of Step.move adds to a pixel's index.
  moves: [Int; 256],
  by_bearing: List<Route>,
}

pub fn Routes.new(format: Format, view: View) -> Routes {
  // Rows are an odd number of cache lines apart, or a column of them would compete for a few sets.
  stride = (view.size + 16).round_up(32) - 16
  var moves = [0; 256]
  for move in 0..256 { moves[move] = (move / 16 - 8) * stride + move % 16 - 8 }

  // Going backward through the turn, the first bearing to reach a pixel is the one that closes it.
  var links = geometry.links_by_bearing(format, view)
  var is_closed = List.filled(view.size * view.size, false), by_bearing = List<Route>()
  var longest_run: Run = 0
  for bearing in reverse 0..format.bearings {
    var spoke = replace(edit links[bearing], [])
    sort_outward(edit spoke, format, bearing)
    by_bearing.push(route_through(spoke, edit is_closed, view))
    for link in spoke {
      longest_run = max(longest_run, min(Int(link.last_bin) - link.first_bin + 1, max_run))
    }
  }

  by_bearing.reverse()
  Routes { stride, longest_run, moves, by_bearing }
}

// Calls visit(pixel, bin, run, closes) for each step, which gives the pixel the bins bin..bin +
// run. A step closes its pixel if it's the last one in a turn to give it any.
pub inline fn Routes.walk(self, bearing: Int, visit: fn(Int, Int, Run, Bool)) {
  route = @by_bearing[bearing]
  var pixel = route.start.y * @stride + route.start.x, bin = route.start.bin
  for step in route.steps {
    pixel += @moves[step.move]
    bin += step.bin_hop()
    visit(pixel, bin, step.run(), step.closes())
  }
}

// Covers every pixel that the bearing paints.
pub fn Routes.area(self, bearing: Int) -> Area { @by_bearing[bearing].area }

// The bytes in the steps, and in each route's start and area.
pub fn Routes.byte_count(self) -> Int {
  @by_bearing.sum(route => 2 * route.steps.size + 3 * 8 + band_count * 8)
}

// Orders the links by rows or columns, away from the antenna, and to and fro within each.
fn sort_outward(edit links: [Link], format: Format, bearing: Int) {
  nearest_quarter = (8 * bearing / format.bearings + 1) / 2 % 4
  links.sort_by_int(link => {
    (x, y) = (Int(link.x), Int(link.y))
    (along, across) = match nearest_quarter {
      0 => (-y, x)
      1 => (x, y)
      2 => (y, x)
      else => (-x, y)
    }

    along * 65_536 + if along % 2 == 0 { across } else { -across }
  })
}

fn route_through(links: [Link], edit is_closed: [Bool], view: View) -> Route {
  start = if links.first() is some(link) { cursor_at(link) } else { Cursor { x: 0, y: 0, bin: 0 } }
  var steps = List<Step>(), area = Area.empty(), at = start
  steps.reserve(links.size)
  for index, link in links {
    closes = not replace(edit is_closed[Int(link.y) * view.size + link.x], true)
    var target = cursor_at(link)
    while target.bin <= link.last_bin {
      run = min(Int(link.last_bin) + 1 - target.bin, max_run)
      add_steps(edit steps, at, target, run, closes and target.bin + run > link.last_bin)
      at = target
      target.bin += run
    }

    pixel = Rect { left: link.x, top: link.y, right: link.x + 1, bottom: link.y + 1 }
    area.include(index * band_count / links.size, pixel)
  }

  Route { start, steps, area }
}

fn cursor_at(link: Link) -> Cursor { Cursor { x: link.x, y: link.y, bin: link.first_bin } }

// Adds the steps that lead from one place to another, and read the run there. Those on the way stay
// between the two, and so inside the picture and the spoke.
fn add_steps(edit steps: List<Step>, from: Cursor, to: Cursor, run: Run, closes: Bool) {
  var x = to.x - from.x, y = to.y - from.y, bins = to.bin - from.bin
  loop {
    decreases x.abs() + y.abs() + bins.abs()

    (hop_x, hop_y, hop_bins) = (x.clamp(-8, 7), y.clamp(-8, 7), bins.clamp(-8, 7))
    (x, y, bins) = (x - hop_x, y - hop_y, bins - hop_bins)
    if x == 0 and y == 0 and bins == 0 {
      steps.push(Step(hop_x, hop_y, hop_bins, run, closes))
      return
    }

    steps.push(Step(hop_x, hop_y, hop_bins, 0, false))
  }
}

fn Step.new(x: Hop, y: Hop, bins: Hop, run: Run, closes: Bool) -> Step {
  claim result.move % 16 - 8 == x and result.move / 16 - 8 == y
  claim result.bin_hop() == bins and result.run() == run and result.closes() == closes

  Step { move: u8(x + 8 + 16 * (y + 8)), action: u8(bins + 8 + 16 * run + 128 * Int(closes)) }
}

fn Step.bin_hop(self) -> Hop { Int(@action & 15) - 8 }
fn Step.run(self) -> Run { Int((@action >> 4) & 7) }
fn Step.closes(self) -> Bool { @action >= 128 }
