// One bearing's way through its pixels, as a list of legs. One pixel and its bins are close to the
// last, so a leg only stores the difference, in two bytes.

import ./geometry { BinCount, Link }
import ./grid { Grid }

// The most bins that one leg reads. A pixel with more takes several legs.
pub const max_run = 7
pub const max_legs_in_pixel = 65_536.ceil_div(max_run)

pub type Run = Int where 0 <= it <= max_run

// A longer way is covered by legs that read nothing.
type Hop = Int where -8 <= it <= 7

// From the lowest bit, move has the hops in x and y, in four bits each. action has the hop in bins
// in four, the run in three, and then whether the leg closes its pixel.
pub type Leg { move: u8, action: u8 }

// Where a route is: at a pixel, and at a bin.
data Cursor { x: Size, y: Size, bin: Size }

// What a leg means. It gives the pixel the bins bin..bin + run, and closes the pixel if it's the
// last leg in a turn to give it any.
pub data Visit { pixel: Int, bin: Int, run: Run, closes: Bool }

pub spec fn Visit.paints(self, pixel: Int) -> Bool { @pixel == pixel and @run > 0 }

// What each value of Leg.move adds to a pixel's index.
pub type Moves { pub readonly grid: Grid, offsets: [Int; 256] }
  claim every move in 0..256 { @offsets[move] == offset_of(move, @grid) }

pub fn Moves.new(grid: Grid) -> Moves {
  claim result.grid == grid

  var offsets = [0; 256]
  for move in 0..256 {
    offsets[move] = (move / 16 - 8) * grid.stride + move % 16 - 8
  }

  Moves { grid, offsets }
}

spec fn offset_of(move: Int, grid: Grid) -> Int { (move / 16 - 8) * grid.stride + (move % 16 - 8) }

pub type Route {
  pub readonly grid: Grid,
  pub readonly bins: BinCount,
  pub readonly longest_run: Run = 0,
  pub readonly start: Visit,
  end: Cursor,
  pub readonly legs: List<Leg>,
  pub readonly visits: ProofOnly<List<Visit>> = proof_only([]),
}
  // It stays inside the picture and the spoke.
  claim @longest_run <= @bins
    and 0 <= @start.pixel < @grid.pixel_count()
    and 0 <= @start.bin < @bins
  claim every visit in @visits {
    0 <= visit.pixel < @grid.pixel_count()
      and 0 <= visit.bin < @bins
      and visit.bin + visit.run <= @bins
      and visit.run <= @longest_run
      and (visit.run > 0 or not visit.closes)
  }
  // It paints no pixel after closing it.
  claim every j in 0..@visits.size, i in 0..j {
    not (@visits[i].closes and @visits[j].paints(@visits[i].pixel))
  }
  // Its legs lead from each visit to the next.
  claim @legs.size == @visits.size
  claim every i in 0..@legs.size {
    @legs[i].leads(place_before(@visits, i, @start), @visits[i], @grid)
  }
  claim @end.is_at(place_before(@visits, @visits.size, @start), @grid) and @end.bin < @bins

// The pixel gets this bin.
pub spec fn Route.gives(self, pixel: Int, bin: Int) -> Bool {
  any visit in @visits {
    visit.pixel == pixel and visit.bin <= bin < visit.bin + visit.run
  }
}

pub spec fn Route.paints(self, pixel: Int) -> Bool {
  any visit in @visits { visit.paints(pixel) }
}

pub spec fn Route.closes(self, pixel: Int) -> Bool {
  any visit in @visits { visit.pixel == pixel and visit.closes }
}

// How many legs paint the pixel.
pub spec fn Route.legs_in(self, pixel: Int) -> Int {
  claim result >= 0 and (result > 0) == @paints(pixel)

  @visits.count(visit => visit.paints(pixel))
}

// Starts a route at the first of these links, with room for them all.
pub fn Route.new(grid: Grid, bins: BinCount, links: [Link]) -> Route {
  proved require every link in links { link.fits(grid.size, bins) }
  claim result.grid == grid and result.bins == bins and result.visits.is_empty()

  end = if links.first() is some(link) {
    Cursor { x: link.x, y: link.y, bin: link.first_bin }
  } else {
    Cursor { x: 0, y: 0, bin: 0 }
  }

  start = Visit { pixel: grid.index(end.x, end.y), bin: end.bin, run: 0, closes: false }
  var legs = List<Leg>()
  legs.reserve(links.size)
  Route { grid, bins, start, end, legs }
}

// Goes on to a pixel that it hasn't painted yet, and gives it the link's bins.
pub fn Route.add(edit self, link: Link, closes: Bool) {
  spec target = Int(link.y) * (old @grid).stride + link.x

  proved require link.fits(@grid.size, @bins) and not @paints(target)
  claim @grid == old @grid and @bins == old @bins
  claim every pixel: Int, bin: Int {
    @gives(pixel, bin)
      == ((old self).gives(pixel, bin)
        or (pixel == target and link.first_bin <= bin <= link.last_bin))
  }

  claim every pixel: Int {
    @paints(pixel) == ((old self).paints(pixel) or pixel == target)
  }

  claim every pixel: Int {
    @closes(pixel) == if pixel == target { closes } else { (old self).closes(pixel) }
  }

  claim every pixel: Int {
    @legs_in(pixel) <= if pixel == target { max_legs_in_pixel } else { (old self).legs_in(pixel) }
  }

  var bin = Int(link.first_bin)
  while bin <= link.last_bin {
    invariant every pixel: Int, each: Int {
      @gives(pixel, each)
        == ((old self).gives(pixel, each)
          or (pixel == target and link.first_bin <= each < bin and each <= link.last_bin))
    }

    invariant every pixel: Int {
      if pixel == target {
        @closes(pixel) == (closes and bin > link.last_bin)
          and max_run * @legs_in(pixel) == bin - link.first_bin
      } else {
        @closes(pixel) == (old self).closes(pixel) and @legs_in(pixel) == (old self).legs_in(pixel)
      }
    }

    left = Int(link.last_bin) + 1 - bin
    @go_to(Cursor { x: link.x, y: link.y, bin }, min(left, max_run), closes and left <= max_run)
    bin += max_run
  }
}

// To follow a route, begin with its start, and call this for each of its legs.
pub inline fn Visit.next(self, leg: Leg, moves: Moves) -> Visit {
  proved require 0 <= @pixel < moves.grid.pixel_count() and 0 <= @bin <= 0xffff
  claim leg.leads(self, result, moves.grid)

  pixel = @pixel + moves.offsets[leg.move]
  Visit { pixel, bin: @bin + leg.bin_hop(), run: leg.run(), closes: leg.closes() }
}

pub spec fn Route.visit_before(self, index: Int) -> Visit { place_before(@visits, index, @start) }

// Adds the legs that lead to a place, and read the run there. Those on the way stay between the
// two, and so inside the picture and the spoke.
fn Route.go_to(edit self, to: Cursor, run: Run, closes: Bool) {
  spec target = to.y * (old @grid).stride + to.x

  proved require to.x < @grid.size and to.y < @grid.size and to.bin + run <= @bins
  proved require run > 0 and not @closes(target)
  claim @extends(old self, target, to.bin, run, closes)

  loop {
    invariant @extends(old self, target, 0, 0, false)
    decreases (to.x - @end.x).abs() + (to.y - @end.y).abs() + (to.bin - @end.bin).abs()

    next = Cursor {
      x: toward(@end.x, to.x),
      y: toward(@end.y, to.y),
      bin: toward(@end.bin, to.bin),
    }

    if next == to { break }
    @add_leg(next, 0, false)
  }

  @add_leg(to, run, closes)
}

fn toward(from: Size, to: Size) -> Size { from + (to - from).clamp(-8, 7) }

inline fn Route.add_leg(edit self, to: Cursor, run: Run, closes: Bool) {
  spec target = to.y * (old @grid).stride + to.x

  proved require to.x < @grid.size and to.y < @grid.size and to.bin + max(run, 1) <= @bins
  proved require -8 <= to.x - @end.x <= 7
    and -8 <= to.y - @end.y <= 7
    and -8 <= to.bin - @end.bin <= 7
  proved require if run == 0 { not closes } else { not @closes(target) }
  claim @extends(old self, target, to.bin, run, closes)

  leg = Leg(to.x - @end.x, to.y - @end.y, to.bin - @end.bin, run, closes)
  spec visit = Visit { pixel: @grid.index(to.x, to.y), bin: to.bin, run, closes }
  prove offset_of(leg.move, @grid) == (to.y - @end.y) * @grid.stride + to.x - @end.x
  @legs.push(leg)
  @visits = proof_only(@visits + [visit])
  @longest_run = max(@longest_run, run)
  @end = to
}

// It does what an earlier route did, and also gives one pixel a run of bins.
spec fn Route.extends(
  self,
  earlier: Route,
  target: Int,
  first: Int,
  run: Int,
  closes: Bool,
) -> Bool {
  @grid == earlier.grid
    and @bins == earlier.bins
    and (every pixel: Int, bin: Int {
      @gives(pixel, bin)
        == (earlier.gives(pixel, bin) or (pixel == target and first <= bin < first + run))
    })
    and (every pixel: Int {
      @closes(pixel) == (earlier.closes(pixel) or (pixel == target and closes))
    })
    and every pixel: Int {
      @legs_in(pixel) == earlier.legs_in(pixel) + Int(pixel == target and run > 0)
    }
}

spec fn place_before(visits: [Visit], index: Int, start: Visit) -> Visit {
  if 0 < index <= visits.size { visits[index - 1] } else { start }
}

spec fn Cursor.is_at(self, visit: Visit, grid: Grid) -> Bool {
  @x < grid.size and @y < grid.size and visit.pixel == @y * grid.stride + @x and visit.bin == @bin
}

spec fn Leg.leads(self, from: Visit, to: Visit, grid: Grid) -> Bool {
  to.pixel == from.pixel + offset_of(@move, grid)
    and to.bin == from.bin + @bin_hop()
    and to.run == @run()
    and to.closes == @closes()
}

fn Leg.new(x: Hop, y: Hop, bins: Hop, run: Run, closes: Bool) -> Leg {
  claim result.move % 16 - 8 == x and result.move / 16 - 8 == y
  claim result.bin_hop() == bins and result.run() == run and result.closes() == closes

  Leg { move: u8(x + 8 + 16 * (y + 8)), action: u8(bins + 8 + 16 * run + 128 * Int(closes)) }
}

fn Leg.bin_hop(self) -> Hop { Int(@action & 15) - 8 }
fn Leg.run(self) -> Run { Int((@action >> 4) & 7) }
fn Leg.closes(self) -> Bool { @action >= 128 }

pub proof fn Route.paints_what_it_gives(self, pixel: Int) {
  claim @paints(pixel) == any bin in 0..@bins { @gives(pixel, bin) }

  prove every visit in @visits {
    if visit.paints(pixel) { @gives(pixel, visit.bin) }
  }
}
