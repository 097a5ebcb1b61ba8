import ./picture { ViewLimits, any_view }

const views = ViewLimits { min_size: 10, max_size: 54, max_radius: 50, max_offset: 20 }

test "the painter agrees with the model on pictures with long runs and wide rows" (seed: u32) {
  set_time_limit(120s)
  var rng = random.new(seed)
  format = Format { bearings: 13 + rng.below(150), bins: 1 + rng.below(120) }
  style = Style { trail_turns: rng.below(5), noise_floor: u8(rng.below(2) * 100) }
  var trial = Trial(format, any_view(edit rng, views), style), next = 0
  for _ in 0..8 {
    end = next + 1 + rng.below(format.bearings)
    trial.paint_all(next, end)
    next = end
    match rng.below(7) {
      0 => trial.set_view(any_view(edit rng, views))
      1 => {
        next += 1 + rng.below(5 * format.bearings)
        trial.advance(next - 1)
      }
      2 | 3 => {
        next += 2 + rng.below(3)
        trial.paint(next - 1)
      }
      4 if next > format.bearings => {
        next = 1 + rng.below(next - format.bearings)
        trial.advance(next - 1)
      }
      else => trial.paint(next - 1 - rng.below(min(next, format.bearings)))
    }

    expect trial.check("spoke {next - 1}") succeeds
  }
}
