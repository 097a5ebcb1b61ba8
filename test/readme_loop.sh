#!/bin/sh
# Runs README.md's loop for a real radar, just as it's written, with fake drivers and a fake clock.
set -e
mkdir -p tmp
folder=$(mktemp -d tmp/readme_loop.XXXXXX)
trap 'rm -r "$folder"' EXIT

sed -n "/^## Painting a real radar's spokes/,\$p" README.md |
  awk '/^```stet/ { is_inside = 1; next } /^```/ { exit } is_inside' |
  sed 's|harbor/radar/palette|../../palette|; s|harbor/radar|radar|' > "$folder/example.stet"

cat > "$folder/example.tests" <<'END'
import ../../palette { Color, color }
import ../../tests/real_radar { boat_strength, lost_boats, readings_at, time_of }

type Call = clock | radar | screen

// The loop is held up once, just after a call of this kind.
data Pause { after: Call, from: Int, until: Int }

// A healthy radar sees 35 moored boats, so after its first turn every frame should be the same.
shared type Harbor {
  pause: Pause,
  ms: Int = 0,
  next_spoke: Int = 0,
  first_frame: List<u8> = [],
  // When the frames that differ from that one were shown.
  wrong_frames: List<Int> = [],
}

fn Harbor.pass_time(edit self, call: Call, ms: Int) {
  is_paused = call == @pause.after and @pause.from <= @ms < @pause.until
  @ms = if is_paused { @pause.until } else { @ms + ms }
}

Harbor is Radar {
  fn take_spokes(edit self) -> List<Spoke> {
    var spokes = List<Spoke>()
    while time_of(@next_spoke) < @ms {
      angle = @next_spoke % 1400
      spokes.push(Spoke { angle, arrived: time_of(@next_spoke), readings: readings_at(angle) })
      @next_spoke += 1
    }

    @pass_time(:radar, 5)
    spokes
  }
}

Harbor is Screen {
  fn show(edit self, frame: [u8]) {
    if @ms >= 3000 and @first_frame.is_empty() { @first_frame = copy frame }
    if @ms >= 3000 and frame != @first_frame { @wrong_frames.push(@ms) }
    @pass_time(:screen, 10)
  }
}

Harbor is Clock {
  fn now(edit self) -> Moment { Moment.from_ms(@ms) }
  fn monotonic(edit self) -> MonotonicTime {
    MonotonicTime.distant_past() + Duration.from_ms(@read_clock())
  }

  fn monotonic_micros(edit self) -> Int { 1000 * @read_clock() }
}

fn Harbor.read_clock(edit self) -> Int {
  ms = @ms
  @pass_time(:clock, 5)
  ms
}

fn color_at(frame: [u8], x: Int, y: Int) -> Color {
  at = 4 * (1024 * y + x)
  Color { red: frame[at], green: frame[at + 1], blue: frame[at + 2] }
}

fn expect_every_boat_and_nothing_stale(frame: [u8]) {
  for y in 0..1024 {
    for x in 0..1024 { expect color_at(frame, x, y) != color(:stale, x, y) }
  }

  expect lost_boats((x, y) => color_at(frame, x, y) == color(:echo(boat_strength), x, y)) == []
}

// The pauses outlast the grace, half a turn, a turn and several turns.
test "no pause, anywhere in the loop, loses a boat or leaves anything stale" {
  set_time_limit(120s)
  pause = Pause { after: each(Call.all), from: 5000, until: each(5300, 6500, 8000, 14_000) }
  with Radar, Screen, Clock = Harbor { pause } {
    _ = tasks.within(5s, () => watch())
    expect_every_boat_and_nothing_stale(Screen.first_frame)
    expect Screen.ms > pause.until + 500 and Screen.wrong_frames.is_empty()
  }
}
END

stet test "$folder/example.tests"
