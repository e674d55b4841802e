// Where a ball is at each moment of the race. A ball that earns a bonus leaps ahead by that much
// time, so the first ball over the line is always the winner.
import ./physics { Crossing, Run, speed_mm_per_s }
import ./ramp { Section, section_count }

// How many sections the ball has covered when the race's clock shows this time.
pub fn along_at(run: Run, clock_ms: F64) -> F64 {
  var remaining_ms = max(clock_ms, 0.0)
  for section, crossing in run.crossings {
    rolling_ms = F64(crossing.rolling_ms)
    if remaining_ms < rolling_ms {
      return F64(section) + distance_share(crossing, remaining_ms / rolling_ms)
    }

    remaining_ms -= F64(crossing.net_ms())
  }

  F64(section_count)
}

// What the race's clock shows when the ball has covered this share of a section.
pub fn clock_at(run: Run, section: Section, share: F64) -> F64 {
  crossing = run.crossings[section]
  entered_ms = run.crossings[..section].sum(earlier => earlier.net_ms())
  F64(entered_ms) + time_share(crossing, share) * F64(crossing.rolling_ms)
}

fn distance_share(crossing: Crossing, time: F64) -> F64 {
  (entry, exit) = speeds(crossing)
  speed = entry + (exit - entry) * time
  time * (entry + speed) / (entry + exit)
}

fn time_share(crossing: Crossing, distance: F64) -> F64 {
  if distance == 0.0 { return 0.0 }
  (entry, exit) = speeds(crossing)
  speed = (entry * entry + (exit * exit - entry * entry) * distance).sqrt()
  distance * (entry + exit) / (entry + speed)
}

fn speeds(crossing: Crossing) -> (F64, F64) {
  (F64(speed_mm_per_s(crossing.entry)), F64(speed_mm_per_s(crossing.exit)))
}

// `from` and `to` count sections from the start.
pub data Leap { clock_ms: F64, from: F64, to: F64, bonus_ms: Int }

pub fn leaps(run: Run) -> List<Leap> {
  var found = List<Leap>()
  for section, crossing in run.crossings {
    if crossing.bonus_ms == 0 { continue }
    clock_ms = clock_at(run, section, 1.0)
    to = along_at(run, clock_ms)
    found.push(Leap { clock_ms, from: F64(section + 1), to, bonus_ms: crossing.bonus_ms })
  }

  found
}
