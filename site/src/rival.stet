// The rival tries each move against futures that it makes up. It's given only the course, its own
// ramp and the roll in hand, so it has no way to see the real rolls.
import json { Json }
import random { Rng }
import ./physics { Course, RunMs, max_gain }
import ./ramp { Drops, Face, Move, Ramp, section_count }

// They differ only in how many futures they try for each move.
pub table Rival | title: Str  | level: Str | futures: Int {
  galileo       | "Galileo"   | "easy"     | 1
  bernoulli     | "Bernoulli" | "fair"     | 6
  newton        | "Newton"    | "hard"     | 120
}

pub Rival is Json

// What the rival expects its race time to be after a move.
pub data Forecast { move: Move, average_ms: Int }

pub fn Rival.forecasts(self, course: Course, ramp: Ramp, roll: Face) -> List<Forecast> {
  require ramp.rolls_left() > 0
  claim never panics
  claim terminates
  claim result.map(forecast => forecast.move) == ramp.legal_moves()

  // Every move faces the same futures, so that luck favors none of them.
  var imagination = imagination_for(ramp, roll)
  rolls_to_come = ramp.rolls_left() - 1
  futures = List.filled_by(@futures, _ => imagine(edit imagination, rolls_to_come))

  ramp.legal_moves()
    .map(move => Forecast { move, average_ms: average_ms(course, ramp.after(roll, move), futures) })
}

pub fn choose(forecasts: [Forecast]) -> Move {
  require not forecasts.is_empty()
  claim is_fastest(result, forecasts)

  best = forecasts.min_by(forecast => forecast.average_ms) else panic("there are no forecasts")
  best.move
}

// Whether this move has a forecast that no other beats.
pub spec fn is_fastest(move: Move, forecasts: [Forecast]) -> Bool {
  any chosen in forecasts {
    chosen.move == move and every other in forecasts { chosen.average_ms <= other.average_ms }
  }
}

// The seed is made from what's on the table, so the same position always gets the same move.
fn imagination_for(ramp: Ramp, roll: Face) -> Rng {
  var seed: Int = roll
  for section, drop in ramp.sections {
    invariant 0 < seed < 8 << (3 * section)

    seed = seed * 7 + (drop else 0)
  }

  random.new(-seed)
}

fn imagine(edit imagination: Rng, count: Size) -> List<Face> {
  claim result.size == count

  List.filled_by(count, _ => imagination.between(1, 6))
}

fn average_ms(course: Course, ramp: Ramp, futures: [List<Face>]) -> Int {
  require 1 <= futures.size <= Rival.newton.futures
  proved require every future in futures { future.size == ramp.rolls_left() }
  claim never panics

  futures.sum(future => play_out(course, ramp, future)) / futures.size
}

// Finishes the ramp well with these rolls, and gives its time. It starts with the steepest drops
// first, and swaps rolls until no swap helps. Those that are left over are the discards.
fn play_out(course: Course, ramp: Ramp, future: [Face]) -> RunMs {
  proved require future.size == ramp.rolls_left()
  claim never panics
  claim terminates

  var order = future.sorted().reversed()
  var best_ms = time_with(course, ramp, order)
  loop {
    earlier_ms = best_ms
    for first in 0..order.size - ramp.discards_left() {
      for second in first + 1..order.size {
        if order[first] == order[second] { continue }
        order.swap(first, second)
        swapped_ms = time_with(course, ramp, order)
        if swapped_ms < best_ms { best_ms = swapped_ms } else { order.swap(first, second) }
      }
    }

    if best_ms == earlier_ms { return best_ms }
  }
}

// The ramp's time if its empty sections took these rolls in order.
fn time_with(course: Course, ramp: Ramp, order: [Face]) -> RunMs {
  proved require order.size >= section_count - ramp.placed_count()
  claim never panics

  var energy = 0, total_ms = 0, used = 0
  for section, placed in ramp.sections {
    invariant 0 <= energy <= section * max_gain
    invariant -0xffff * section <= total_ms <= 0xffff * section
    invariant used == section - ramp.sections[..section].count(drop => drop is not none)

    crossing = physics.cross(course[section], placed else order[used], energy)
    if placed is none { used += 1 }
    energy = crossing.exit
    total_ms += crossing.net_ms()
  }

  total_ms
}
