// The fastest ramp that someone who knew every roll could have built. It's only shown after the
// race, and the rival doesn't use it.
import ./deal { Rolls, roll_count }
import ./physics { Course, Energy, max_gain }
import ./ramp { Drops, Face, Section, section_count }

part proofs/hindsight

pub fn fastest_ramp(course: Course, rolls: Rolls) -> Drops {
  // The search goes just nine calls deep.
  claim never panics except ["deep recursion"]
  claim terminates

  // The rolls make this ramp, and no faster one.
  claim is_made_from(result, rolls)
  claim every other: Drops {
    if is_made_from(other, rolls) { time_ms(course, result) <= time_ms(course, other) }
  }

  var search = Search { course, unused: rolls.sorted() }
  search.extend(0, 0)
  search.best
}

// Whether these rolls have enough of each face for these drops.
spec fn is_made_from(drops: [Face], rolls: [Face]) -> Bool {
  every face: Face { drops.count_of(face) <= rolls.count_of(face) }
}

spec fn time_ms(course: Course, drops: Drops) -> Int { physics.run(course, drops).total_ms() }

type Search {
  course: Course,
  unused: List<Face>,
  drops: List<Face> = [],
  best: List<Face> = [],
  best_ms: Int? = none,
}

// Tries every way to go on from `drops`. `unused` is sorted, so equal rolls are tried just once.
fn Search.extend(edit self, energy: Energy, elapsed_ms: Int) {
  spec start = old @drops
  spec rolls = old @drops + old @unused
  proved require @drops.size <= section_count and @drops.size + @unused.size == roll_count
  proved require energy <= @drops.size * max_gain and elapsed_ms.abs() <= @drops.size * 0xffff
  proved require every ramp: Drops {
    if begins_with(ramp, @drops) { arrives(@course, ramp, @drops.size, energy, elapsed_ms) }
  }

  decreases @unused.size
  claim never panics except ["deep recursion"]
  claim @course == old @course and @drops == old @drops and @unused == old @unused

  // The best so far only gives way to a ramp from these rolls that's no slower.
  claim @best_ms is not none
  claim @improves_on(old self, rolls)

  // No way to go on beats it.
  claim every other: Drops {
    if begins_with(other, start) and is_made_from(other, rolls) { @matches(other) }
  }

  if @drops.size == section_count {
    if @best_ms is some(best_ms) and best_ms <= elapsed_ms { return }
    @best = @drops
    @best_ms = elapsed_ms
    return
  }

  prove every other: Drops {
    if begins_with(other, start) and is_made_from(other, rolls) { @unused.has(other[start.size]) }
  } by {
    next_drop_is_unused(other, start, @unused)
  }

  for i in 0..@unused.size {
    invariant @course == old @course and @drops == old @drops and @unused == old @unused
    invariant i == 0 or @best_ms is not none
    invariant @improves_on(old self, rolls)
    invariant every other: Drops {
      if begins_with(other, start)
          and is_made_from(other, rolls)
          and @unused[..i].has(other[start.size]) {
        @matches(other)
      }
    }

    if i > 0 and @unused[i] == @unused[i - 1] { continue }
    drop = @unused.remove(i)
    crossing = physics.cross(@course[@drops.size], drop, energy)
    @drops.push(drop)
    prove every ramp: Drops {
      if begins_with(ramp, @drops) {
        arrives(@course, ramp, @drops.size, crossing.exit, elapsed_ms + crossing.net_ms())
      }
    } by {
      prove begins_with(ramp, start) and ramp[start.size] == drop
      goes_on(@course, ramp, start.size, energy, elapsed_ms)
    }

    @extend(crossing.exit, elapsed_ms + crossing.net_ms())
    _ = @drops.pop()
    @unused.insert(i, drop)
  }
}

// Whether the best so far is at least as fast as this ramp.
spec fn Search.matches(self, other: Drops) -> Bool {
  @best_ms is some(best_ms) and best_ms <= time_ms(@course, other)
}

spec fn Search.improves_on(self, earlier: Search, rolls: [Face]) -> Bool {
  if @best == earlier.best and @best_ms == earlier.best_ms { return true }
  best_ms = @best_ms else return false
  if earlier.best_ms is some(earlier_ms) and earlier_ms < best_ms { return false }
  @best.size == section_count and is_made_from(@best, rolls) and best_ms == time_ms(@course, @best)
}

// Whether a ball in a real race has this energy and this time after so many sections.
spec fn arrives(course: Course, drops: Drops, count: Int, energy: Int, elapsed_ms: Int) -> Bool {
  require 0 <= count <= section_count

  crossings = physics.run(course, drops).crossings
  energy == (if count == 0 { 0 } else { crossings[count - 1].exit })
    and elapsed_ms == crossings[..count].sum(crossing => crossing.net_ms())
}

spec fn begins_with(drops: [Face], start: [Face]) -> Bool {
  start.size <= drops.size and drops[..start.size] == start
}
