// The fastest ramp that someone who knew every roll could have built. It's only shown after the
// race, and the rival doesn't use it.
import ./deal { Rolls }
import ./physics { Course, Energy }
import ./ramp { Drops, Face, section_count }

pub fn fastest_ramp(course: Course, rolls: Rolls) -> Drops {
  var search = Search { course, unused: rolls.sorted() }
  search.extend(0, 0)
  search.best
}

type Search {
  course: Course,
  unused: List<Face>,
  drops: List<Face> = [],
  best: List<Face> = [],
  best_ms: Int? = none,
}

// Tries every way to go on from `drops`. `unused` is sorted, so equal rolls are tried just once.
fn Search.extend(edit self, energy: Energy, elapsed_ms: Int) {
  if @drops.size == section_count {
    if @best_ms is some(best_ms) and best_ms <= elapsed_ms { return }
    @best = @drops
    @best_ms = elapsed_ms
    return
  }

  for i in 0..@unused.size {
    if i > 0 and @unused[i] == @unused[i - 1] { continue }
    drop = @unused.remove(i)
    crossing = physics.cross(@course[@drops.size], drop, energy)
    @drops.push(drop)
    @extend(crossing.exit, elapsed_ms + crossing.net_ms())
    _ = @drops.pop()
    @unused.insert(i, drop)
  }
}
