// A game's number decides its course and its rolls, so a game can be replayed or shared.
import random { Rng }
import ./physics { Course, SlowZone, Surface }
import ./ramp { Face, Section, max_discards, section_count }

pub const last_game_number = 999_999
pub const roll_count = section_count + max_discards

pub type GameNumber = Int where 1 <= it <= last_game_number

// Enough rolls to fill a ramp, even after every discard.
pub type Rolls = List<Face> where it.size == roll_count

pub fn rolls(number: GameNumber) -> Rolls {
  claim never panics

  var dice = random.stream(number, 0)
  List.filled_by(roll_count, _ => dice.between(1, 6))
}

// A course has two rough sections, and one or two slow zones.
pub fn course(number: GameNumber) -> Course {
  claim never panics

  var rng = random.stream(number, 1)
  var surfaces: Course = List.filled(section_count, Surface.smooth)

  // Slow zones stop short of the end, which leaves a ball room to leap ahead by its bonus.
  slow_sections = rng.sample([1, 2, 3, 4, 5], 2)[..rng.between(1, 2)]
  unmarked = [1, 2, 3, 4, 5, 6].filter(section => not slow_sections.has(section))
  for section in rng.sample(unmarked, 2) { surfaces[section] = :rough }
  for section in slow_sections {
    bonus_ms = u16(50 * rng.between(3, 6))
    surfaces[section] = :slow(SlowZone { limit: tempting_limit(surfaces, section), bonus_ms })
  }

  surfaces
}

// The limit is about what a ramp reaches if it starts steeply and then holds back. A lower one
// would rule out a steep start, and no bonus is worth that.
fn tempting_limit(surfaces: Course, section: Section) -> u8 {
  restrained = physics.run(surfaces, [6, 2, 2, 3, 3, 3, 3, 3])
  u8(physics.speed_mm_per_s(restrained.crossings[section].exit) / 1000)
}
