// How a ball runs down a finished ramp. It's all in whole numbers, so that every browser gets the
// same times, and the sections' times add up exactly to the total.
import ./ramp { Drops, Face, section_count }

pub const section_width_m = 5
const gravity_mm_per_s2 = 9800

// A ball that stays within the limit, in meters a second, has the bonus taken off its time.
pub data SlowZone { limit: u8, bonus_ms: u16 }
pub type Surface = smooth | rough | slow(SlowZone)

// The surfaces of the sections, which are the same for both players.
pub type Course = List<Surface> where it.size == section_count

// The most energy that one section can add, which takes a six.
pub const max_gain = 6000

// A ball's energy is the height, in millimeters, that it would have to fall to reach its speed.
pub type Energy = Int where 0 <= it <= section_count * max_gain
type EntryEnergy = Int where 0 <= it <= (section_count - 1) * max_gain

// A time within one section. It has a bonus's range, so no sum of them can overflow.
type SectionMs = Int where 0 <= it <= 0xffff
pub type RunMs = Int where -section_count * 0xffff <= it <= section_count * 0xffff

// One ball's trip over one section. `bonus_ms` is what it earned there.
pub data Crossing {
  drop: Face,
  entry: EntryEnergy,
  exit: Energy,
  rolling_ms: SectionMs,
  bonus_ms: SectionMs,
}

pub fn Crossing.net_ms(self) -> Int { @rolling_ms - @bonus_ms }

pub fn speed_mm_per_s(energy: Energy) -> Int {
  // A fall of h gives v² = 2gh, and this is rounded down.
  claim result >= 0 and result * result <= 19_600 * energy < (result + 1) * (result + 1)

  (2 * gravity_mm_per_s2 * energy).isqrt()
}

// This is rounded to the nearest millimeter.
pub fn slope_length_mm(drop: Face) -> Int {
  spec squared = 5000 * 5000 + drop * drop * 1_000_000
  claim (2 * result - 1) * (2 * result - 1) <= 4 * squared < (2 * result + 1) * (2 * result + 1)

  half_millimeters = ((section_width_m * section_width_m + drop * drop) * 4_000_000).isqrt()
  (half_millimeters + 1) / 2
}

pub fn SlowZone.rewards(self, energy: Energy) -> Bool {
  limit_mm_per_s = Int(@limit) * 1000
  2 * gravity_mm_per_s2 * energy <= limit_mm_per_s * limit_mm_per_s
}

pub fn cross(surface: Surface, drop: Face, entry: Energy) -> Crossing {
  require entry <= (section_count - 1) * max_gain
  claim never panics

  // No ball gets stuck, and none gains more energy than its drop gives it.
  claim 0 < result.exit <= entry + drop * 1000

  // A rough section takes half of the ball's energy, and no other takes any.
  claim result.exit == (entry + drop * 1000) / (if surface is :rough { 2 } else { 1 })

  // A bonus is only paid in a slow zone, to a ball that enters and leaves within the limit.
  claim if result.bonus_ms != 0 {
    surface is :slow(zone)
      and speed_mm_per_s(entry) <= zone.limit * 1000
      and speed_mm_per_s(result.exit) <= zone.limit * 1000
  }

  // A ball that's under the limit is always paid in full.
  claim if surface is :slow(zone) and speed_mm_per_s(result.exit) < zone.limit * 1000 {
    result.bonus_ms == zone.bonus_ms
  }

  // At the limit itself, the exact speed decides, and a ball that's just on it is paid.
  claim if surface is :slow(zone) {
    is_within = 19_600 * result.exit <= zone.limit * zone.limit * 1_000_000
    result.bonus_ms == (if is_within { zone.bonus_ms } else { 0 })
  }

  gained = entry + drop * 1000
  exit = if surface is :rough { gained / 2 } else { gained }
  bonus_ms = if surface is :slow(zone) and zone.rewards(exit) { Int(zone.bonus_ms) } else { 0 }

  // A ball's speed changes steadily on a straight slope, so it averages that of the two ends.
  both_speeds = speed_mm_per_s(entry) + speed_mm_per_s(exit)
  rolling_ms = (2000 * slope_length_mm(drop) + both_speeds / 2) / both_speeds
  Crossing { drop, entry, exit, rolling_ms, bonus_ms }
}

// At the mean of its two speeds, a ball covers the slope in its time, to the nearest millisecond.
pub proof fn time_fits_the_slope(surface: Surface, drop: Face, entry: EntryEnergy) {
  spec crossing = cross(surface, drop, entry)
  spec twice_mean_speed = speed_mm_per_s(entry) + speed_mm_per_s(crossing.exit)
  claim 2 * (crossing.rolling_ms * twice_mean_speed - 2000 * slope_length_mm(drop)).abs()
    <= twice_mean_speed
}

// One ball's trip from a standstill to the finish.
pub data Run { crossings: List<Crossing> } where crossings.size == section_count

pub fn run(course: Course, drops: Drops) -> Run {
  claim never panics
  claim terminates
  claim every i in 0..section_count { result.crossings[i].drop == drops[i] }
  claim every i in 0..section_count {
    result.crossings[i] == cross(course[i], drops[i], result.crossings[i].entry)
  }

  // A ball starts from rest, and loses nothing at a corner.
  claim result.crossings[0].entry == 0
  claim every i in 1..section_count { result.crossings[i].entry == result.crossings[i - 1].exit }

  // These say what `cross` does to energy and bonuses, for proofs that compare two runs.
  claim every i in 0..section_count {
    gained = result.crossings[i].entry + drops[i] * 1000
    result.crossings[i].exit == (if course[i] is :rough { gained / 2 } else { gained })
  }

  claim every i in 0..section_count {
    (result.crossings[i].bonus_ms > 0)
      == (course[i] is :slow(zone) and zone.bonus_ms > 0 and zone.rewards(result.crossings[i].exit))
  }

  var crossings = List<Crossing>()
  for i, drop in drops {
    invariant crossings.size == i and energy_before(crossings, i) <= i * max_gain

    crossings.push(cross(course[i], drop, energy_before(crossings, i)))
  }

  Run { crossings }
}

fn energy_before(crossings: [Crossing], section: Int) -> Energy {
  if section == 0 { 0 } else { crossings[section - 1].exit }
}

pub fn Run.total_ms(self) -> Int {
  claim result == @crossings.sum(crossing => crossing.rolling_ms) - @bonus_ms()

  @crossings.sum(crossing => crossing.net_ms())
}

pub fn Run.bonus_ms(self) -> Int { @crossings.sum(crossing => crossing.bonus_ms) }

pub fn Run.length_mm(self) -> Int { @crossings.sum(crossing => slope_length_mm(crossing.drop)) }
