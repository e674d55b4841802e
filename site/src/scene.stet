// What the picture shows at one moment, and where that falls on the canvas.
import ./columns
import ./outlook { assumed_drop }
import ./painter { Point }
import ./physics { Course }
import ./race { Race }
import ./ramp { Drops, Face, Ramp, Section, section_count }

// A `previewed` section shows the roll that you're about to put there.
pub type SlopeKind = empty | previewed | placed
pub data Slope { drop: F64, kind: SlopeKind }
pub data Track { slopes: List<Slope> }

pub fn Track.new(built: Ramp) -> Track {
  Track {
    slopes: built.sections.map(drop => Slope {
      drop: F64(drop else assumed_drop),
      kind: if drop is none { :empty } else { :placed },
    }),
  }
}

pub fn Track.preview(edit self, section: Section, roll: Face) {
  @slopes[section] = Slope { drop: F64(roll), kind: :previewed }
}

// How far the track has dropped, in meters, this many sections from the start.
pub fn Track.depth_at(self, along: F64) -> F64 {
  var depth = 0.0
  for i, slope in @slopes { depth += slope.drop * (along - F64(i)).clamp(0.0, 1.0) }
  depth
}

pub fn Track.depth(self) -> F64 { @slopes.sum(slope => slope.drop) }

// Pulls each slope back toward its earlier self, so that a track bends instead of jumping.
fn Track.trail(edit self, earlier: Track, lag: F64) {
  for i, before in earlier.slopes {
    gap = before.drop - @slopes[i].drop
    if gap.abs() > 0.01 { @slopes[i].drop += gap * lag }
  }
}

// Moves the end of one section down, and leaves the track's other joints where they are.
fn Track.lower_end(edit self, section: Section, meters: F64) {
  @slopes[section].drop += meters
  if section + 1 < section_count { @slopes[section + 1].drop -= meters }
}

pub data Scene {
  course: Course,
  yours: Track,
  rivals: Track,
  race: Race?,
  clock_ms: F64,
  best: Drops?,
}

pub fn Scene.trail(edit self, earlier: Scene, elapsed_ms: F64) {
  lag = (-elapsed_ms / 70.0).exp()
  @yours.trail(earlier.yours, lag)
  @rivals.trail(earlier.rivals, lag)
}

// Eases the rails a few pixels apart at each joint where they'd meet. Between two joints they then
// run side by side, or cross cleanly.
pub fn Scene.part_rails(edit self, camera: Camera) {
  // In a small picture, a wider gap could make a drop of 1 m seem to climb.
  least_gap = min(8.0, 1.25 * camera.pixels_per_meter)
  for section in 0..section_count {
    joint = F64(section + 1)
    gap = camera.on_track(@yours, joint).y - camera.far_lane().on_track(@rivals, joint).y
    if gap.abs() >= least_gap { continue }
    wanted = if gap < 0.0 { -least_gap } else { least_gap }
    meters = (wanted - gap) / 2.0 / camera.pixels_per_meter
    @yours.lower_end(section, meters)
    @rivals.lower_end(section, -meters)
  }
}

pub data Camera { width: F64, top: F64, pixels_per_meter: F64 }

// Heights are scaled so that the deepest track fits.
pub fn Scene.camera(self, width: F64, height: F64) -> Camera {
  (headroom, footroom, least_depth) = (48.0, 24.0, 28.0)
  var depth = max(least_depth, max(@yours.depth(), @rivals.depth()))
  if @best is some(drops) { depth = max(depth, drops.sum(drop => F64(drop))) }
  Camera { width, top: headroom, pixels_per_meter: (height - headroom - footroom) / depth }
}

// The rival's lane is behind yours and looks a little higher, so equal ramps both show.
pub fn Camera.far_lane(self) -> Camera { Camera { ..self, top: @top - 18.0 } }

pub fn Camera.point(self, along: F64, depth: F64) -> Point {
  Point(columns.x_at(@width, along), @top + depth * @pixels_per_meter)
}

pub fn Camera.on_track(self, track: Track, along: F64) -> Point {
  @point(along, track.depth_at(along))
}
