// Paints a track on its trestle.
import ./colors { Color }
import ./painter { Painter, Point }
import ./physics { Course }
import ./ramp { Drops }
import ./scene { Camera, Track }

pub fn paint(canvas: Painter, camera: Camera, track: Track, color: Color) {
  start = camera.on_track(track, 0.0)
  canvas.line([start.moved(-18.0, 0.0), start], color, width: 4.0)

  for section, slope in track.slopes {
    (from, to) = ends(camera, track, section)
    match slope.kind {
      :empty => canvas.line([from, to], color.faded(0.65), width: 2.0, is_dashed: true)
      :previewed => paint_rail(canvas, from, to, colors.white)
      :placed => paint_rail(canvas, from, to, color)
    }

    canvas.disc(to, 3.5, color)
  }
}

// The trestles and teeth of both tracks go under both rails, so that they cover neither.
pub fn paint_trestles(canvas: Painter, camera: Camera, course: Course, track: Track, color: Color) {
  for section, slope in track.slopes {
    if slope.kind != :placed { continue }
    (from, to) = ends(camera, track, section)
    paint_trestle(canvas, from, to, color)
    if course[section] is :rough { paint_teeth(canvas, from, to) }
  }
}

pub fn paint_outline(canvas: Painter, camera: Camera, drops: Drops) {
  var corners = List<Point>()
  for i in 0..=drops.size {
    corners.push(camera.point(F64(i), drops[..i].sum(drop => F64(drop))))
  }

  canvas.line(corners, colors.white.faded(0.8), width: 1.5, is_dashed: true)
}

fn ends(camera: Camera, track: Track, section: Int) -> (Point, Point) {
  (camera.on_track(track, F64(section)), camera.on_track(track, F64(section + 1)))
}

fn paint_rail(canvas: Painter, from: Point, to: Point, color: Color) {
  canvas.line([from, to], color.faded(0.14), width: 11.0)
  canvas.line([from, to], color, width: 4.0)
}

fn paint_trestle(canvas: Painter, from: Point, to: Point, color: Color) {
  girder = 12.0
  canvas.line([from.moved(0.0, girder), to.moved(0.0, girder)], color.faded(0.5))
  canvas.line(zigzag(from, to, 20.0, girder), color.faded(0.5))

  (left_foot, right_foot) = (Point(from.x, canvas.height), Point(to.x, canvas.height))
  canvas.polygon([from, to, right_foot, left_foot], colors.card.faded(0.22))
  canvas.line([from, left_foot], color.faded(0.14), width: 2.0)
  canvas.line([to, right_foot], color.faded(0.14), width: 2.0)
}

fn paint_teeth(canvas: Painter, from: Point, to: Point) {
  canvas.polygon(zigzag(from, to, 9.0, -8.0), colors.rough)
}

// A line of triangles that are about `spacing` wide, and whose tips are `drop` below it.
fn zigzag(from: Point, to: Point, spacing: F64, drop: F64) -> List<Point> {
  steps = 2 * ((to.x - from.x) / spacing).round().to_int_clamped(1, 100)
  List.filled_by(steps + 1, i => from.toward(to, F64(i) / F64(steps)).moved(0.0, F64(i % 2) * drop))
}
