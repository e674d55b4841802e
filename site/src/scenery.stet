// What's behind the ramps: the evening sky, the hills and the course's markings.
import random
import ./colors { Color, from_hex }
import ./columns
import ./painter { Painter, Point, rectangle }
import ./physics { Course }
import ./ramp { section_count }
import ./scene { Camera }

const sky = [
  colors.card,
  from_hex(0x262659),
  from_hex(0x553374),
  from_hex(0xb0566f),
  from_hex(0xe08a68),
]

pub fn paint(canvas: Painter, camera: Camera, course: Course) {
  canvas.wash(rectangle(Point(0.0, 0.0), canvas.width, canvas.height), sky)
  paint_stars_and_moon(canvas)
  paint_hills(canvas, 0.66, from_hex(0x45306a))
  paint_hills(canvas, 0.76, from_hex(0x2e2554))
  paint_hills(canvas, 0.88, from_hex(0x1d1a3f))
  paint_marks(canvas, course)
  paint_depths(canvas, camera)
  paint_finish_line(canvas)
}

fn paint_stars_and_moon(canvas: Painter) {
  var rng = random.new(1696)
  for _ in 0..70 {
    (across, down) = (rng.float(), rng.float() * 0.5)
    star = Point(across * canvas.width, down * canvas.height)
    canvas.disc(star, 0.4 + 0.8 * rng.float(), colors.white.faded(0.6 - down))
  }

  radius = 6.0 + canvas.width / 70.0
  moon = Point(columns.x_at(canvas.width, 7.45), 4.0 * radius)
  canvas.glow(moon, 4.0 * radius, colors.white.faded(0.16))
  canvas.disc(moon, radius, from_hex(0xd9d6ee))
  for (right, down, size) in [(-0.3, -0.3, 0.24), (0.35, 0.1, 0.17), (-0.1, 0.5, 0.13)] {
    canvas.disc(moon.moved(right * radius, down * radius), size * radius, from_hex(0xbdb9dd))
  }
}

// `level` is how far down the canvas the ridge lies. It also gives each ridge its own shape.
fn paint_hills(canvas: Painter, level: F64, color: Color) {
  ridge = List.filled_by(61, i => {
    x = canvas.width * F64(i) / 60.0
    rise = 0.05 * (x / 130.0 + level * 40.0).sin() + 0.02 * (x / 47.0 + level * 90.0).sin()
    Point(x, (level + rise) * canvas.height)
  })

  canvas.polygon(ridge + [Point(canvas.width, canvas.height), Point(0.0, canvas.height)], color)
}

// A marked section is lit from above, in the color of its sign.
fn paint_marks(canvas: Painter, course: Course) {
  for section, surface in course {
    corner = Point(columns.x_at(canvas.width, F64(section)), 0.0)
    canvas.line([corner, corner.moved(0.0, canvas.height)], colors.white.faded(0.05))
    tint = match surface {
      :smooth => continue
      :rough => colors.rough
      :slow(_) => colors.slow
    }

    band = rectangle(corner, columns.section_width(canvas.width), canvas.height)
    canvas.wash(band, [tint.faded(0.2), tint.faded(0.08), tint.faded(0.03)])
    canvas.line(band[..2], tint, width: 4.0)
  }
}

fn paint_depths(canvas: Painter, camera: Camera) {
  for meters in [10, 20, 30, 40] {
    left = camera.point(0.0, F64(meters))
    if left.y > canvas.height - 8.0 { return }
    canvas.line([left, camera.point(F64(section_count), F64(meters))], colors.white.faded(0.06))
    canvas.label("{meters}m", Point(left.x / 2.0, left.y), colors.white.faded(0.7), size: 10)
  }
}

fn paint_finish_line(canvas: Painter) {
  (left, side) = (columns.x_at(canvas.width, F64(section_count)), 6.0)
  for row in 0..(canvas.height / side).ceil().to_int_clamped() {
    corner = Point(left + F64(row % 2) * side, F64(row) * side)
    shade = colors.white.faded(0.7 * corner.y / canvas.height)
    canvas.polygon(rectangle(corner, side, side), shade)
  }
}
