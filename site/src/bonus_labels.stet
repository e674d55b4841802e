// The labels of the bonuses that were paid. They keep clear of both rails, and of each other.
import ./colors { Color }
import ./columns
import ./motion { Leap }
import ./painter { Painter, Point }
import ./scene { Camera, Scene }
import ./words

const width = 56.0
const height = 16.0

pub data Label { leap: Leap, center: Point, color: Color }

pub fn laid_out(shown: Scene, camera: Camera) -> List<Label> {
  race = shown.race else return []
  leaps = motion.leaps(race.yours).map(leap => (leap, true))
    + motion.leaps(race.rivals).map(leap => (leap, false))

  var labels = List<Label>()
  for (leap, is_yours) in leaps.sorted_by(it => it.0.from.to_int_clamped()) {
    var center = beside_rails(shown, camera, leap.from, is_yours)

    // On a phone, a label is wider than a section. The rails run down to the right, so there's room
    // on the right above them, and on the left below them.
    for edit earlier in labels {
      overlap = earlier.center.x + width - center.x
      if overlap <= 0.0 or (earlier.center.y - center.y).abs() >= height { continue }
      is_above = center.y < camera.on_track(shown.yours, leap.from).y
      if is_above { center.x += overlap } else { earlier.center.x -= overlap }
    }

    labels.push(Label { leap, center, color: if is_yours { colors.you } else { colors.rival } })
  }

  labels
}

// The higher rail's label goes above both, with room for a ball, and the lower one's below both.
fn beside_rails(shown: Scene, camera: Camera, along: F64, is_yours: Bool) -> Point {
  x = columns.x_at(camera.width, along)
  half_span = width / 2.0 / columns.section_width(camera.width)
  (yours, rivals) = rail_levels(shown, camera, along)
  if is_yours == (yours < rivals) {
    (one, other) = rail_levels(shown, camera, along - half_span)
    Point(x, max(min(one, other) - 32.0, height))
  } else {
    (one, other) = rail_levels(shown, camera, along + half_span)
    Point(x, max(one, other) + height)
  }
}

fn rail_levels(shown: Scene, camera: Camera, along: F64) -> (F64, F64) {
  (camera.on_track(shown.yours, along).y, camera.far_lane().on_track(shown.rivals, along).y)
}

pub fn Label.paint(self, canvas: Painter) {
  reach = (width - height) / 2.0
  canvas.line([@center.moved(-reach, 0.0), @center.moved(reach, 0.0)], colors.card, width: height)
  canvas.label("−{words.bonus(@leap.bonus_ms)}", @center, @color, size: 12)
}
