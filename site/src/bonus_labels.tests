import ./physics { SlowZone }
import ./race { Race, filled_together }
import ./ramp { Drops }
import ./scene { scene_of, sizes }

// The sections that a slow zone can be dealt to.
type ZoneSection = Int where 1 <= it <= 5

test "every bonus has a label in the picture, which covers no rail and no other label" (
  yours: Drops,
  rivals: Drops,
  zones: [ZoneSection; 2],
) {
  for (canvas_width, canvas_height) in sizes {
    // No ball can break this limit.
    var shown = scene_of(yours, rivals)
    for zone in zones {
      shown.course[zone] = :slow(SlowZone { limit: 40, bonus_ms: 200 })
    }

    shown.race = Race(shown.course, yours, rivals, filled_together)
    camera = shown.camera(canvas_width, canvas_height)
    shown.part_rails(camera)

    centers = laid_out(shown, camera).map(label => label.center)
    expect centers.size == if zones[0] == zones[1] { 2 } else { 4 }
    for center in centers {
      expect 28.0 <= center.x <= canvas_width - 28.0 and 8.0 <= center.y <= canvas_height - 8.0
      expect centers.count(other => is_within(other, center, 55.9, 15.9)) == 1
      for step in 0..=80 {
        along = F64(step) / 10.0
        expect not is_within(camera.on_track(shown.yours, along), center, 28.0, 12.0)
        expect not is_within(camera.far_lane().on_track(shown.rivals, along), center, 28.0, 12.0)
      }
    }
  }
}

fn is_within(point: Point, center: Point, across: F64, down: F64) -> Bool {
  (point.x - center.x).abs() < across and (point.y - center.y).abs() < down
}
