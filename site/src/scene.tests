import ./physics { Surface }

fn track_of(drops: Drops) -> Track {
  Track { slopes: drops.map(drop => Slope { drop: F64(drop), kind: :placed }) }
}

// The picture's width and height on a small phone, a tall phone and a desktop.
pub const sizes = [(350.0, 224.0), (350.0, 416.0), (920.0, 404.0)]

pub fn scene_of(yours: Drops, rivals: Drops) -> Scene {
  Scene {
    course: List.filled(8, Surface.smooth),
    yours: track_of(yours),
    rivals: track_of(rivals),
    race: none,
    clock_ms: 0.0,
    best: none,
  }
}

test "parted rails meet at no joint, hardly move, and still run downhill" (
  yours: Drops,
  rivals: Drops,
) {
  exact = scene_of(yours, rivals)
  for (width, height) in sizes {
    camera = exact.camera(width, height)
    var shown = copy exact
    shown.part_rails(camera)
    for joint in 0..=8 {
      near = camera.on_track(shown.yours, F64(joint)).y
      far = camera.far_lane().on_track(shown.rivals, F64(joint)).y
      expect (near - far).abs() > 3.9
      expect (near - camera.on_track(exact.yours, F64(joint)).y).abs() < 4.1
      expect (far - camera.far_lane().on_track(exact.rivals, F64(joint)).y).abs() < 4.1
    }

    expect (shown.yours.slopes + shown.rivals.slopes).all(slope => slope.drop > 0.2)
  }
}
