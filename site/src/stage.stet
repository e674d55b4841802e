// The canvas that shows the two ramps.
import browser
import ./colors
import ./columns
import ./painter { Extent, Painter }
import ./rails
import ./scene { Scene, Track }
import ./scenery
import ./session

pub view Stage() {
  <canvas
    id="stage"
    class.aiming={session.aim is not none}
    role="img"
    aria-label="The two ramps, seen from the side"
    on.mount={await keep_painted(element)}
    on.pointermove={session.point_at(columns.section_at(event.width, event.x))}
    on.pointerleave={session.point_at(none)}
    on.click={
      if columns.section_at(event.width, event.x) is some(section) { session.play(:place(section)) }
    }
  ></canvas>
}

// This only paints a frame that differs from the last, so a still picture costs next to nothing.
fn keep_painted(element: HTMLCanvasElement) {
  var shown = current_scene()
  var shown_extent: Extent? = none
  var last_frame = 0.0
  loop {
    now = await Window.next_frame()
    var next = current_scene()
    if not Window.matches_media("(prefers-reduced-motion: reduce)") {
      next.trail(shown, now - last_frame)
    }

    last_frame = now

    extent = painter.extent_of(element)
    if next == shown and extent == shown_extent { continue }
    if painter.prepare(element) is some(canvas) { paint(canvas, next) }
    shown = next
    shown_extent = extent
  }
}

fn current_scene() -> Scene {
  game = session.current
  var yours = Track(game.yours)
  if session.aim is some(section) and session.your_roll is some(roll) {
    yours.preview(section, roll)
  }

  Scene { course: game.course, yours, rivals: Track(game.rivals) }
}

fn paint(canvas: Painter, shown: Scene) {
  camera = shown.camera(canvas.width, canvas.height)
  scenery.paint(canvas, camera, shown.course)
  rails.paint(canvas, camera.far_lane(), shown.course, shown.rivals, colors.rival)
  rails.paint(canvas, camera, shown.course, shown.yours, colors.you)
}
