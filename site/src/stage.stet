// The canvas that shows the two ramps.
import browser
import ./balls { Lane }
import ./bonus_labels
import ./colors
import ./columns
import ./in_sight
import ./painter { Painter }
import ./playback
import ./rails
import ./scene { Scene, Track }
import ./scenery
import ./session

// The rows of dice above it give the keyboard and screen readers all that it shows and does.
pub view Stage() {
  if session.current.turns.is_empty() and session.your_roll is some(roll) {
    <p class="prompt"><span>"↑ Where will your {roll} go?"</span></p>
  }
  <canvas
    id={in_sight.stage_id}
    class.aiming={session.aim is not none}
    role="presentation"
    on.mount={await painter.keep_painted(element, current_scene(), next_scene, paint)}
    on.pointermove={session.aim_at(:pointer, columns.section_at(event.width, event.x))}
    on.pointerleave={session.aim_at(:pointer, none)}
    on.click={place_under(event)}
  ></canvas>
}

fn place_under(event: PointerEvent) {
  if columns.section_at(event.width, event.x) is some(section) {
    session.play_by_click(event, :place(section))
  }
}

// The tracks bend toward their new shapes, and don't jump.
fn next_scene(shown: Scene, elapsed_ms: F64) -> Scene {
  var next = current_scene()
  if not Window.matches_media("(prefers-reduced-motion: reduce)") { next.trail(shown, elapsed_ms) }
  next
}

fn current_scene() -> Scene {
  game = session.current
  var yours = Track(game.yours)
  if session.aim is some(section) and session.your_roll is some(roll) {
    yours.preview(section, roll)
  }

  Scene {
    course: game.course,
    yours,
    rivals: Track(game.rivals),
    race: session.race,
    clock_ms: playback.clock_ms,
    best: session.best_ramp,
  }
}

fn paint(canvas: Painter, take shown: Scene) {
  camera = shown.camera(canvas.width, canvas.height)
  shown.part_rails(camera)
  far = Lane { camera: camera.far_lane(), track: shown.rivals, color: colors.rival }
  near = Lane { camera, track: shown.yours, color: colors.you }

  scenery.paint(canvas, camera, shown.course)
  rails.paint_trestles(canvas, camera.far_lane(), shown.course, shown.rivals, colors.rival)
  rails.paint_trestles(canvas, camera, shown.course, shown.yours, colors.you)
  if shown.best is some(drops) { rails.paint_outline(canvas, camera, drops) }
  if shown.race is some(race) {
    far.paint_traces(canvas, race.rivals, shown.clock_ms)
    near.paint_traces(canvas, race.yours, shown.clock_ms)
  }

  rails.paint(canvas, camera.far_lane(), shown.rivals, colors.rival)
  rails.paint(canvas, camera, shown.yours, colors.you)
  for label in bonus_labels.laid_out(shown, camera) {
    if label.leap.clock_ms <= shown.clock_ms { label.paint(canvas) }
  }

  far_ball = far.ball(shown.race?.rivals, shown.clock_ms)
  near_ball = near.ball(shown.race?.yours, shown.clock_ms)
  for ball in balls.parted(far_ball, near_ball) { ball.paint(canvas) }
}
