// Paints a ball, and the traces that it leaves on its way down.
import math { tau }
import ./colors { Color }
import ./motion { Leap }
import ./painter { Painter, Point }
import ./physics { Run }
import ./scene { Camera, Track }

const radius = 9.0
const outline = 1.5
const flash_every_ms = 250

pub data Lane { camera: Camera, track: Track, color: Color }

pub data Ball { center: Point, spin: F64, color: Color }

// Until there's a run, the ball waits at the top.
pub fn Lane.ball(self, run: read Run?, clock_ms: F64) -> Ball {
  along = if run is some(started) { motion.along_at(started, clock_ms) } else { 0.0 }
  Ball { center: @center(along), spin: along * 1.5 * tau - 2.2, color: @color }
}

// Where one ball would cover the other, the higher one rides over it. Neither moves along the
// course, so the lead looks the same.
pub fn parted(far: Ball, near: Ball) -> [Ball; 2] {
  (upper, lower) = if far.center.y <= near.center.y { (far, near) } else { (near, far) }
  (reach, across) = (2.0 * radius + outline, (upper.center.x - lower.center.x).abs())
  if across >= reach { return [upper, lower] }

  clear_y = lower.center.y - (reach * reach - across * across).sqrt()
  [Ball { ..upper, center: Point(upper.center.x, min(upper.center.y, clear_y)) }, lower]
}

pub fn Ball.paint(self, canvas: Painter) {
  canvas.disc(@center, radius + outline, colors.card)
  canvas.disc(@center, radius, @color)
  canvas.disc(@center.moved(5.0 * @spin.cos(), 5.0 * @spin.sin()), 2.2, colors.white)
}

pub fn Lane.paint_traces(self, canvas: Painter, run: Run, clock_ms: F64) {
  @paint_flashes(canvas, run, clock_ms)
  for leap in motion.leaps(run) {
    if leap.clock_ms <= clock_ms { @paint_leap(canvas, leap) }
  }

  @paint_tail(canvas, run, clock_ms)
  canvas.glow(@center(motion.along_at(run, clock_ms)), 3.5 * radius, @color.faded(0.45))
}

// The ball rests on top of the rail. Measuring the slope across a short span rounds the corners.
fn Lane.center(self, along: F64) -> Point {
  (behind, ahead) = (@camera.on_track(@track, along - 0.1), @camera.on_track(@track, along + 0.1))
  angle = (ahead.y - behind.y).atan2(ahead.x - behind.x)
  @camera.on_track(@track, along).moved(0.0, -(radius + 2.0) / angle.cos())
}

// As in a strobe photograph, the marks are further apart where the ball went faster.
fn Lane.paint_flashes(self, canvas: Painter, run: Run, clock_ms: F64) {
  for ms in 0..run.total_ms() by flash_every_ms {
    if F64(ms) >= clock_ms { return }
    canvas.disc(@center(motion.along_at(run, F64(ms))), 0.55 * radius, @color.faded(0.35))
  }
}

fn Lane.paint_tail(self, canvas: Painter, run: Run, clock_ms: F64) {
  for step in 1..16 {
    strength = 1.0 - F64(step) / 16.0
    center = @center(motion.along_at(run, clock_ms - F64(step) * 10.0))
    canvas.disc(center, radius * strength, @color.faded(0.3 * strength))
  }
}

fn Lane.paint_leap(self, canvas: Painter, leap: Leap) {
  (from, to) = (@center(leap.from), @center(leap.to))
  arc = List.filled_by(13, i => {
    share = F64(i) / 12.0
    from.toward(to, share).moved(0.0, -56.0 * share * (1.0 - share))
  })

  canvas.line(arc, colors.slow, width: 2.5)
  canvas.disc(to, 3.5, colors.slow)
}
