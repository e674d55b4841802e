// The graph of where the time was won, which is drawn as the balls go.
import browser
import ./colors
import ./columns
import ./lead { Sample }
import ./painter { Painter, Point }
import ./playback
import ./race { Race }
import ./ramp { section_count }
import ./session
import ./words

live known_until = if session.race is some(race) {
  lead.known_until(race, playback.clock_ms)
} else {
  0.0
}

pub view Graph(shown: Race) {
  player = session.player

  <figure class.opening={not playback.has_result}>
    <figcaption>
      <span class="title">
        <b>"Where the time was won"</b>
        <span class="wide-only">" · the lead, and {player.possessive()} gain in each section"</span>
      </span>
      <span class="you">"▲ {player.title()} ahead"</span>
      <span class="rival">"▼ {session.current.rival.title()} ahead"</span>
    </figcaption>
    <canvas
      id="graph"
      role="img"
      aria-label="The lead along the course, in seconds"
      on.mount={await follow_race(element, lead.samples(shown))}
    ></canvas>
    <ol aria-label="Seconds that {player.mention()} gained in each section">
      for section in 0..section_count {
        gain_ms = shown.gain_ms(section)
        if F64(section + 1) <= @known_until {
          <li class="gain" class.you={gain_ms > 0} class.rival={gain_ms < 0}>
            {words.signed(gain_ms)}
          </li>
        }
      }
    </ol>
  </figure>
}

// The race is fixed, so all that changes in the picture is how far along the course it's known.
fn follow_race(element: HTMLCanvasElement, samples: List<Sample>) {
  await painter.keep_painted(
    element,
    @known_until,
    (_, _) => @known_until,
    (canvas, reach) => paint(canvas, samples.filter(sample => sample.along <= reach)),
  )
}

// `most_ms` is the lead at the top of the graph, and `least_ms` is the one at the bottom.
data Axes { width: F64, height: F64, most_ms: F64, least_ms: F64 }

// The axes only fit what has happened so far, so they don't give away the ending.
fn Axes.new(canvas: Painter, samples: [Sample]) -> Axes {
  step_ms = 50.0
  var most = 1.0, least = -1.0
  for sample in samples {
    most = max(most, (sample.lead_ms / step_ms).ceil())
    least = min(least, (sample.lead_ms / step_ms).floor())
  }

  Axes {
    width: canvas.width,
    height: canvas.height,
    most_ms: most * step_ms,
    least_ms: least * step_ms,
  }
}

fn Axes.point(self, along: F64, lead_ms: F64) -> Point {
  margin = 8.0
  share = (@most_ms - lead_ms) / (@most_ms - @least_ms)
  Point(columns.x_at(@width, along), margin + share * (@height - 2.0 * margin))
}

fn paint(canvas: Painter, samples: [Sample]) {
  axes = Axes(canvas, samples)
  paint_grid(canvas, axes)

  latest = samples.last() else return
  foot = axes.point(latest.along, 0.0)
  ahead = samples.map(sample => axes.point(sample.along, max(sample.lead_ms, 0.0)))
  behind = samples.map(sample => axes.point(sample.along, min(sample.lead_ms, 0.0)))
  canvas.polygon(ahead + [foot], colors.you.faded(0.75))
  canvas.polygon(behind + [foot], colors.rival.faded(0.75))

  curve = samples.map(sample => axes.point(sample.along, sample.lead_ms))
  canvas.line(curve, colors.white, width: 2.0)
  canvas.disc(axes.point(latest.along, latest.lead_ms), 4.0, colors.white)
}

fn paint_grid(canvas: Painter, axes: Axes) {
  for edge in 0..=section_count {
    ends = [axes.point(F64(edge), axes.most_ms), axes.point(F64(edge), axes.least_ms)]
    canvas.line(ends, colors.white.faded(0.08))
  }

  canvas.line([axes.point(0.0, 0.0), axes.point(F64(section_count), 0.0)], colors.muted)
  for lead_ms in [axes.most_ms, axes.least_ms] {
    text = (lead_ms.abs() / 1000.0).to_fixed(2) + (if canvas.is_narrow() { "" } else { "s" })
    edge = axes.point(0.0, lead_ms)
    color = if lead_ms > 0.0 { colors.you } else { colors.rival }
    canvas.label(text, Point(edge.x / 2.0, edge.y), color, size: 10)
  }
}
