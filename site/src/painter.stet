// The few shapes that the pictures are made of.
import browser
import math { tau }
import ./colors { Color }

pub data Point { x: F64, y: F64 }

pub fn Point.new(x: F64, y: F64) -> Point { Point { x, y } }

pub fn Point.moved(self, right: F64, down: F64) -> Point { Point(@x + right, @y + down) }

pub fn Point.toward(self, other: Point, share: F64) -> Point {
  @moved((other.x - @x) * share, (other.y - @y) * share)
}

// When the browser restarts its graphics, it gives each canvas back blank.
var wipe_count = 0

task count_wipes {
  // The event doesn't bubble, so it's heard on its way down.
  document.on_contextrestored(_ => @wipe_count += 1, capture: true)
}

// What a canvas is painted on, so a new one has to be painted again. Its size is in CSS pixels, and
// `pixel_ratio` is how many of the screen's pixels go across each.
data Sheet { width: F64, height: F64, pixel_ratio: F64, wipe_count: Int }

fn sheet_of(canvas: HTMLCanvasElement) -> Sheet {
  Sheet {
    width: F64(canvas.client_width),
    height: F64(canvas.client_height),
    pixel_ratio: window.device_pixel_ratio,
    wipe_count: @wipe_count,
  }
}

pub type Painter {
  pen: CanvasRenderingContext2D,
  pub readonly width: F64,
  pub readonly height: F64,
}

// Paints only when the picture or its sheet has changed, so a still one costs next to nothing. At
// each frame, `advance` is given the last picture and the milliseconds since, and gives the next.
pub fn keep_painted<Picture: Equal + Copy + Owned>(
  element: HTMLCanvasElement,
  take first: Picture,
  advance: fn(Picture, F64) -> Picture,
  paint: fn(Painter, Picture),
) {
  var shown = first
  var shown_sheet: Sheet? = none
  var last_frame = 0.0
  loop {
    now = await Window.next_frame()
    next = advance(shown, now - last_frame)
    last_frame = now

    sheet = sheet_of(element)
    if next == shown and sheet == shown_sheet { continue }

    // If the browser has no pen to give, the page does without, and asks again at the next change.
    if prepare(element, sheet) is some(canvas) { paint(canvas, next) }
    shown = next
    shown_sheet = sheet
  }
}

// Wipes the canvas, and gives it as many pixels as it covers on the screen.
fn prepare(canvas: HTMLCanvasElement, sheet: Sheet) -> Painter? {
  Sheet { width, height, pixel_ratio, .. } = sheet
  canvas.width = (width * pixel_ratio).round().to_int_clamped(1, 16_384)
  canvas.height = (height * pixel_ratio).round().to_int_clamped(1, 16_384)
  pen = try canvas.get_context("2d")
  pen.scale(pixel_ratio, pixel_ratio)
  pen.line_cap = :round
  pen.line_join = :round
  pen.text_baseline = :middle
  Painter { pen, width, height }
}

pub fn Painter.is_narrow(self) -> Bool { @width < 600.0 }

pub fn Painter.line(
  self,
  points: [Point],
  color: Color,
  width: F64 = 1.0,
  is_dashed: Bool = false,
) {
  @pen.set_line_dash([2.0 * width, if is_dashed { 3.0 * width } else { 0.0 }])
  @pen.stroke_style = color.css()
  @pen.line_width = width
  @trace_path(points)
  @pen.stroke()
}

pub fn Painter.polygon(self, points: [Point], color: Color) {
  @pen.fill_style = color.css()
  @trace_path(points)
  @pen.fill()
}

// Fills a polygon with colors that blend from its top to its bottom.
pub fn Painter.wash(self, points: [Point], shades: [Color]) {
  var top = @height, bottom = 0.0
  for point in points { (top, bottom) = (min(top, point.y), max(bottom, point.y)) }
  blend = @pen.create_linear_gradient(0, top, 0, bottom)
  for i, shade in shades {
    blend.add_color_stop(F64(i) / F64(shades.size - 1), shade.css())
  }

  @pen.fill_style = blend
  @trace_path(points)
  @pen.fill()
}

pub fn Painter.disc(self, center: Point, radius: F64, color: Color) {
  @pen.fill_style = color.css()
  @pen.begin_path()
  @pen.arc(center.x, center.y, radius, 0, tau)
  @pen.fill()
}

pub fn Painter.glow(self, center: Point, radius: F64, color: Color) {
  blend = @pen.create_radial_gradient(center.x, center.y, 0, center.x, center.y, radius)
  blend.add_color_stop(0, color.css())
  blend.add_color_stop(1, color.faded(0.0).css())
  @pen.fill_style = blend
  @pen.fill_rect(center.x - radius, center.y - radius, 2.0 * radius, 2.0 * radius)
}

pub fn Painter.label(
  self,
  text: Str,
  at: Point,
  color: Color,
  size: Int = 11,
  align: CanvasTextAlign = :center,
) {
  @pen.font = "600 {size}px system-ui, sans-serif"
  @pen.text_align = align
  @pen.fill_style = color.css()
  @pen.fill_text(text, at.x, at.y)
}

fn Painter.trace_path(self, points: [Point]) {
  @pen.begin_path()
  for point in points { @pen.line_to(point.x, point.y) }
}

pub fn rectangle(corner: Point, width: F64, height: F64) -> List<Point> {
  [corner, corner.moved(width, 0.0), corner.moved(width, height), corner.moved(0.0, height)]
}
