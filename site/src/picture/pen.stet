// The few strokes that every picture is made of. Solid shapes get an outline of ink.
import browser
import math { tau }
import ../rules/geometry { Vector }
import ./colors

const outline_width = 1.8
const typeface = "ui-rounded, 'Trebuchet MS', 'DejaVu Sans', sans-serif"

// The size of names and degrees, unless the screen is small.
pub const usual_lettering = 13.0

pub data Pen { context: CanvasRenderingContext2D, lettering: F64 = usual_lettering }

// Draws with the origin moved to `place`. The angle is clockwise, as the canvas has it.
pub fn Pen.at(self, place: Vector, draw: fn(), scale: F64 = 1.0, angle: F64 = 0.0) {
  @context.save()
  @context.translate(place.x, place.y)
  @context.rotate(angle)
  @context.scale(scale, scale)
  draw()
  @context.restore()
}

pub fn Pen.faded(self, opacity: F64, draw: fn()) {
  if opacity <= 0.0 { return }
  @context.save()
  @context.global_alpha = @context.global_alpha * min(opacity, 1.0)
  draw()
  @context.restore()
}

pub data Area { left: F64, top: F64, width: F64, height: F64 }

pub fn Area.around(middle: Vector, width: F64, height: F64) -> Area {
  Area { left: middle.x - width / 2.0, top: middle.y - height / 2.0, width, height }
}

pub fn Area.middle(self) -> Vector { Vector { x: @left + @width / 2.0, y: @top + @height / 2.0 } }

pub fn Area.right(self) -> F64 { @left + @width }

pub fn Area.bottom(self) -> F64 { @top + @height }

pub fn Area.overlaps(self, other: Area) -> Bool {
  @left < other.right()
    and other.left < @right()
    and @top < other.bottom()
    and other.top < @bottom()
}

pub fn Pen.inside(self, area: Area, draw: fn()) {
  @context.save()
  @context.begin_path()
  @context.rect(area.left, area.top, area.width, area.height)
  @context.clip()
  draw()
  @context.restore()
}

// `path` is written as in SVG, here and in `wash` and `stroke`.
pub fn Pen.solid(self, path: Str, color: Str) {
  @wash(path, color)
  @stroke(path)
}

pub fn Pen.wash(self, path: Str, color: Str) {
  @context.fill_style = color
  @context.fill(Path2D(path), :nonzero)
}

pub fn Pen.stroke(self, path: Str, color: Str = colors.ink, width: F64 = outline_width) {
  @dip(color, width)
  @context.stroke(Path2D(path))
}

pub fn Pen.ball(self, x: F64, y: F64, radius: F64, color: Str) {
  @dot(x, y, radius, color)
  @ring(x, y, radius)
}

pub fn Pen.dot(self, x: F64, y: F64, radius: F64, color: Str) {
  @context.begin_path()
  @context.arc(x, y, radius, 0, tau)
  @context.fill_style = color
  @context.fill()
}

pub fn Pen.ring(
  self,
  x: F64,
  y: F64,
  radius: F64,
  color: Str = colors.ink,
  width: F64 = outline_width,
) {
  @context.begin_path()
  @context.arc(x, y, radius, 0, tau)
  @dip(color, width)
  @context.stroke()
}

pub fn Pen.block(self, x: F64, y: F64, width: F64, height: F64, corner: F64, color: Str) {
  @patch(x, y, width, height, corner, color)
  @dip(colors.ink, outline_width)
  @context.stroke()
}

pub fn Pen.patch(self, x: F64, y: F64, width: F64, height: F64, corner: F64, color: Str) {
  @context.begin_path()
  @context.round_rect(x, y, width, height, corner)
  @context.fill_style = color
  @context.fill()
}

// A patch at the origin that catches the light along its top.
pub fn Pen.glazed(self, width: F64, height: F64, color: Str) {
  @patch(0.0, 0.0, width, height, 5.0, color)
  glaze = @context.create_linear_gradient(0, 0, width * 0.4, height)
  glaze.add_color_stop(0, "rgb(255 255 255 / 0.5)")
  glaze.add_color_stop(0.45, "rgb(255 255 255 / 0)")
  glaze.add_color_stop(1, "rgb(120 70 110 / 0.06)")
  @context.fill_style = glaze
  @context.fill()
}

pub fn Pen.line(self, places: [Vector], color: Str, width: F64) {
  @context.begin_path()
  for place in places { @context.line_to(place.x, place.y) }
  @dip(color, width)
  @context.stroke()
}

pub fn Pen.dashed(self, dash: F64, gap: F64, draw: fn()) {
  @context.save()
  @context.set_line_dash([dash, gap])
  draw()
  @context.restore()
}

// The words are centered on the place.
pub fn Pen.write(self, words: Str, x: F64, y: F64, size: F64, color: Str = colors.ink) {
  @set_type_size(size)
  @context.text_align = :center
  @context.text_baseline = :middle
  @context.fill_style = color
  @context.fill_text(words, x, y)
}

// Words on a little enamel plate.
pub fn Pen.label(self, words: Str, x: F64, y: F64, color: Str, size: F64) {
  width = @width_of(words, size) + size * 1.1
  height = size * 1.5
  @block(x - width / 2.0, y - height / 2.0, width, height, height / 2.0, color)
  @write(words, x, y + 0.5, size)
}

pub fn Pen.width_of(self, words: Str, size: F64) -> F64 {
  @set_type_size(size)
  @context.measure_text(words).width
}

fn Pen.set_type_size(self, size: F64) { @context.font = "bold {size}px {typeface}" }

fn Pen.dip(self, color: Str, width: F64) {
  @context.stroke_style = color
  @context.line_width = width
  @context.line_cap = :round
  @context.line_join = :round
}
