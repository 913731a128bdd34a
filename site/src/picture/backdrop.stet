// The parts of the room that never change: its tiles, its wall and the empty board.
import math { tau }
import vectors { vec2 }
import ../rules/geometry { polar }
import ../rules/room
import ./colors
import ./layout { board, floor }
import ./pen { Area, Pen }

const grout = "#fffaf0"

pub fn draw(pen: Pen) {
  draw_wall(pen)
  draw_floor(pen)
  draw_rulers(pen)
  draw_board(pen)
  pen.at(vec2(80.0, 70.0), () => draw_clock(pen))
  pen.at(vec2(46.0, 128.0), () => draw_set_square(pen), angle: 0.08)
  pen.at(vec2(880.0, 28.0), () => draw_window(pen))
}

fn draw_wall(pen: Pen) {
  pen.patch(0.0, 0.0, layout.width, layout.height, 0.0, grout)
  rows = 12
  height = floor.top / F64(rows)
  for row in 0..rows {
    for column in 0..22 {
      left = 48.0 * F64(column) - 24.0 * F64(row % 2)
      draw_tile(pen, Area { left, top: height * F64(row), width: 48.0, height }, wall_enamel(row))
    }
  }
}

table wall_enamel(row: Int) -> Str {
  0..=8 => colors.pink
  9     => colors.butter
  else  => "#93d9be"
}

fn draw_floor(pen: Pen) {
  // The enamels are woven like gingham, which makes the tiles easy to count in twos.
  enamels = [colors.butter, colors.mint, colors.pink]
  for row in 0..room.depth {
    for column in 0..room.width {
      left = floor.left + layout.tile * F64(column)
      top = floor.top + layout.tile * F64(row)
      area = Area { left, top, width: layout.tile, height: layout.tile }
      draw_tile(pen, area, enamels[row % 2 + column % 2])
    }
  }

  pen.patch(0.0, floor.top, layout.width, 9.0, 0.0, colors.shadow)
}

fn draw_tile(pen: Pen, area: Area, enamel: Str) {
  (width, height) = (area.width - 2.5, area.height - 2.5)
  pen.at(vec2(area.left + 1.25, area.top + 1.25), () => {
    pen.glazed(width, height, enamel)
    pen.stroke("M5 {height - 1.0} H{width - 5.0} q4 0 4 -4 V5", "rgb(90 60 90 / 0.13)", 1.6)
    pen.stroke(
      "M5 {height * 0.3} V8 q0 -3 3 -3 H{width * 0.36} m5 0 h2",
      "rgb(255 255 255 / 0.85)",
      2.2,
    )
  })
}

// The skirting is numbered like the axes of a graph.
fn draw_rulers(pen: Pen) {
  inner = "H{floor.right()} V{floor.bottom()} H{floor.left} V{floor.top} Z"
  pen.solid(
    "M-2 {floor.top} V{layout.height + 2.0} H{layout.width + 2.0} V{floor.top} {inner}",
    colors.paper,
  )
  pen.stroke("M0 {floor.top} H{layout.width}")
  for x in 0..=room.width {
    place = layout.on_floor(room.spot(x, 0))
    pen.stroke("M{place.x} {place.y} v3")
    pen.write("{x}", place.x, place.y + 13.0, 12.0)
  }

  for y in 1..room.depth {
    place = layout.on_floor(room.spot(0, y))
    pen.stroke("M{floor.left} {place.y} h-3 M{floor.right()} {place.y} h3")
    pen.write("{y}", floor.left - 13.0, place.y, 12.0)
    pen.write("{y}", floor.right() + 13.0, place.y, 12.0)
  }
}

fn draw_board(pen: Pen) {
  pen.at(vec2(board.left, board.top), () => {
    pen.patch(-6.0, 0.0, board.width + 20.0, board.height + 22.0, 10.0, colors.shadow)
    pen.block(-10.0, -10.0, board.width + 20.0, board.height + 20.0, 10.0, colors.wood)
    pen.block(0.0, 0.0, board.width, board.height, 3.0, colors.slate)
    pen.wash("M90 0 h130 l-70 192 h-130 Z M240 0 h30 l-70 192 h-30 Z", "rgb(255 255 255 / 0.025)")
    ruling = "rgb(255 255 255 / 0.14)"
    for x in 1..28 {
      pen.stroke("M{F64(x) * layout.square} 1 V{board.height - 1.0}", ruling, 1.0)
    }

    for y in 1..8 {
      pen.stroke("M1 {F64(y) * layout.square} H{board.width - 1.0}", ruling, 1.0)
    }

    pen.block(-18.0, board.height + 6.0, board.width + 36.0, 9.0, 4.0, "#cf9560")
    pen.block(6.0, board.height + 1.0, 20.0, 5.0, 2.0, colors.pink)
    pen.block(board.width - 36.0, board.height - 4.0, 34.0, 10.0, 3.0, colors.butter)
  })
}

// It's always five to three.
fn draw_clock(pen: Pen) {
  pen.dot(3.0, 5.0, 39.0, colors.shadow)
  pen.ball(0.0, 0.0, 39.0, "#93d9be")
  pen.ball(0.0, 0.0, 31.0, colors.paper)
  for hour in 0..12 {
    angle = F64(hour) * tau / 12.0
    pen.line([polar(24.0, angle), polar(27.0, angle)], colors.ink, 1.5)
  }

  pen.stroke("M-11 -19 L0 0 L15 -1", width: 3.0)
  pen.dot(0.0, 0.0, 3.0, colors.berry)
}

fn draw_set_square(pen: Pen) {
  outline = "M0 0 V78 H78 Z M14 34 L44 64 H14 Z"
  pen.at(vec2(3.0, 4.0), () => pen.wash(outline, colors.shadow))
  pen.solid(outline, colors.gold)
  for notch in 1..8 { pen.stroke("M{notch * 9} 78 v-5", width: 1.2) }
}

fn draw_window(pen: Pen) {
  pen.wash("M4 175 V55 a50 50 0 0 1 100 0 V175 Z", colors.shadow)
  pen.solid("M0 170 V50 a50 50 0 0 1 100 0 V170 Z", colors.paper)
  pen.wash("M9 162 V50 a41 41 0 0 1 82 0 V162 Z", "#bfe5f7")
  pen.dot(70.0, 38.0, 11.0, colors.gold)
  pen.wash("M18 96 a8 8 0 0 1 4 -15 a12 12 0 0 1 23 -3 a9 9 0 0 1 12 18 Z", "white")
  pen.wash("M9 162 V140 q22 -20 44 -2 q20 -18 38 -8 V162 Z", "#7ccba4")
  pen.stroke("M9 162 V50 a41 41 0 0 1 82 0 V162 Z M50 9 V162 M9 60 H91 M9 112 H91")
  pen.block(-7.0, 168.0, 114.0, 9.0, 4.0, colors.paper)
}
