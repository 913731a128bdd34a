// Miss Tangent is too short for her board, so she draws with chalk on a long brass pointer. That
// also keeps her from standing in front of the figure.
import vectors { vec2 }
import ../rules/figure { Figure, ticks_poised }
import ../rules/geometry { Vector }
import ./colors
import ./layout { on_board }
import ./pen { Pen }

const skin = "#f3c9a8"
const hair = "#d5d0e0"
const dress = "#7d5ba6"
const head_height = 240.0

pub fn place(figure: Figure, tick: Int) -> Vector {
  // She follows the chalk's average over a second and a half, so that corners don't jerk her about.
  var total = 0.0
  for offset in -90..90 {
    total += on_board(figure.marks[(tick + offset).floor_mod(figure.marks.size)].at).x
  }

  vec2(total / 180.0 - 70.0, head_height)
}

pub fn draw(pen: Pen, figure: Figure, tick: Int, is_facing_class: Bool) {
  head = place(figure, tick)
  mark = figure.marks[tick]
  hover = if mark.hand == :poised { F64(ticks_poised - tick) * 0.2 } else { 0.0 }
  tip = if is_facing_class {
    vec2(44.0, -24.0)
  } else {
    on_board(mark.at) - head + vec2(0.0, hover)
  }

  pen.at(head, () => {
    draw_arm(pen, tip)
    draw_body(pen, stride: (head.x / 7.0).sin())
    if is_facing_class { draw_front(pen) } else { draw_back(pen) }
  })
}

fn draw_arm(pen: Pen, tip: Vector) {
  shoulder = vec2(12.0, 25.0)
  elbow = vec2(30.0, 26.0)
  way = (tip - elbow).normalize_or_zero()
  hand = elbow + way * 19.0
  pen.line([hand, tip - way * 11.0], colors.ink, 4.6)
  pen.line([hand, tip - way * 11.0], "#e0b04e", 2.2)
  pen.line([tip - way * 10.0, tip], colors.chalk, 5.5)
  pen.line([shoulder, elbow, hand], colors.ink, 11.0)
  pen.line([shoulder, elbow, hand], dress, 7.6)
  pen.ball(hand.x, hand.y, 5.0, skin)
}

fn draw_body(pen: Pen, stride: F64) {
  pen.patch(-28.0, 72.0, 56.0, 12.0, 6.0, colors.shadow)
  pen.stroke("M-8 64 V{76.0 + stride * 2.0} h-3 M8 64 V{76.0 - stride * 2.0} h3", width: 5.0)
  akimbo = "M-12 25 L-27 35 L-15 44"
  pen.stroke(akimbo, width: 11.0)
  pen.stroke(akimbo, dress, 7.6)
  pen.solid("M-14 20 Q0 14 14 20 L13 41 L24 66 Q0 73 -24 66 L-13 41 Z", dress)
  pen.block(-14.0, 39.0, 28.0, 5.0, 2.0, colors.gold)
}

fn draw_back(pen: Pen) {
  pen.ball(0.0, 0.0, 19.0, hair)
  pen.stroke("M-12 11 Q-13 0 -7 -7 M0 15 V-3 M12 11 Q13 0 7 -7", "#a59db8", 1.3)
  draw_bun(pen, -13.0)
}

fn draw_front(pen: Pen) {
  draw_bun(pen, -20.0)
  pen.solid("M-10 18 L-6 28 L0 21 L6 28 L10 18 Z", colors.paper)
  pen.ball(0.0, 0.0, 19.0, skin)
  pen.solid("M-19 0 A19 19 0 0 1 19 0 Q12 -11 0 -13 Q-12 -11 -19 0 Z", hair)
  pen.solid("M-2 2 Q-3 9 -10 8 Q-16 7 -18 -3 Z M2 2 Q3 9 10 8 Q16 7 18 -3 Z", "white")
  pen.dot(-8.0, 3.6, 2.1, colors.ink)
  pen.dot(8.0, 3.6, 2.1, colors.ink)
  pen.stroke("M-2 2 H2")
  pen.stroke("M-4 13.5 Q0 11.5 4 13.5", colors.berry, 2.4)
}

fn draw_bun(pen: Pen, y: F64) {
  pen.stroke("M-16 {y + 2.0} l32 -8", colors.berry, 3.0)
  pen.ball(0.0, y, 9.5, hair)
}
