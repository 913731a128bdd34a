// Each piece is drawn about the origin.
import vectors { vec2 }
import ../rules/room { Furniture }
import ./colors
import ./pen { Pen }

pub fn draw_desk(pen: Pen) {
  pen.patch(-31.0, -20.0, 66.0, 28.0, 6.0, colors.shadow)
  pen.stroke("M-27 -6 V4 M27 -6 V4", width: 3.0)
  pen.block(-32.0, -31.0, 64.0, 27.0, 5.0, colors.wood)
  pen.block(-26.0, -26.0, 13.0, 16.0, 1.5, colors.paper)
  pen.stroke("M22 -25 l3 14", colors.berry, 2.5)
}

// The round table is just as wide as the space in which the piece stops a note.
pub fn draw_on_table(pen: Pen, piece: Furniture, radius: F64) {
  pen.dot(2.0, 5.0, radius, colors.shadow)
  pen.ball(0.0, 0.0, radius, "#cf9560")
  pen.dot(0.0, -1.0, radius - 5.0, "#efc795")
  pen.patch(-17.0, 22.0, 38.0, 9.0, 4.5, colors.shadow)
  draw(pen, piece)
}

pub fn draw(pen: Pen, piece: Furniture) {
  match piece {
    :globe => draw_globe(pen)
    :fern => draw_fern(pen)
    :fishbowl => draw_fishbowl(pen)
  }
}

fn draw_globe(pen: Pen) {
  pen.stroke("M12 -32 A27 27 0 0 1 -12 16 M0 19 V25", width: 3.5)
  pen.block(-13.0, 23.0, 26.0, 6.0, 3.0, colors.gold)
  pen.dot(0.0, -8.0, 22.0, "#7cc7ee")
  pen.wash(
    "M-17 -21 q9 -8 14 -3 q2 6 -5 9 q7 5 4 11 l-5 12 q-6 -7 -5 -15 q-8 -4 -3 -14 Z",
    "#57b884",
  )
  pen.wash("M5 -23 q9 -3 14 7 q-5 2 -2 8 q-2 10 -7 12 q-2 -8 -6 -12 q5 -6 1 -15 Z", "#57b884")
  pen.ring(0.0, -8.0, 22.0)
}

fn draw_fern(pen: Pen) {
  for i, lean in [-1.25, 1.25, -0.8, 0.8, -0.38, 0.38, 0.0] {
    pen.at(vec2(0.0, 8.0), angle: lean, draw: () => {
      pen.solid("M0 0 Q-14 -24 0 -42 Q14 -24 0 0 Z", if i % 4 < 2 { "#2f9e6e" } else { "#62c58c" })
      pen.stroke("M0 -6 V-33 M-4 -28 l4 4 l4 -4 M-4 -21 l4 4 l4 -4", colors.slate, 1.0)
    })
  }

  pen.solid("M-13 10 L-10 28 H10 L13 10 Z", "#e58462")
  pen.block(-16.0, 5.0, 32.0, 8.0, 3.0, "#e58462")
}

fn draw_fishbowl(pen: Pen) {
  bowl = "M-15 -23 A28 28 0 0 0 -12 26 H12 A28 28 0 0 0 15 -23 Z"
  pen.wash(bowl, "#eef9ff")
  pen.wash("M-26 -10 A28 28 0 0 0 -12 26 H12 A28 28 0 0 0 26 -10 Z", "#9bd8f3")
  pen.stroke(bowl)
  pen.block(-18.0, -27.0, 36.0, 5.0, 2.5, "#eef9ff")
  pen.solid("M-14 7 Q-4 -5 7 6 L15 0 V14 L7 8 Q-4 19 -14 7 Z", "#ff9440")
  pen.dot(-7.0, 5.5, 1.5, colors.ink)
  pen.ring(-17.0, -3.0, 2.0, "white", 1.2)
}
