// The teacher's figures, measured in squares from the middle of the board.
import math { pi, tau }
import vectors { vec2 }
import ./figure { Figure, plotted, ruled }
import ./geometry { polar }

pub fn line() -> Figure { Figure([ruled([(-10.0, -2.0), (10.0, 2.0)])]) }

pub fn circle() -> Figure { Figure([[plotted(-pi, pi, angle => polar(3.5, angle))]]) }

pub fn triangle() -> Figure {
  Figure([ruled([(-4.0, -3.0), (4.0, -3.0), (4.0, 3.0), (-4.0, -3.0)])])
}

// This one is drawn clockwise, so its corners snap to the right.
pub fn square() -> Figure {
  Figure([ruled([(-3.0, -3.0), (-3.0, 3.0), (3.0, 3.0), (3.0, -3.0), (-3.0, -3.0)])])
}

pub fn wave() -> Figure {
  Figure([[plotted(-13.0, 13.0, x => vec2(x, 2.5 * (x * tau / 12.0).cos()))]])
}

pub fn battlements() -> Figure {
  narrow_tower = [(-11.0, -2.0), (-8.0, -2.0), (-8.0, 0.0), (-5.0, 0.0), (-5.0, -2.0)]
  wide_tower = [(0.0, -2.0), (0.0, 2.0), (7.0, 2.0), (7.0, -2.0), (11.0, -2.0)]
  Figure([ruled(narrow_tower[..] + wide_tower[..])])
}

pub fn spiral() -> Figure {
  Figure([[plotted(0.0, 2.0, turns => polar(0.7 + 1.8 * turns, turns * tau) + vec2(0.0, 0.45))]])
}

pub fn star() -> Figure {
  tips = List.filled_by(6, i => polar(3.9, pi / 2.0 + F64(i) * tau * 0.4))
  Figure([ruled(tips.map(tip => (tip.x, tip.y - 0.35)))])
}

pub fn figure_eight() -> Figure {
  Figure([[plotted(0.0, tau, t => vec2(-6.3 * t.sin(), -2.8 * (2.0 * t).sin()))]])
}

pub fn loops() -> Figure {
  Figure([[plotted(-2.0 * pi, 2.0 * pi, t => vec2(t * 6.0 / tau - 3.3 * t.sin(), 2.5 * t.cos()))]])
}

// Most of these dashes are too short to carry a note to anyone.
pub fn dotted_line() -> Figure {
  Figure([
    ruled([(-11.0, -2.0), (-10.5, -2.0)]),
    ruled([(-9.5, -2.0), (-9.0, -2.0)]),
    ruled([(-8.0, -2.0), (-4.0, -2.0)]),
    ruled([(-3.0, -2.0), (-2.5, -2.0)]),
    ruled([(-1.5, -2.0), (-1.0, -2.0)]),
    ruled([(0.0, -2.0), (5.0, -2.0), (5.0, 2.0)]),
    ruled([(6.0, 2.0), (6.5, 2.0)]),
    ruled([(7.5, 2.0), (8.0, 2.0)]),
    ruled([(9.0, 2.0), (9.5, 2.0)]),
    ruled([(10.5, 2.0), (11.0, 2.0)]),
  ])
}

pub fn heart() -> Figure {
  Figure([[plotted(0.0, pi, t => heart_at(t)), plotted(pi, tau, t => heart_at(t))]])
}

fn heart_at(t: F64) -> geometry.Vector {
  height = 13.0 * t.cos() - 5.0 * (2.0 * t).cos() - 2.0 * (3.0 * t).cos() - (4.0 * t).cos()
  vec2(-17.0 * t.sin().powi(3), height + 2.5) * 0.24
}
