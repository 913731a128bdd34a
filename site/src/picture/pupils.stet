// Each pupil is drawn about the origin. Those in on the game have turned round in their chairs.
import math { pi }
import vectors { vec2 }
import ../rules/geometry { Vector, polar }
import ../rules/room { Pupil }
import ./colors
import ./pen { Pen }

pub type Mood = calm | eager | glad | sorry | sly | telling

type Hairdo = tuft | puffs | curls | bob | cap | plaits | parting
data Looks { skin: Text, hair: Text, hairdo: Hairdo, shirt: Text }

table looks_of(pupil: Pupil) -> Looks {
  :you             => Looks { skin: "#eab78f", hair: "#6b4430", hairdo: :tuft, shirt: "#5f86f0" }
  :mina            => Looks { skin: "#b87a52", hair: "#33222e", hairdo: :puffs, shirt: "#ffc933" }
  :otto            => Looks { skin: "#fbd9bf", hair: "#e8792f", hairdo: :curls, shirt: "#3cb48c" }
  :juno            => Looks { skin: "#f2cda0", hair: "#2c2b45", hairdo: :bob, shirt: "#ff9257" }
  :felix           => Looks { skin: "#cf9566", hair: "#35a6c9", hairdo: :cap, shirt: "#a98be0" }
  :prudence        => Looks { skin: "#fde0cd", hair: "#f2c14b", hairdo: :plaits, shirt: "#dc3568" }
  :cecil or :cyril => Looks { skin: "#f6d2b8", hair: "#8a5a3c", hairdo: :parting, shirt: "#dc3568" }
}

// `gaze` points at whatever they're watching.
pub fn draw(pen: Pen, pupil: Pupil, mood: Mood, gaze: Vector) {
  looks = looks_of(pupil)
  if mood is :eager | :glad {
    for side in [-1.0, 1.0] { draw_raised_arm(pen, looks, vec2(side * 29.0, -10.0)) }
  }

  if mood == :telling { draw_raised_arm(pen, looks, vec2(27.0, -36.0)) }
  draw_body(pen, looks.shirt)
  pen.at(vec2(0.0, -7.0), () => draw_head(pen, pupil, mood, gaze))
}

pub fn draw_head(pen: Pen, pupil: Pupil, mood: Mood, gaze: Vector) {
  looks = looks_of(pupil)
  draw_hair_behind(pen, looks)
  pen.ball(0.0, 0.0, 17.0, looks.skin)
  draw_fringe(pen, looks)
  for side in [-1.0, 1.0] {
    pen.dot(side * 10.5, 8.0, 3.0, "rgb(240 90 120 / 0.3)")
    pen.at(vec2(side * 6.5, 2.0), () => draw_eye(pen, mood, gaze, side))
  }

  match mood {
    :calm => pen.stroke("M-4 9.5 Q0 13 4 9.5")
    :eager | :glad => pen.solid("M-5 8.5 H5 A5 5 0 0 1 -5 8.5 Z", "white")
    :sorry => pen.stroke("M-3.5 12 Q0 9 3.5 12")
    :sly => pen.stroke("M-3 11 Q2 12 5 8.5")
    :telling => pen.ball(0.0, 11.0, 3.6, colors.berry)
  }
}

// The rest of the class are bent over their work, and a note sails over their heads.
pub fn draw_bystander(pen: Pen, hair: Str, shirt: Str) {
  draw_body(pen, shirt)
  for side in [-1.0, 1.0] { pen.ball(side * 14.0, -3.0, 3.5, "#eec5a4") }
  pen.ball(0.0, -4.0, 13.5, "#eec5a4")
  pen.solid("M-12 3 A15 15 0 1 1 12 3 L8 1 L4 5 L0 1 L-4 5 L-8 1 Z", hair)
  pen.stroke("M-8 -12 Q-4 -17 2 -16", "rgb(255 255 255 / 0.35)", 2.5)
}

fn draw_body(pen: Pen, shirt: Str) {
  pen.patch(-21.0, 24.0, 44.0, 10.0, 5.0, colors.shadow)
  pen.solid("M-17 25 V18 Q-17 6 0 6 Q17 6 17 18 V25 Z", shirt)
  pen.block(-20.0, 21.0, 40.0, 8.0, 4.0, colors.wood)
}

fn draw_raised_arm(pen: Pen, looks: Looks, hand: Vector) {
  arm = "M{hand.x * 0.4} 15 Q{hand.x} 12 {hand.x} {hand.y}"
  pen.stroke(arm, width: 10.0)
  pen.stroke(arm, looks.shirt, 6.6)
  pen.ball(hand.x, hand.y, 5.0, looks.skin)
}

fn draw_eye(pen: Pen, mood: Mood, gaze: Vector, side: F64) {
  if mood == :glad { return pen.stroke("M-3 1 Q0 -4 3 1") }
  glance = gaze.normalize_or_zero() * 1.7
  pen.dot(0.0, 0.0, 4.2, "white")
  pen.dot(glance.x, glance.y, 2.5, colors.ink)
  if mood is :sly | :telling {
    pen.stroke("M{side * -4.0} -2.2 L{side * 4.5} -4.6", width: 2.2)
  }
}

fn draw_hair_behind(pen: Pen, looks: Looks) {
  if looks.hairdo == :bob { pen.solid("M-21 15 V0 A21 21 0 0 1 21 0 V15 Z", looks.hair) }
  for side in [-1.0, 1.0] {
    if looks.hairdo == :puffs { pen.ball(side * 16.0, -15.0, 9.5, looks.hair) }
    if looks.hairdo == :plaits {
      for link in [2.0, 1.0, 0.0] {
        pen.ball(side * (18.0 + link * 2.5), link * 7.0, 5.0, looks.hair)
      }

      pen.solid("M{side * 24.0} 20 l-6 -4 v8 l12 -8 v8 Z", colors.berry)
    }
  }
}

fn draw_fringe(pen: Pen, looks: Looks) {
  crown = "M-17.5 0 A17.5 18.5 0 0 1 17.5 0"
  match looks.hairdo {
    :tuft => pen.solid(
      "M-17.5 0 Q-19 -17 -4 -19 L-3 -25 L2 -19 L9 -23 L8 -17 Q19 -14 17.5 0 L12 -8 L7 -5 L2 -9 L-5 -5 L-11 -8 Z",
      looks.hair,
    )
    :puffs | :plaits => pen.solid("{crown} Q8 -4 0 -12 Q-8 -4 -17.5 0 Z", looks.hair)
    :bob => pen.solid("{crown} L14 -5 H-14 Z", looks.hair)
    :parting => pen.solid("{crown} Q12 -8 -7 -11 Q-13 -8 -17.5 0 Z", looks.hair)
    :cap => pen.solid("M-17 -5 A17 16 0 0 1 16 -10 H27 Q30 -5 25 -5 Z", looks.hair)
    :curls => for curl in [0.0, 5.0, 1.0, 4.0, 2.0, 3.0] {
      place = polar(15.0, -pi * (0.12 + curl * 0.152))
      pen.ball(place.x, place.y, 6.5, looks.hair)
    }
  }
}
