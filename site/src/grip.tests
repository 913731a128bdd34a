// Space and the pointer are two ways to hold the note, and these tests hold both to the same rules.
import random
import test_tabs { BrowserTab, wait }
import ./player {
  aim_at_mina, canvas, choose_lesson, choose_lesson_by_key, color, floor, headline, is_flying,
  looks_like, open_game, point_at, wait_for_landing,
}

with test_tabs

type Control = space | pointer

fn press(tab: BrowserTab, control: Control) {
  if control == :space { tab.key_down("space") } else { tab.pointer_down() }
}

fn release(tab: BrowserTab, control: Control) {
  if control == :space { tab.key_up("space") } else { tab.pointer_up() }
}

test "Space and the pointer, let go at the same aim and moment, make the same throw" {
  set_time_limit(120s)

  // The words about a miss tell its length, and how far it was from a good aim or moment.
  (lesson, target, moment) =
    each((1, floor(8.0, 1.0), 1.5s), (2, floor(7.0, 4.0), 2.2s), (11, floor(5.0, 3.0), 1.1s))

  (keyed, pointed) = (open_game(), open_game())
  players = [(keyed, Control.space), (pointed, Control.pointer)]
  for (tab, control) in players {
    choose_lesson(tab, lesson)
    point_at(tab, floor(1.0, 8.0))
    press(tab, control)
    point_at(tab, target)
    tab.press("left")
  }

  wait(moment)
  for (tab, control) in players { release(tab, control) }
  wait_for_landing(pointed)
  expect keyed.is_visible("1 miss") and keyed.screen() == pointed.screen()
}

test "either one draws the note back while it's held" {
  // Aimed straight up, the note has a wing here at rest, and here when it's drawn back.
  (at_rest, drawn_back) = (floor(2.07, 3.76), floor(2.07, 3.53))
  tab = open_game()
  point_at(tab, floor(2.0, 8.0))
  wait(1.1s)
  press(tab, each(Control.all))
  wait(100ms)
  expect looks_like(color(tab, drawn_back), 0xffffff)
  expect not looks_like(color(tab, at_rest), 0xffffff)
  tab.press("escape")
  wait(100ms)
  expect looks_like(color(tab, at_rest), 0xffffff)
  expect not looks_like(color(tab, drawn_back), 0xffffff)
}

table Interruption    | stops_space: Bool | stops_pointer: Bool {
  shift               | false             | false
  other_control       | false             | false
  canceled_touch      | false             | false
  escape              | true              | true
  shifted_escape      | true              | true
  escape_over_tooltip | true              | true
  rules               | true              | true
  new_lesson          | true              | true
  study               | true              | true
  focus_on_button     | true              | false
  focus_on_switch     | true              | false
  focus_off_and_back  | true              | false
}

fn interrupt(tab: BrowserTab, held: Control, interruption: Interruption) {
  match interruption {
    :shift => tab.press("shift")
    :other_control => if held == :space { tab.click(canvas()) } else { tab.press("space") }
    :canceled_touch => {
      tab.finger_down(canvas(), 600.0, 400.0)
      tab.cancel_touch()
    }
    :escape => tab.press("escape")
    :shifted_escape => tab.press("shift+escape")
    :escape_over_tooltip => {
      if held == :space { tab.hover("Peek") } else { tab.press("tab") }
      wait(500ms)
      expect tab.is_visible("See the answer, for two stars at most")
      tab.press("escape")
    }
    :rules => tab.press_in("Rules", "enter")
    :new_lesson => choose_lesson_by_key(tab, 2)
    :study => for key in ["s", "s"] { tab.press(key) }
    :focus_on_button => tab.press("tab")
    :focus_on_switch => tab.focus("Sound")
    :focus_off_and_back => for key in ["tab", "shift+tab"] { tab.press(key) }
  }
}

test "a release throws unless the hold was called off, and then it does nothing at all" {
  set_time_limit(5m)
  (control, interruption) = (each(Control.all), each(Interruption.all))
  tab = aim_at_mina()
  press(tab, control)
  interrupt(tab, control, interruption)
  wait(1.1s)
  if control == :space { tab.key_repeat("space") }
  before = tab.screen()
  expect headline(tab) == "Get the note to Mina" and tab.is_visible("0 misses")
  release(tab, control)
  if (if control == :space { interruption.stops_space } else { interruption.stops_pointer }) {
    expect tab.screen() == before
  } else {
    expect is_flying(tab)
  }
}

test "a finger whose throw the rules called off doesn't press the button that's now under it" {
  tab = open_game()
  tab.resize(390, 800)
  tab.click("Rules")
  button = tab.bounding_box("Got it")
  tab.press("escape")
  wait(1.1s)
  room = tab.bounding_box(canvas())
  tab.finger_down(canvas(), button.x + 20.0 - room.x, button.y + 20.0 - room.y)
  tab.press_in("Rules", "enter")
  tab.finger_up()
  expect tab.is_visible("Got it")
}

test "leaving the window calls a held throw off, every time" {
  set_time_limit(120s)
  control = each(Control.all)
  tab = aim_at_mina()
  wait(1.5s)
  for _ in 0..2 {
    press(tab, control)
    wait(300ms)

    // The window loses the focus as its tab is hidden.
    tab.hide()
    tab.show()
    wait(200ms)
    release(tab, control)
    expect headline(tab) == "Get the note to Mina" and tab.is_visible("0 misses")
  }

  press(tab, control)
  release(tab, control)
  expect is_flying(tab)
}

// To flip a control is to press it if it's up, and to release it if it's down.
type Step = flip(Control) | flip_shift | repeat_space | escape

const steps: List<Step> = [:flip(:space), :flip(:pointer), :flip_shift, :repeat_space, :escape]

// A tab is slow to open, so this takes one long random walk, and starts afresh after each throw.
test "in any order of presses, only the release of the one that took the note throws it" {
  set_time_limit(5m)
  tab = aim_at_mina()
  wait(1.1s)
  var rng = random.new(1), down = Set<Control>(), is_shifted = false
  var holder: Control? = none, throwers = Set<Control>()
  for _ in 0..200 {
    match steps[rng.below(steps.size)] {
      :flip(control) if down.has(control) => {
        release(tab, control)
        down.swap_remove(control)
        if holder == control {
          expect is_flying(tab)
          throwers.add(control)
          holder = none
          choose_lesson_by_key(tab, 1)
          wait(1.1s)
        }
      }
      :flip(control) => {
        press(tab, control)
        down.add(control)
        holder = holder else control
      }
      :flip_shift => {
        if is_shifted { tab.key_up("shift") } else { tab.key_down("shift") }
        is_shifted = not is_shifted
      }
      :repeat_space => if down.has(:space) { tab.key_repeat("space") }
      :escape => {
        tab.press("escape")
        holder = none
      }
    }

    expect headline(tab) == "Get the note to Mina"
  }

  expect throwers.size == 2
}
