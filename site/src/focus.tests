// Where Space and the arrows go after a mouse or a finger has been on the page.
import test_tabs { BrowserTab, css, wait }
import ./player {
  canvas, choose_lesson_by_key, floor, headline, is_flying, open_game, open_lesson, point_at, stars,
  throw_at,
}

with test_tabs

fn slide_off(tab: BrowserTab) {
  point_at(tab, floor(8.0, 4.0))
  tab.pointer_up()
}

test "after sliding off Peek, Space throws and doesn't peek" {
  set_time_limit(120s)
  tab = open_lesson(4)
  tab.hover("Peek")
  tab.pointer_down()
  slide_off(tab)
  wait(2s)
  tab.press("space")
  expect is_flying(tab) and stars(tab) == 3
}

test "after tabbing to Peek, Space peeks and throws nothing" {
  set_time_limit(120s)
  tab = open_lesson(4)
  wait(2s)
  tab.press("tab")
  expect tab.is_focused("Peek")
  tab.press("space")
  expect headline(tab).starts_with("Get the note") and stars(tab) == 2
}

type Press = click | double_click | right_click | slide_off | hold | tap | swipe

// `x` and `y` are from the corner of <main>.
fn make(tab: BrowserTab, press: Press, x: F64, y: F64) {
  page = css("main")
  if press is :tap | :swipe { tab.finger_down(page, x, y) } else { tab.point_at(page, x, y) }
  match press {
    :click => tab.click(page)
    :double_click => tab.double_click(page)
    :right_click => tab.right_click(page)
    :slide_off | :hold => tab.pointer_down()
    :tap | :swipe => {}
  }

  if press is :slide_off { slide_off(tab) }
  if press is :swipe { tab.finger_move(page, x - 200.0, y) }
  if press is :tap | :swipe { tab.finger_up() }
}

// A study has the most controls. The wait is so that no press counts as half of a double one.
fn study_afresh(tab: BrowserTab) {
  choose_lesson_by_key(tab, 4)
  tab.press("s")
  wait(600ms)
}

// The lessons' buttons are all alike, so one stands for them.
const pressable = ".panel :is(button:not(.slate ~ .slate), label, input, h2)"

test "any press on anything in the panel leaves the keys to the game, until Tab takes them" {
  set_time_limit(5m)
  press = each(Press.all)
  tab = open_lesson(4, width: 940, height: 900)
  tab.set_frame_rate(1)
  study_afresh(tab)
  for box in tab.bounding_boxes(css(pressable)) {
    study_afresh(tab)
    tab.focus("Sound")
    make(tab, press, box.x + box.width / 2.0, box.y + box.height / 2.0)
    if tab.count(css("dialog")) > 0 { tab.press("escape") }
    expect tab.count(css(".panel :focus")) == 0
    aim = player.aim(tab)
    tab.press("left")
    expect player.aim(tab) == (aim + 5) % 360
    if press is :hold { slide_off(tab) }
    tab.press("tab")
    expect tab.count(css(".panel :focus")) == 1
  }
}

test "a note that was opened with the pointer stays folded for Space, however it was closed" {
  set_time_limit(120s)
  tab = open_lesson(1)
  throw_at(tab, floor(11.0, 5.0), after: 1.1s)
  wait(4.5s)
  tab.press("escape")
  for is_clicked_shut in [false, true] {
    tab.click("Read the note")
    wait(600ms)
    if is_clicked_shut {
      tab.point_at(css("dialog"), -100.0, 0.0)
      tab.pointer_down()
      tab.pointer_up()
    } else {
      tab.press("escape")
    }

    tab.press("space")
    expect tab.count(css("dialog")) == 0 and headline(tab) == "Delivered!"
  }
}

test "a press on a button calls off a held Space" {
  set_time_limit(120s)
  tab = open_lesson(1)
  tab.key_down("space")
  wait(1.1s)
  tab.click(each("Peek", "Sound"))
  tab.key_up("space")
  expect headline(tab) == "Get the note to Mina"
}

test "the keys still work after a click on the panel's words" {
  tab = open_game()
  tab.click(css(".lesson p"))
  tab.press("left")
  expect player.aim(tab) == 50
}

test "a switch flips at every press, and only a click sends the focus back to the classroom" {
  set_time_limit(120s)
  switch = each("Slow chalk", "Sound")
  tab = open_game()
  for way in ["box", "box", "box", "words", "words", "words", "key", "key", "box"] {
    was_on = tab.is_checked(switch)
    match way {
      "box" => tab.click(switch)
      "words" => tab.click(css("label", text: switch))
      else => tab.press_in(switch, "space")
    }

    wait(100ms)
    expect tab.is_checked(switch) != was_on
    expect if way == "key" { tab.is_focused(switch) } else { tab.is_focused(canvas()) }
  }
}
