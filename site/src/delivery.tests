import test_tabs { BrowserTab, css, wait }
import ./player {
  aim_at_mina, canvas, choose_lesson, floor, headline, is_flying, open_game, open_lesson, pencil_in,
  stars, stars_on_note, throw_at, throw_plan,
}
import ./rules/flight { Throw }
import ./rules/lessons { Topic }

with test_tabs

fn title(tab: BrowserTab) -> Text { tab.texts(css(".lesson h2")).join("") }

test "a delivered note is unfolded, and its stars outlast a reload" {
  tab = open_game()
  throw_at(tab, floor(11.0, 5.0), after: 1.5s)
  wait(4.5s)
  expect tab.is_visible("Is it just me, or did this note copy the chalk?")
  expect tab.is_visible("Mina writes back") and tab.is_visible("Delivered with 0 misses.")
  expect stars_on_note(tab) == 3
  tab.click("Next lesson")
  expect title(tab) == "The Circle" and tab.is_focused(canvas()) and tab.count(css("dialog")) == 0
  tab.reload()
  expect title(tab) == "The Circle" and tab.texts(css(".total")) == ["3 of 36 stars"]
}

test "leaving before the note is unfolded keeps the stars, and doesn't give away another note" {
  tab = open_game()
  throw_at(tab, floor(11.0, 5.0), after: 1.5s)
  wait(3s)
  expect headline(tab) == "Delivered!"
  choose_lesson(tab, 12)
  wait(2s)
  expect title(tab) == "The Heart" and tab.count(css("dialog")) == 0
  expect tab.is_visible("Lesson 1, The Straight Line, 3 stars")
  expect tab.is_visible("Lesson 12, The Heart, 0 stars")
}

test "the page opens at the first lesson that isn't won, or starts afresh if the card is forged" {
  tab = open_game()
  tab.store(:local, "report-card", `{"best":{"line":1,"circle":2,"square":2}}`)
  tab.reload()
  expect title(tab) == "The Triangle" and tab.texts(css(".total")) == ["5 of 36 stars"]
  expect tab.count(css(".slate .earned")) == 5
  tab.store(:local, "report-card", `{"best":{"line":99}}`)
  tab.reload()
  expect title(tab) == "The Straight Line" and tab.texts(css(".total")) == ["0 of 36 stars"]
}

// In the first lesson, the left wall is two tiles away.
fn miss_and_try_again(tab: BrowserTab) {
  throw_at(tab, floor(0.5, 3.0), after: 1.1s)
  wait(800ms)
  tab.click("Try again")
}

test "the third miss and the sixth each cost a star, but the best go is the one that's kept" {
  set_time_limit(180s)
  tab = open_game()
  tab.store(:local, "report-card", `{"best":{"line":2,"circle":3}}`)
  choose_lesson(tab, 1)
  for left in [3, 3, 2, 2, 2, 1] {
    miss_and_try_again(tab)
    expect stars(tab) == left
  }

  throw_at(tab, floor(11.0, 5.0), after: 1.1s)
  wait(4.5s)
  expect tab.is_visible("Delivered with 6 misses.") and stars_on_note(tab) == 1
  tab.click("Play it again")
  expect title(tab) == "The Straight Line" and tab.is_visible("0 misses")
  tab.reload()
  expect tab.is_visible("Lesson 1, The Straight Line, 2 stars")
  expect tab.texts(css(".total")) == ["5 of 36 stars"]
}

test "two tabs whose notes are in the air together both keep their stars" {
  set_time_limit(120s)
  (first, second) = (open_game(), open_game())
  choose_lesson(second, 2)
  throw_at(first, floor(11.0, 5.0), after: 1.1s)
  throw_at(second, floor(5.0, 5.0).toward(298.0), after: 700ms)
  expect is_flying(first) and is_flying(second)
  wait(2.5s)
  first.reload()
  for tab in [first, second] { expect tab.texts(css(".total")) == ["6 of 36 stars"] }
}

fn give_one_star_each(tab: BrowserTab, topics: [Topic]) {
  best = topics.map(topic => "\"{topic.name}\":1").join(",")
  tab.store(:local, "report-card", `{"best":{` + best + `}}`)
}

test "a better go raises a lesson's stars, even once the whole term is won" {
  set_time_limit(120s)
  tab = open_game()
  give_one_star_each(tab, Topic.all)
  tab.reload()
  expect title(tab) == "The Straight Line" and tab.texts(css(".total")) == ["12 of 36 stars"]
  throw_at(tab, floor(11.0, 5.0), after: 1.1s)
  wait(3s)
  tab.reload()
  expect tab.texts(css(".total")) == ["14 of 36 stars"]
}

test "a Space that's been held since the throw doesn't skip the note" {
  tab = aim_at_mina()
  wait(1.5s)
  tab.press("space")
  tab.key_down("space")
  wait(4.5s)
  tab.key_repeat("space")
  tab.key_up("space")
  expect title(tab) == "The Straight Line" and tab.is_visible("Mina writes back")
  tab.press("space")
  expect title(tab) == "The Circle"
}

test "the last lesson's note rings the bell if every lesson is won, or leads to one that isn't" {
  set_time_limit(180s)
  is_term_won = each(true, false)
  tab = open_lesson(12)
  give_one_star_each(tab, Topic.all[..11].filter(topic => is_term_won or topic.number() != 5))
  for plan in [
    Throw { thrower: 0, tick: 476, aim: 298 },
    Throw { thrower: 1, tick: 456, aim: 260 },
  ] {
    pencil_in(tab, :heart, plan)
    throw_plan(tab)
  }

  wait(1.5s)
  expect tab.is_visible("The bell rings. Class dismissed!") == is_term_won
  expect tab.texts(css("dialog button"))
    == ["Play it again", if is_term_won { "Fold it up" } else { "Next lesson" }]
  tab.press("space")
  expect tab.count(css("dialog")) == 0
  if is_term_won {
    expect ["Lesson 12", "Read the note", "14 of 36 stars"].all(words => tab.is_visible(words))
  } else {
    expect tab.is_visible("Lesson 5") and headline(tab) == "Get the note to Juno"
  }
}
