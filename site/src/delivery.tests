import test_tabs { BrowserTab, css, wait }
import ./player { canvas, choose_lesson, floor, headline, open_game, throw_at }

with test_tabs

fn title(tab: BrowserTab) -> Text { tab.texts(css(".lesson h2")).join("") }

test "a delivered note is unfolded, and its stars outlast a reload" {
  tab = open_game()
  throw_at(tab, floor(11.0, 5.0), after: 1.5s)
  wait(4.5s)
  expect tab.is_visible("Is it just me, or did this note copy the chalk?")
  expect tab.is_visible("Mina writes back") and tab.is_visible("Delivered with 0 misses.")
  expect tab.count(css("dialog .earned")) == 3
  tab.click("Next lesson")
  expect title(tab) == "The Circle" and tab.is_focused(canvas()) and tab.count(css("dialog")) == 0
  tab.reload()
  expect title(tab) == "The Circle" and tab.texts(css(".total")) == ["3 of 36 stars"]
}

test "leaving before the note is unfolded keeps the stars, and doesn't give away another note" {
  tab = open_game()
  throw_at(tab, floor(11.0, 5.0), after: 1.5s)
  wait(3s)
  expect headline(tab) == "Delivered!"
  choose_lesson(tab, 12)
  wait(2s)
  expect title(tab) == "The Heart" and tab.count(css("dialog")) == 0
  expect tab.is_visible("Lesson 1, The Straight Line, 3 stars")
  expect tab.is_visible("Lesson 12, The Heart, 0 stars")
}

test "the page opens at the first lesson that isn't won, or starts afresh if the card is forged" {
  tab = open_game()
  tab.store(:local, "report-card", `{"best":{"line":1,"circle":2,"square":2}}`)
  tab.reload()
  expect title(tab) == "The Triangle" and tab.texts(css(".total")) == ["5 of 36 stars"]
  expect tab.count(css(".slate .earned")) == 5
  tab.store(:local, "report-card", `{"best":{"line":99}}`)
  tab.reload()
  expect title(tab) == "The Straight Line" and tab.texts(css(".total")) == ["0 of 36 stars"]
}
