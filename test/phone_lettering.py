#!/usr/bin/env python3
"""On a phone, the names and degrees are at least 9 px, inside the picture and clear of each other.

A page test can't see a canvas's lettering, so this listens to what Chromium is asked to write.
"""
import itertools, json, sys

sys.dont_write_bytecode = True
from browser.chromium import open_site

# Gives one frame's words for each lesson at eight aims, measured in the page's pixels.
LISTEN = """(async () => {
  const frames = async count => { while (count--) await new Promise(requestAnimationFrame) }
  while (!document.querySelector("#classroom")?.getAttribute("width")) await frames(1)
  const canvas = document.querySelector("#classroom"), context = canvas.getContext("2d")
  const room = canvas.getBoundingClientRect(), zoom = room.width / canvas.width
  let written
  context.fillText = (words, x, y) => {
    const map = context.getTransform(), middle = map.transformPoint({x, y}), scale = map.a * zoom
    const size = context.font.match(/([\\d.]+)px/)[1] * scale
    const half = context.measureText(words).width * scale / 2
    const [left, right] = [middle.x * zoom - half, middle.x * zoom + half]
    const [top, bottom] = [middle.y * zoom - size / 2, middle.y * zoom + size / 2]
    const fits = left >= 0 && right <= room.width && bottom <= room.height
    written?.set(words, {words, size, left, right, top, bottom, fits})
  }

  const seen = []
  for (const lesson of document.querySelectorAll(".slate")) {
    lesson.click()
    for (let aims = 0; aims < 8; aims++) {
      for (let turns = 0; turns < 9; turns++) {
        canvas.dispatchEvent(new KeyboardEvent("keydown", {key: "ArrowLeft", bubbles: true}))
      }
      await frames(2)
      written = new Map()
      await frames(1)
      seen.push([...written.values()])
    }
  }

  return JSON.stringify(seen)
})()"""


def overlap(a, b):
    return a["left"] < b["right"] and b["left"] < a["right"] and a["top"] < b["bottom"] and b["top"] < a["bottom"]


with open_site() as (browser, url):
    frames = json.loads(browser.evaluate(url, 390, 2, LISTEN))

written = {label["words"] for frame in frames for label in frame}
assert len(frames) == 12 * 8 and {"You", "To Prudence", "Cyril", "0°", "315°"} <= written, written
for frame in frames:
    for label in frame:
        assert label["size"] >= 9 and label["fits"], label
    for a, b in itertools.combinations(frame, 2):
        assert not overlap(a, b), (a, b)
