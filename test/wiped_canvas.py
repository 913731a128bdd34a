#!/usr/bin/env python3
"""The classroom comes back after the browser wipes its canvases, as it does when its GPU restarts.

A page test can't wipe a canvas, so this drives Chromium over its debugging pipe.
"""
import sys

sys.dont_write_bytecode = True
from browser.chromium import open_site

# Opens the rules, which stops the clock, and wipes each canvas in turn.
WIPE = """(async () => {
  const frames = async count => { while (count--) await new Promise(requestAnimationFrame) }
  while (!document.querySelector("dialog")) {
    document.querySelector(".switches button")?.click()
    await frames(3)
  }

  const canvases = document.querySelectorAll("canvas")
  for (const canvas of canvases) {
    const before = canvas.toDataURL()
    canvas.getContext("2d").reset()
    if (canvas.toDataURL() == before) return "a canvas was blank to begin with"
    canvas.dispatchEvent(new Event("contextrestored"))
    await frames(3)
    if (canvas.toDataURL() != before) return "a canvas didn't come back as it was"
  }

  return canvases.length > 0 ? "restored" : "there's no canvas"
})()"""

with open_site() as (browser, url):
    # In the widest window the picture is at full size, so a wipe doesn't change its scale.
    for width, pixel_ratio in [(1280, 1), (390, 3), (1600, 1)]:
        if (outcome := browser.evaluate(url, width, pixel_ratio, WIPE)) != "restored":
            sys.exit(f"At {width} pixels wide, {outcome}.")
