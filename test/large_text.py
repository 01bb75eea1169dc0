#!/usr/bin/env python3
"""Checks the built page with the browser's font size raised, which a page test can't do."""
import json
import os
import sys

import chromium

# The three weeks of saves.tests' `opening`.
OPENING = [
    ["moonclover", "moonclover", "emberpoppy", "sunspur", "fenstar"],
    ["blushwort", "blushwort", "blushwort", "moonclover", "moonclover"],
    ["moonclover", "moonclover", "moonclover", "sunspur", "blushwort"],
]
FLOWERS = ["moonclover", "emberpoppy", "duskbell", "sunspur", "blushwort", "fenstar"]

# In summer 7, the last of these brings nectar from every flower.
FIVE_WEEKS = OPENING + [["moonclover"] * 5, FLOWERS]

# These are defined for every expression that's run in the page.
HELPERS = """
const all = selector => [...document.querySelectorAll(selector)]
const box = element => element.getBoundingClientRect()
const frame = () => new Promise(requestAnimationFrame)
const overlaps = (a, b) =>
  a.left < b.right && b.left < a.right && a.top < b.bottom && b.top < a.bottom
const lines = element => {
  const range = document.createRange()
  range.selectNodeContents(element)
  return [...range.getClientRects()]
}
"""


def open_save(tab, summer, plans, pourings):
    save = {"summer": summer, "plans": plans, "open_jars": 2, "pourings": pourings}
    tab.visit("/icon.svg")
    tab.run(f"localStorage.diary = JSON.stringify({json.dumps(save)})")
    tab.visit("/")
    tab.run("while (!all('.meadow').length) await frame()")


def jar_faults(tab):
    return tab.run("""
      const faults = [], pictures = all('#open-jars canvas').map(box)
      if (pictures.length != 2) faults.push('there should be two pictures')
      for (const { width } of pictures) {
        if (width < 50) faults.push(`a picture is ${width} pixels wide`)
      }
      for (const words of all('#open-jars :is(h2, li, p)')) {
        const room = box(words.closest('section')), text = words.textContent
        for (const line of lines(words)) {
          if (pictures.some(picture => overlaps(picture, line))) {
            faults.push(`"${text}" lies over a picture`)
          }
          if (line.left < room.left - 1 || line.right > Math.min(room.right + 1, innerWidth)) {
            faults.push(`"${text}" doesn't fit`)
          }
        }
      }
      return [...new Set(faults)]
    """)


def check_three_weeks(tab):
    open_save(tab, 7, OPENING, [[], [], []])
    tab.set_font_size(24)
    assert tab.run("return all('#jar-left :is(h2, li, p)').map(words => words.textContent)") == [
        "Left jar 3 of 30", "Sunspur 3", "13 more Sunspur for 3 coins a drop.",
    ]
    for width in [320, 390, 1001, 1280]:
        tab.resize(width, 800)
        yield from (f"At size 24 and width {width}, {fault}." for fault in jar_faults(tab))


def check_jars(tab):
    # The jars are narrowest at 320, and where the layout changes.
    widths = [*range(320, 500, 20), 381, 390, 640, 1000, 1001, 1170, 1280, 1920]
    for save, shares in [
        ((14, [["emberpoppy"] * 5], [[]]), "Emberpoppy 13"),
        ((7, FIVE_WEEKS, [[], [], [], [], FLOWERS]), "Fenstar 1"),
    ]:
        open_save(tab, *save)
        assert shares in tab.run("return all('#open-jars li').map(row => row.textContent)")
        for size in range(16, 25):
            tab.set_font_size(size)
            for width in widths:
                tab.resize(width, 800)
                for fault in jar_faults(tab):
                    yield f"At size {size} and width {width}, {fault}."


def count_in_sight(tab, selector):
    """How many matches are in the window and above Pour's bar, which has to be in it too."""
    return tab.run(f"""
      await frame()
      const bar = box(all('#nectar footer')[0])
      if (bar.bottom > innerHeight + 1) return 0
      const boxes = all({json.dumps(selector)}).map(box)
      return boxes.filter(each => each.top >= 0 && each.bottom <= bar.top).length
    """)


def check_choices(tab):
    for size in [20, 24]:
        for width, height in [(320, 568), (844, 340), (844, 390), (1280, 500)]:
            where = f"At size {size} in {width} by {height}"
            tab.resize(width, height)
            open_save(tab, 7, FIVE_WEEKS, [[]] * 5)
            tab.set_font_size(size)
            tab.press("u")
            if count_in_sight(tab, ".choices li") != 6:
                yield f"{where}, the choices aren't all in view."

            tab.run("scrollTo(0, 0)")
            for stop in range(12):
                tab.press("Tab")
                if count_in_sight(tab, ".choices :focus") != 1:
                    yield f"{where}, choice {stop + 1} has the focus out of sight."


def check_meadow(tab):
    # Taking back and pouring again starts the nectar running in.
    for size in [20, 24]:
        open_save(tab, 7, FIVE_WEEKS, [[], [], [], [], FLOWERS])
        tab.set_font_size(size)
        for width in [320, 360, 390, 440, 641, 768, 1001, 1280, 1920]:
            tab.resize(width, 800)
            for keys in ["c", "up"]:
                for key in keys:
                    tab.press(key)
                    tab.run("await frame()")
                if tab.run("""
                  const layout = () => JSON.stringify(all('.meadow, .plot').map(box))
                  const before = layout()
                  for (const plot of all('.plot')) {
                    plot.click()
                    await frame()
                    if (layout() != before) return true
                  }
                  return all('.party').length != 6
                """):
                    yield f"At size {size} and width {width}, a bee moved the meadow after {keys!r}."


def check_dry_week(tab):
    # These bees bring nothing, so the next can be placed as their dice roll, which changes a sign.
    layout = "await frame(); return JSON.stringify(all('.meadow, .patch').map(box))"
    for width in [320, 390, 641, 768, 1001, 1280]:
        tab.resize(width, 640)
        open_save(tab, 1, [], [])
        tab.set_font_size(24)
        for key in "55555s":
            tab.press(key)
        before = tab.run(layout)
        tab.press("1")
        if tab.run(layout) != before or tab.run("return all('.party').length") != 1:
            yield f"At size 24 and width {width}, a bee moved the meadow after a dry week."


CHECKS = [check_three_weeks, check_jars, check_choices, check_meadow, check_dry_week]


def main():
    with chromium.open_tab(os.environ["SITE"], HELPERS) as tab:
        failures = [failure for check in CHECKS for failure in check(tab)]

    sys.exit("\n".join(failures) or None)


if __name__ == "__main__":
    main()
