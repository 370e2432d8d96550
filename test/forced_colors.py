#!/usr/bin/env -S python3 -B
"""Checks from pictures of the built page what shows with forced colors, on dark and light themes."""
import os
import pathlib
import re
import sys

from support.chromium import open_tab

NARROWS_WIN = [
    [0, 1, 2, 3], [0, 4, 5, 6], [0, 7, 8, 9], [0, 10, 11, 12], [0, 13, 14, 15], [0, 16, 17, 18],
    [0, 19, 20, 21], [0, 22, 23], [1, 4, 7, 22], [10, 13, 16, 19], [10, 1, 2, 11], [1, 13],
]

# These are their names in the draw that the save's seed gives.
NAMES = {0: "Quill", 1: "Hiccup", 13: "Wisp", 14: "Selkie", 15: "Juno", 16: "Gala"}

# Counts the pixels that differ by a contrast of 3 to 1, which WCAG asks of a graphic.
COMPARE = """async (...pictures) => {
  const [first, second] = await Promise.all(pictures.map(async picture => {
    const bitmap = await createImageBitmap(new Blob([Uint8Array.from(atob(picture), c => c.charCodeAt(0))]))
    const pen = new OffscreenCanvas(bitmap.width, bitmap.height).getContext("2d")
    pen.drawImage(bitmap, 0, 0)
    return pen.getImageData(0, 0, bitmap.width, bitmap.height).data
  }))
  const linear = v => v <= 10 ? v / 3295 : ((v / 255 + 0.055) / 1.055) ** 2.4
  const light = (p, at) => 0.2126 * linear(p[at]) + 0.7152 * linear(p[at + 1]) + 0.0722 * linear(p[at + 2]) + 0.05
  let count = 0
  for (let at = 0; at < first.length; at += 4) {
    const ratio = light(first, at) / light(second, at)
    if (ratio >= 3 || ratio <= 1 / 3) count++
  }
  return count
}"""

HIDE = "element.style.visibility = 'hidden'"


def pixels_changed(tab, selector, change, margin=10):
    """Counts the pixels in and round an element that a change to it alters plainly, and undoes it."""
    clip = tab.run(
        """(selector, margin) => {
          const element = window.probed = document.querySelector(selector)
          const { x, y, width, height } = element.getBoundingClientRect()
          window.was = [element.getAttribute("class") ?? "", element.style.cssText]
          return { x: x - margin, y: y - margin, width: width + 2 * margin, height: height + 2 * margin, scale: 1 }
        }""",
        selector,
        margin,
    )
    before = tab.call("Page.captureScreenshot", clip=clip)["data"]
    tab.run(f"() => {{ const element = probed; {change} }}")
    after = tab.call("Page.captureScreenshot", clip=clip)["data"]
    tab.run("() => { probed.setAttribute('class', was[0]); probed.style.cssText = was[1] }")
    return tab.run(COMPARE, before, after)


def is_plain(tab, selector, change):
    """Whether a change alters enough pixels to notice, which is more for a larger element."""
    box = tab.run("selector => document.querySelector(selector).getBoundingClientRect().toJSON()", selector)
    return pixels_changed(tab, selector, change) >= max(12, 1.5 * min(box["width"], box["height"]))


def open_narrows(tab, moves):
    attempts = {"narrows": {"seed": 7, "moves": moves}}
    tab.open_with({"last_round": "narrows", "attempts": attempts, "pearls": {"kelp_cup": 3, "narrows": 2}})


def open_win(tab):
    open_narrows(tab, [{"heat": heat} for heat in NARROWS_WIN] + [{"announcement": [0, 10, 1]}])


def open_step_4(tab):
    open_win(tab)
    tab.send(".bar button", "click")
    tab.send(".from-top li:nth-child(5) button", "click")
    tab.wait_for(".pace-chart[aria-busy=false]")


def token(swimmer):
    return f".token[data-name={NAMES[swimmer]}]"


def pearls_seen(tab, place):
    def seen(selector):
        if pixels_changed(tab, selector, HIDE, margin=0) < 12:
            return "missing"
        width = tab.run("selector => document.querySelector(selector).offsetWidth", selector)
        has_middle = pixels_changed(tab, selector, HIDE, margin=1 - width / 2) > 0
        return "filled" if has_middle else "empty"

    return " ".join(seen(f"{place} .pearl:nth-child({number})") for number in (1, 2, 3))


def rings_seen(tab, swimmer):
    """Gives the style of each ring that shows round a swimmer, by whose heat it stands for."""
    styles = tab.run(
        """selector => {
          const { borderStyle, outlineStyle } = getComputedStyle(document.querySelector(selector))
          return { ran: borderStyle, advised: outlineStyle }
        }""",
        f"{token(swimmer)} .disc",
    )
    changes = {"ran": "element.style.borderColor = 'Canvas'", "advised": "element.style.outline = 'none'"}
    return {
        ring: styles[ring]
        for ring, change in changes.items()
        if is_plain(tab, f"{token(swimmer)} .disc", change)
    }


def check_pearls(tab):
    open_win(tab)
    for place, expected in [
        (".bar", "filled filled empty"),
        ("[data-round=kelp_cup]", "filled filled filled"),
        ("[data-round=narrows]", "filled filled empty"),
        ("[data-round=needle]", "empty empty empty"),
    ]:
        if (seen := pearls_seen(tab, place)) != expected:
            yield f"the pearls in {place} are {seen}"


def check_debrief(tab):
    open_step_4(tab)
    key = {
        ring: tab.run("ring => getComputedStyle(document.querySelector('.ring.' + ring)).borderStyle", ring)
        for ring in ("ran", "advised")
    }
    if key["ran"] == key["advised"]:
        yield "the key's rings are alike"
    for swimmer, rings in {0: ["ran"], 16: ["advised"], 13: key, 14: key, 15: key, 1: []}.items():
        if (seen := rings_seen(tab, swimmer)) != {ring: key[ring] for ring in rings}:
            yield f"swimmer {swimmer} has the rings {seen}"
    if not is_plain(tab, ".links path", HIDE):
        yield "the diagram's lines are faint"


def open_chains(tab):
    open_narrows(tab, [{"heat": heat} for heat in NARROWS_WIN[:2]])
    tab.send(token(1), "focus")


def open_rebuttal(tab):
    open_narrows(tab, [{"heat": heat} for heat in NARROWS_WIN[:2]])
    for selector in [".announce", token(14), token(15), token(16), ".golden"]:
        tab.send(selector, "click")
    tab.wait_for(".ranking")


def open_checked_rebuttal(tab):
    open_rebuttal(tab)
    tab.send(".checks button", "click")


SCENES = [open_win, open_step_4, open_chains, open_rebuttal, open_checked_rebuttal]

# These only move things, or say what words beside them say too.
NEEDLESS_STATES = {"later", "loose", "pinned", "practice", "racing", "won"}

# Gives a selector for one element of each kind that matches, has a box and isn't dimmed on purpose.
SAMPLE = """selector => {
  const kinds = new Map()
  const scope = document.querySelector("dialog") ?? document
  for (const element of scope.querySelectorAll(selector)) {
    const { width, height } = element.getBoundingClientRect()
    const kind = [element.localName, ...element.classList].join(".")
    const isShown = width + height > 0 && getComputedStyle(element).opacity == 1
    if (isShown && !kinds.has(kind)) kinds.set(kind, element)
  }
  return [...kinds].map(([kind, element]) => {
    element.dataset.sample ??= window.samples = (window.samples ?? 0) + 1
    return [kind, `[data-sample="${element.dataset.sample}"]`]
  })
}"""

# Forced colors don't reach a drawing's lines, or the words of a control that's current or chosen.
OWN_COLORS = ".links path, .plot path, :is([aria-current=step], [aria-selected=true]) span:not(:has(*))"


def check_every_state(tab):
    """Whatever a view marks by turning on a class must show, and so must all that keeps its own color."""
    views = "".join(path.read_text() for path in pathlib.Path("site/src").rglob("*.stet"))
    states = set(re.findall(r"class\.([\w-]+)=", views)) - NEEDLESS_STATES
    unseen = set(states)
    for open_scene in SCENES:
        open_scene(tab)
        for state in sorted(states):
            for kind, selector in tab.run(SAMPLE, f".{state}:not(.ring)"):
                unseen.discard(state)
                if not is_plain(tab, selector, f"element.classList.remove('{state}')"):
                    yield f"{kind} looks the same without {state}"
        for kind, selector in tab.run(SAMPLE, OWN_COLORS):
            if not is_plain(tab, selector, HIDE):
                yield f"{kind} is too faint"
    if unseen:
        yield f"no scene shows {sorted(unseen)}"


CHECKS = [check_pearls, check_debrief, check_every_state]


def main():
    faults = []
    with open_tab(os.environ["SITE"]) as tab:
        tab.call("Emulation.setDeviceMetricsOverride", width=1366, height=800, deviceScaleFactor=1, mobile=False)
        for theme in ("dark", "light"):
            media = {"forced-colors": "active", "prefers-color-scheme": theme, "prefers-reduced-motion": "reduce"}
            tab.call("Emulation.setEmulatedMedia", features=[{"name": n, "value": v} for n, v in media.items()])
            faults += [f"on a {theme} theme, {fault}" for check in CHECKS for fault in check(tab)]
    if faults:
        sys.exit("\n".join(dict.fromkeys(faults)))


main()
