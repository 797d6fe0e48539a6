#!/usr/bin/env -S python3 -B
"""Looks at the controls and the table in a dark and a light high-contrast theme."""
import math

from booth import Booth, until

PAINTS = {
    "Red": (238, 31, 85), "Yellow": (255, 200, 20), "Green": (18, 191, 148),
    "Blue": (20, 102, 220), "White": (255, 253, 246), "Black": (25, 23, 38),
}
BACKGROUNDS = {"dark": (0, 0, 0), "light": (255, 255, 255)}


def look(booth):
    """Takes a picture of the window, for `around` to read."""
    until("the fades to end", lambda: booth.run("document.getAnimations().length == 0"))
    png = booth.call("Page.captureScreenshot")["data"]
    booth.run(f"""
      createImageBitmap(new Blob([Uint8Array.from(atob("{png}"), (it) => it.charCodeAt())]))
        .then((picture) => {{
          window.pen = new OffscreenCanvas(picture.width, picture.height).getContext("2d")
          pen.drawImage(picture, 0, 0)
        }})""")


def around(booth, box, radius):
    """The colors in eight directions from a box's middle, this many pixels out."""
    x, y = box["x"] + box["width"] / 2, box["y"] + box["height"] / 2
    places = [[math.floor(x + radius * math.cos(k * math.tau / 8)),
               math.floor(y + radius * math.sin(k * math.tau / 8))] for k in range(8)]
    return booth.run(f"{places}.map(([x, y]) => [...pen.getImageData(x, y, 1, 1).data].slice(0, 3))")


def has_ring(booth, box, background, radii=(-2, -1, 0, 1)):
    """Whether something stands out all around a round thing, this near to its edge."""
    rings = [around(booth, box, box["width"] / 2 + out) for out in radii]
    return all(any(math.dist(color, background) > 120 for color in line) for line in zip(*rings))


def check_dots(booth, selector, background):
    dots = booth.boxes(selector)
    assert len(dots) == len(PAINTS), selector
    for dot, (name, paint) in zip(dots, PAINTS.items()):
        assert math.dist(around(booth, dot, 0)[0], paint) < 35, f"{selector} isn't {name}"
        assert has_ring(booth, dot, background), f"{name} can't be made out in {selector}"


def blanks(booth, within):
    """The parts that have no words, and show nothing at all."""
    return list(filter(None, booth.each(f"{within} *", """{
      const { x, y, width, height } = it.getBoundingClientRect()
      if (it.textContent || width < 4 || height < 4 || !it.checkVisibility()) return null
      const pixels = new Uint32Array(pen.getImageData(x - 1, y - 1, width + 2, height + 2).data.buffer)
      return pixels.every((pixel) => pixel == pixels[0]) && it.outerHTML
    }""")))


def check_panel(booth, background):
    for chosen in ["White", "Black"]:
        booth.click(chosen)
        booth.click("Paused")  # This takes the focus's ring off the pot.
        look(booth)
        check_dots(booth, ".pots .dot", background)
        marked = [has_ring(booth, pot, background, [-1]) for pot in booth.boxes(".pots button")]
        assert marked == [name == chosen for name in PAINTS], marked

    check_dots(booth, ".panel .counts .dot", background)
    [pad], [knob] = booth.boxes(".pad"), booth.boxes(".pad span")
    assert has_ring(booth, pad, background) and has_ring(booth, knob, background)
    assert knob["x"] > pad["x"] + pad["width"] / 2


def check_album(booth, background):
    check_dots(booth, ".overleaf .counts .dot", background)

    # The album's page hides the booth that's behind it.
    [details] = booth.boxes(".overleaf .details")
    assert around(booth, {**details, "y": 100, "height": 0}, 10) == [list(background)] * 8


def in_each_theme(booth, within, check):
    booth.set_media({})
    look(booth)
    always_blank = blanks(booth, within)
    for scheme, background in BACKGROUNDS.items():
        booth.set_media({"forced-colors": "active", "prefers-color-scheme": scheme})
        look(booth)
        lost = [part for part in blanks(booth, within) if part not in always_blank]
        assert not lost, f"{len(lost)} parts can't be seen in a {scheme} theme: {lost}"
        check(booth, background)


with Booth() as booth:
    for color in PAINTS:
        booth.pour(color)
    booth.each(".pad", "it.focus()")
    for _ in range(6):
        booth.call("Input.dispatchKeyEvent", type="keyDown", key="ArrowRight")
    booth.click("Paused")
    in_each_theme(booth, ".panel", check_panel)
    booth.keep_and_see()
    in_each_theme(booth, ".overleaf", check_album)
