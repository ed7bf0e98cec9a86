#!/usr/bin/env python3
"""Takes pictures of the built page's whole window, and looks for where the paper stops."""
import itertools

from studio import open_site

PAPER = "247,239,221"

# In each window, the left, top, width and height of the picture, and then of the row of buttons.
TALL_WINDOWS = {
    (2560, 1440): [[880, 57, 1136, 846], [880, 978, 1136, 54]],
    (1920, 1080): [[560, 57, 1136, 846], [560, 978, 1136, 54]],
    (1024, 1366): [[368, 57, 624, 846], [368, 978, 624, 54]],
}

READER = """
is_painting = false

const places = () => ["canvas", ".controls"].map(query => {
  const { x, y, width, height } = document.querySelector(query).getBoundingClientRect()
  return [x, y, width, height].map(Math.round)
})

async function colors_in(png, areas) {
  const bytes = Uint8Array.from(atob(png), letter => letter.charCodeAt())
  const picture = await createImageBitmap(new Blob([bytes])), colors = new Set()
  const pen = new OffscreenCanvas(picture.width, picture.height).getContext("2d")
  pen.drawImage(picture, 0, 0)
  for (const area of areas) {
    const { data } = pen.getImageData(...area)
    for (let at = 0; at < data.length; at += 4) colors.add(data.slice(at, at + 3).join())
  }
  return [...colors]
}
"""


def colors_in(tab, *areas):
    png = tab.call("Page.captureScreenshot")["data"]
    return tab.run(f"colors_in({png!r}, {list(areas)})")


def main():
    with open_site(READER, ["--hide-scrollbars"]) as (tab, address):
        for scheme in ["light", "dark"]:
            features = [{"name": "prefers-color-scheme", "value": scheme}]
            tab.call("Emulation.setEmulatedMedia", features=features)
            tab.load(address)
            tab.run("begin()")
            for (width, height), places in TALL_WINDOWS.items():
                tab.resize(width, height)
                assert tab.run("places()") == places, (width, height, tab.run("places()"))
                colors = colors_in(tab, [0, 0, 1, 1], [0, height - 1, width, 1])
                assert colors == [PAPER], (scheme, width, height, colors)

            # These have each layout, in windows that the game overflows, fills and falls short of.
            for width, height in itertools.product([320, 700, 1280, 3000], [360, 720, 2400]):
                tab.resize(width, height)
                tab.run("scrollTo(0, document.documentElement.scrollHeight)")
                edges = [0, 0, 1, height], [width - 1, 0, 1, height], [0, height - 1, width, 1]
                colors = colors_in(tab, *edges)
                assert colors == [PAPER], (scheme, width, height, colors)


main()
