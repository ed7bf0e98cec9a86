#!/usr/bin/env python3
"""Drops cubes wide in the built page, and counts them on the ground by their pixels."""
from studio import MISS, open_studio

# The grain and the dots make one patch of a cube a little darker than another.
GRAIN = 0.85

# A patch is twelve millimetres square, and its light is its mean red, green and blue.
COUNTER = """
function light(picture, { x, y, scale }, across = 0, down = 0) {
  const [left, top, size] = [x + (across - 6) * scale, y + (down - 6) * scale, 12 * scale]
    .map(Math.round)
  const sums = [0, 0, 0]
  for (let row = top; row < top + size; row++)
    for (let column = left; column < left + size; column++)
      for (const color of [0, 1, 2]) {
        const is_inside = 0 <= column && column < picture.width && 0 <= row && row < picture.height
        sums[color] += is_inside ? picture.data[4 * (row * picture.width + column) + color] : 255
      }
  return sums.map(sum => sum / size ** 2)
}

function see() {
  const { width, height } = canvas(), steps = [-8, -4, 0, 4, 8]
  const picture = canvas().getContext("2d").getImageData(0, 0, width, height)
  const cubes = inked_cubes()
  const patches = cube =>
    steps.flatMap(across => steps.map(down => light(picture, cube, across, down)))
  return {
    cubes: cubes.map(cube => ({ ...cube, light: light(picture, cube) })),
    darkest: Math.min(...cubes.flatMap(patches).map(([red, green, blue]) => red + green + blue)),
    thought: text(".thought"),
  }
}

async function record({ first, more }) {
  await begin()
  await play(first)
  press("Look")
  const look = await film(see, () => pass(3000))
  if (!more) return { look }
  await play(more)
  await next_frame()
  const away = see()
  await wait_for_verdict()
  return { look, away, dawn: see() }
}
"""


def on_ground(sight, ink):
    places = [cube["place"] for cube in sight["cubes"] if cube["ink"] == ink]
    return sorted((x, height) for x, height in places if height < 20)


def main():
    with open_studio(COUNTER) as record:
        for size, more in [((1280, 720), 3), ((390, 844), 17)]:
            alone = record({"first": [MISS]}, size)["look"][-1]
            night = record({"first": [MISS] * 12, "more": [MISS] * more}, size)
            seen, away, dawn = night["look"][-1], night["away"], night["dawn"]
            darkest = min(sight["darkest"] for sight in [*night["look"], away, dawn])
            assert darkest > GRAIN * alone["darkest"], (size, darkest, alone["darkest"])

            # Each of the twelve has the colour of a cube that lies alone in both inks.
            assert seen["thought"] == "“Ah. I had counted 12, and I see 0.”", seen["thought"]
            twelve = on_ground(seen, "blue")
            assert len(twelve) == 12 and on_ground(seen, "pink") == twelve, seen
            for cube in seen["cubes"]:
                for light, expected in zip(cube["light"], alone["cubes"][0]["light"]):
                    assert GRAIN < light / expected < 1 / GRAIN, (cube, alone)

            # Later misses stay secret until dawn, and stir nothing.
            assert on_ground(away, "pink") == twelve and on_ground(away, "blue") == [], away
            assert on_ground(dawn, "pink") == twelve, dawn
            blue = on_ground(dawn, "blue")
            assert len(blue) == 12 + more and all(place in blue for place in twelve), dawn


main()
