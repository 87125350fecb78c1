#!/usr/bin/env python3
"""Makes planners with Armenian and Georgian names with $PROGRAM, and has Chromium measure the ink of
each line, which has to lie within its box or the week's list."""
import html
import json
import random
import re
import unicodedata
from pathlib import Path

from plumbing import make_pages, run_chromium, skip_without_chromium

SCRIPTS = [
    [chr(code) for code in range(0x10000) if unicodedata.name(chr(code), "").startswith(script)]
    for script in ("ARMENIAN", "GEORGIAN")
]

# A name's box is the last one before it. A list beside a week ends where its ruled lines or the hours'
# labels do, and one on a page of its own has the whole writing area.
MEASURE = """
const pen = document.createElement("canvas").getContext("2d");
const strays = [], measured = {appointment: 0, listed: 0};
for (const page of document.querySelectorAll("svg")) {
  const {x, y, width, height} = page.querySelector("clipPath rect");
  const area = [x, y, width, height].map(length => length.baseVal.value);
  const hours = [...page.querySelectorAll(".hour")].map(hour => hour.getBBox().x);
  const list = [area[0], area[1], Math.min(area[0] + area[2], ...hours), area[1] + area[3]];
  let box;
  for (const element of page.querySelector("g").children) {
    const role = element.getAttribute("class"), number = key => +element.getAttribute(key);
    const [x, y] = [number("x"), number("y")];
    if (element.tagName == "rect") box = [x, y, x + number("width"), y + number("height")];
    if (!(role in measured)) continue;

    pen.font = `1000px ${getComputedStyle(element).fontFamily}`;
    pen.textAlign = element.getAttribute("text-anchor");
    const metrics = pen.measureText(element.textContent);
    const [before, after, above, below] = ["Left", "Right", "Ascent", "Descent"]
      .map(side => metrics["actualBoundingBox" + side] * number("font-size") / 1000);
    const ink = element.hasAttribute("transform")
      ? [x - above, y - after, x + below, y + before]
      : [x - before, y - above, x + after, y + below];
    const room = role == "listed" ? list : box;
    const outside = Math.max(room[0] - ink[0], room[1] - ink[1], ink[2] - room[2], ink[3] - room[3]);
    measured[role] += 1;
    if (outside > 0.005) strays.push([role, element.textContent, outside.toFixed(2) + " mm"]);
  }
}
document.body.textContent = JSON.stringify({strays, measured});
"""


def names(rng):
    """Each character is repeated in a name of its own, so that no narrow one makes up for it."""
    for script in SCRIPTS:
        for char in script:
            yield char * rng.randint(4, 16)
            yield char * 70
        for _ in range(60):
            words = ("".join(rng.choices(script, k=rng.randint(1, 12))) for _ in range(rng.randint(1, 4)))
            yield " ".join(words) + rng.choice(["", "", " 2", ", Ann"])


def check(page):
    print(page)
    rng = random.Random(page)
    lines = ["dates: 2027-03-01 to 2027-05-31", f"page: {page} mm", "holes: 30 mm", "hole inset: 6 mm"]
    for name in names(rng):
        hour = rng.randint(8, 15)
        times = rng.choice(["all day"] + [f"{hour}:00-{hour + n}:{n + 1}0" for n in (0, 1, 2)] * 3)
        lines.append(f"2027-0{rng.randint(3, 5)}-{rng.randint(1, 30):02} | {times} | {name}")

    make_pages(lines)
    pages = "".join(path.read_text() for path in sorted(Path("pages").iterdir()))
    Path("all.html").write_text(f"<meta charset=utf-8><body>{pages}<script>{MEASURE}</script>")
    document = run_chromium("--dump-dom", "all.html")
    found = json.loads(html.unescape(re.search(r"<body>(\{.*\})", document)[1]))
    assert min(found["measured"].values()) > 100, found["measured"]
    assert not found["strays"], (len(found["strays"]), found["strays"][:3])


skip_without_chromium(fonts=["DejaVu Sans", "Liberation Sans"])
for page in ["67 x 105", "95 x 171", "210 x 297"]:
    check(page)
