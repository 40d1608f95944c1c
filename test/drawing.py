#!/usr/bin/env python3
"""Looks at how Chromium draws the built page, in ways that a scene can't."""
import json
import os
import re
import shutil
import subprocess
import sys

from built_server import PASSWORD, URL, browser, join, sheet, start_server, wait_for


class Tab:
    """A tab in Chromium, which is driven by the DevTools protocol over a pair of pipes."""

    def __init__(self, program):
        flags = ["--headless", "--remote-debugging-pipe", "--no-proxy-server", f"--user-data-dir={os.getcwd()}/profile"]
        if os.environ.get("STET_NO_BROWSER_SANDBOX"):
            flags.append("--no-sandbox")
        command = ["sh", "-c", 'exec "$@" 3<&0 4>&1 </dev/null >chromium.log 2>&1', "sh", program, *flags]
        self.process = subprocess.Popen(command, stdin=subprocess.PIPE, stdout=subprocess.PIPE)
        self.session = {}
        target = self.call("Target.createTarget", url="about:blank")
        self.session = self.call("Target.attachToTarget", flatten=True, **target)
        self.call("Emulation.setDeviceMetricsOverride", width=1000, height=1600, deviceScaleFactor=1, mobile=False)

    def call(self, method, **params):
        self.process.stdin.write(json.dumps({"id": 1, "method": method, "params": params} | self.session).encode() + b"\0")
        self.process.stdin.flush()
        while True:
            message = bytearray()
            while (byte := self.process.stdout.read(1)) != b"\0":
                assert byte, open("chromium.log").read()
                message += byte
            reply = json.loads(message)
            if "id" in reply:
                assert "result" in reply, reply
                return reply["result"]

    def run(self, script):
        reply = self.call("Runtime.evaluate", expression=script, awaitPromise=True, returnByValue=True)
        assert "exceptionDetails" not in reply, reply
        return reply["result"].get("value")

    def wait_for(self, selector):
        wait_for(lambda: self.run(f"[...document.querySelectorAll({json.dumps(selector)})].map(it => 0)")[0])

    def visit(self, path, selector):
        self.run("document.body?.replaceChildren()")
        self.call("Page.navigate", url=URL + path)
        self.wait_for(selector)

    def open_dialog(self, label):
        """Presses again until the page's script has come."""
        button = f"[...document.querySelectorAll('button')].find(it => it.innerText.trim() == {json.dumps(label)})"
        wait_for(lambda: self.run(f"document.querySelector('dialog[open]') ? [0] : ({button}?.click(), [])")[0])

    def close(self):
        self.process.stdin.close()
        self.process.wait()


# Gives the box and text of each radio button's or tick box's label, and whether it's chosen. Nothing
# has the focus, which isn't a mark.
LABELS = """(async () => {
  document.activeElement.blur()
  await new Promise(requestAnimationFrame)
  document.getAnimations().forEach(it => it.finish())
  const inputs = (document.querySelector('dialog[open]') ?? document).querySelectorAll('[type=radio], [type=checkbox]')
  return [...inputs].map(input => {
    const label = input.closest('label'), { x, y, width, height } = label.getBoundingClientRect()
    return { name: input.ariaLabel, is_chosen: input.checked, clip: { x: x + scrollX, y: y + scrollY, width, height, scale: 1 } }
  })
})()"""

# Counts the pixels that are light in one PNG and dark in the other. Edges differ a little anyway.
DIFFERENCE = """async (...pictures) => {
  const [a, b] = await Promise.all(pictures.map(async picture => {
    const image = await createImageBitmap(new Blob([Uint8Array.from(atob(picture), it => it.charCodeAt())]))
    const pen = new OffscreenCanvas(image.width, image.height).getContext('2d')
    pen.drawImage(image, 0, 0)
    return pen.getImageData(0, 0, image.width, image.height).data
  }))
  return a.filter((level, at) => at % 4 == 1 && Math.abs(level - b[at]) > 128).length
}"""


def unmarked(tab):
    """Clicks each radio button and tick box, and returns those that look the same chosen or not."""
    pictures = {}

    def look():
        labels = tab.run(LABELS)
        for label in labels:
            seen = pictures.setdefault(label["name"], {})
            if label["is_chosen"] not in seen:
                seen[label["is_chosen"]] = tab.call("Page.captureScreenshot", clip=label["clip"])["data"]
        return [label["name"] for label in labels]

    for name in look():
        tab.run(f"document.querySelector({json.dumps(f'[aria-label={json.dumps(name)}]')}).click()")
        look()
    assert pictures
    return [name for name, seen in pictures.items() if tab.run(f"({DIFFERENCE})('{seen[True]}', '{seen[False]}')") < 10]


def open_negotiation(admin, sides, terms, nanny_cant=()):
    """Both sides give their points, and prefer each later choice."""
    ids = {person["name"]: person["id"] for person in admin("people/list")}
    terms = [
        {"id": t, "name": name, "choices": [{"id": t * 10 + c, "text": text} for c, text in enumerate(choices)]}
        for t, (name, choices) in enumerate(terms.items())
    ]
    id = admin("agendas/open", family_id=ids["fay"], nanny_id=ids["nia"], agenda={"title": "Leo", "terms": terms})
    card = [[10 * c for c, _ in enumerate(term["choices"])] for term in terms]
    blank = sheet([[0] * len(row) for row in card])
    for side, ruled_out in zip(sides, [(), nanny_cant]):
        side("points/save", id=id, seen_terms=terms, change={"was": blank, "now": sheet(card, ruled_out)})
    return id


def check_forced_colors(tab, admin, sides):
    """When the browser forces its own colors, whatever is chosen has to look different."""
    id = open_negotiation(admin, sides, {"Pay": ["$24", "$26", "$28"], "Finish": ["5 pm", "6 pm"]})
    tab.call("Emulation.setEmulatedMedia", features=[{"name": "forced-colors", "value": "active"}])
    tab.visit(f"/negotiations/{id}", "main .card")
    tab.open_dialog("Make the first offer")
    found = unmarked(tab)
    tab.run("document.querySelector('a[href$=points]').click()")
    tab.wait_for(".sliders")
    found += unmarked(tab)
    sides[0]("offers/send", id=id, seen=0, picks=[0, 0], message="")
    tab.visit(f"/negotiations/{id}", ".offer")
    tab.open_dialog("Make a counteroffer")
    found += unmarked(tab)
    assert not found, f"these look the same whether or not they're chosen: {found}"


# Gives each paragraph on top as its characters, with the middle of where each one is drawn.
PARAGRAPHS = """(() => {
  const paragraphs = new Map(), range = new Range()
  const texts = document.createTreeWalker(document.querySelector('dialog[open]') ?? document.querySelector('main'), NodeFilter.SHOW_TEXT)
  for (let text; text = texts.nextNode();) {
    const paragraph = text.parentElement.closest('p, dd, dt, li, label, div, h1, h2, h3')
    if (!paragraphs.has(paragraph)) paragraphs.set(paragraph, [])
    for (let at = 0; at < text.length; at++) {
      range.setStart(text, at), range.setEnd(text, at + 1)
      const { x, y, width, height } = range.getBoundingClientRect()
      if (width > 0) paragraphs.get(paragraph).push({ char: text.data[at], x: x + width / 2, y: y + height / 2 })
    }
  }
  return [...paragraphs.values()]
})()"""


def jumbled(tab, pieces):
    """Returns each paragraph in which something is drawn on the wrong side of a piece, or inside it."""
    found, count = set(), 0
    for chars in tab.run(PARAGRAPHS):
        text = "".join(it["char"] for it in chars)
        for match in re.finditer("|".join(map(re.escape, pieces)), text):
            count += 1
            for at, other in enumerate(chars):
                beside = [it for it in chars[match.start() : match.end()] if abs(it["y"] - other["y"]) < 8]
                if not match.start() <= at < match.end() and any((other["x"] < it["x"]) != (at < match.start()) for it in beside):
                    found.add(text)
    assert count > 0
    return sorted(found)


def check_directions(tab, admin, sides):
    """The page reads left to right, so each term and choice has to be whole, and in its place."""
    terms = {
        "Day off": ["ראשון", "שישי"],
        "חופשה": ["10 ימים", "20 ימים"],
        "الأجر": ["24 dollars", "28 dollars"],
        "Start": ["٨ صباحا", "٩ صباحا"],
    }
    pieces = [*terms, *(choice for choices in terms.values() for choice in choices)]
    id = open_negotiation(admin, sides, terms, nanny_cant=[(1, 0), (2, 0)])
    offers = [[1, 1, 1, 1], [0, 0, 0, 0], [0, 1, 1, 0]]
    sides[0]("offers/send", id=id, seen=0, picks=offers[0], message="")
    found = []
    for seen, button in [(1, "Accept this offer"), (2, "Make a counteroffer")]:
        tab.visit(f"/negotiations/{id}", ".offer")
        tab.open_dialog(button)
        sides[0]("offers/send", id=id, seen=seen, picks=offers[seen], message="")
        tab.wait_for(f".history li:nth-child({seen + 1})")
        tab.wait_for(".trade")
        found += jumbled(tab, pieces)
        tab.run("document.querySelector('dialog[open]').close()")
        found += jumbled(tab, pieces)
    assert not found, f"these are drawn out of order: {found}"


def main():
    program = os.environ.get("CHROME_PATH") or next(filter(None, map(shutil.which, ["chromium", "google-chrome"])), None)
    if not program:
        open(os.environ["SKIP_FILE"], "w").write("It needs Chromium.")
        sys.exit()
    server, admin, tab = start_server(), browser(), None
    try:
        wait_for(lambda: admin("account/sign_in", email="admin@example.com", password=PASSWORD))
        sides = [join("fay"), join("nia")]
        tab = Tab(program)
        tab.visit("/", "form")
        body = json.dumps({"email": "nia@example.com", "password": PASSWORD})
        request = {"method": "POST", "headers": {"content-type": "application/json"}, "body": body}
        assert tab.run(f"fetch('/_calls/account/sign_in', {json.dumps(request)}).then(it => it.ok)")
        check_directions(tab, admin, sides)
        check_forced_colors(tab, admin, sides)
    finally:
        server.kill()
        server.wait()
        if tab:
            tab.close()


main()
