#!/usr/bin/env python3
"""Looks at the built app's pixels in Chromium with forced colors on, as in a high-contrast theme.

A scene can't turn those on. This is skipped if there's no Chromium.
"""
import json
import os
import shutil
import subprocess
import tempfile

from harness import PORT, answer_all, close_round, open_round, running_server, seat, signed_in, wait_for

CHROMIUM = shutil.which("chromium") or shutil.which("chromium-browser")

# Gives the luminance of each pixel in a picture, as WCAG defines it.
LUMINANCES = """async png => {
  const picture = await createImageBitmap(new Blob([Uint8Array.from(atob(png), it => it.charCodeAt(0))]))
  const canvas = new OffscreenCanvas(picture.width, picture.height).getContext("2d")
  canvas.drawImage(picture, 0, 0)
  const rgba = [...canvas.getImageData(0, 0, picture.width, picture.height).data]
    .map(it => it <= 10 ? it / 255 / 12.92 : ((it / 255 + 0.055) / 1.055) ** 2.4)
  return Array.from({ length: rgba.length / 4 }, (_, i) =>
    0.2126 * rgba[4 * i] + 0.7152 * rgba[4 * i + 1] + 0.0722 * rgba[4 * i + 2])
}"""


class Browser:
    """One tab, driven by the DevTools protocol. Chromium reads that on fd 3, and replies on fd 4."""

    def __init__(self, profile):
        flags = ["--headless", "--remote-debugging-pipe", f"--user-data-dir={profile}"]
        if os.environ.get("STET_NO_BROWSER_SANDBOX"):
            flags.append("--no-sandbox")
        self.process = subprocess.Popen(
            ["sh", "-c", 'exec "$@" 3<&0 4>&1 >/dev/null 2>&1', "sh", CHROMIUM, *flags],
            stdin=subprocess.PIPE,
            stdout=subprocess.PIPE,
        )
        self.session, self.unread = {}, b""
        target = self.send("Target.createTarget", url="about:blank")
        self.session = self.send("Target.attachToTarget", flatten=True, **target)
        self.send("Emulation.setDeviceMetricsOverride", width=1280, height=2000, deviceScaleFactor=1, mobile=False)

    def close(self):
        self.process.terminate()
        self.process.wait()

    def send(self, method, **params):
        request = {"id": 1, "method": method, "params": params, **self.session}
        self.process.stdin.write(json.dumps(request).encode() + b"\0")
        self.process.stdin.flush()
        while True:
            while b"\0" not in self.unread:
                piece = self.process.stdout.read1()
                assert piece, "Chromium has stopped"
                self.unread += piece
            text, self.unread = self.unread.split(b"\0", 1)
            if "id" in (reply := json.loads(text)):
                assert "result" in reply, (method, reply)
                return reply["result"]

    def call(self, function, *arguments):
        expression = f"({function})(...{json.dumps(arguments)})"
        reply = self.send("Runtime.evaluate", expression=expression, awaitPromise=True, returnByValue=True)
        assert "exceptionDetails" not in reply, reply
        return reply["result"].get("value")

    def set_theme(self, scheme, is_forced):
        features = {"prefers-color-scheme": scheme, "forced-colors": "active" if is_forced else "none"}
        self.send("Emulation.setEmulatedMedia", features=[{"name": k, "value": v} for k, v in features.items()])

    def visit(self, client, path, awaited):
        name, value = client.cookie.split("=", 1)
        self.send("Network.setCookie", name=name, value=value, url=f"http://127.0.0.1:{PORT}", secure=True)
        self.send("Page.navigate", url=f"http://127.0.0.1:{PORT}{path}")
        wait_for(lambda: self.boxes(awaited))

    def boxes(self, selector):
        """Where the matching elements are, apart from any that take up no room."""
        find = "selector => [...document.querySelectorAll(selector)].map(it => it.getBoundingClientRect().toJSON())"
        return [box for box in self.call(find, selector) if box["width"] and box["height"]]

    def click(self, box):
        at = {"x": box["x"] + box["width"] / 2, "y": box["y"] + box["height"] / 2}
        for kind in ["mousePressed", "mouseReleased"]:
            self.send("Input.dispatchMouseEvent", type=kind, button="left", clickCount=1, **at)

    def pixels(self, box):
        self.call("() => document.getAnimations().forEach(it => it.finish())")
        return self.call(LUMINANCES, self.send("Page.captureScreenshot", clip=box | {"scale": 1})["data"])

    def is_filled(self, box):
        """Whether most of it stands out from the page's background."""
        [background] = self.pixels({"x": 0, "y": 200, "width": 1, "height": 1})
        pixels = self.pixels(box)
        return sum(contrast(pixel, background) for pixel in pixels) > len(pixels) / 2


def contrast(first, second):
    """Whether two luminances are as far apart as WCAG asks of a control or a chart."""
    return max(first, second) + 0.05 >= 3 * (min(first, second) + 0.05)


def set_up(log_path):
    """Returns a study that's in round 2, its lead and a panelist."""
    lead = signed_in("lead@example.com")
    study = lead.call("studies/create", new_plan={"title": "Falls"})
    lead.call("statements/add", id=study, lines="Walk.\nSwim.")
    panel = seat(lead, study, log_path, range(4), groups=[])
    open_round(lead, study)
    for panelist, rating in zip(panel, [2, 5, 8, 8]):
        answer_all(panelist, study, rating, "Because.")
    close_round(lead, study, finished=4)
    open_round(lead, study)
    answer_all(panel[0], study, 4, "Perhaps.")
    return study, lead, panel[0]


def check_rating_screen(browser, study, panelist):
    browser.visit(panelist, f"/studies/{study}/rate/1", awaited=".scale")

    # A click is ignored until the page's script has come. After that, abstaining hides the reason.
    wait_for(lambda: browser.click(*browser.boxes(".abstain")) or not browser.boxes("textarea"))
    for choice in ["2", "8", "abstain"]:
        chosen = f".scale label:has([value='{choice}'])"
        browser.click(*browser.boxes(chosen))
        wait_for(lambda: bool(browser.boxes("textarea")) == (choice != "abstain"))
        for reason in browser.boxes("textarea"):
            browser.click(reason)
            browser.send("Input.insertText", text="Too costly. ")

        marked = [box for box in browser.boxes(".scale label") if browser.is_filled(box)]
        assert marked == browser.boxes(chosen), f"{choice} is chosen, and {len(marked)} boxes are marked"

    bars = [browser.is_filled(box) for box in browser.boxes(".histogram .bar")]
    assert bars == [True] * 3, f"the bars that show are {bars}"


# Whatever is marked as chosen or current, or is sized by a figure, and how to take that away.
# The first row takes away its words, since a mark mustn't hide them.
MARKS = [
    ("main label:has(:checked), main [aria-current]", "it.style.webkitTextFillColor = 'transparent'"),
    ("main label:has(:checked)", "it.control.checked = false"),
    ("main [aria-current]", "it.removeAttribute('aria-current')"),
    ("main [style*='height'], main [style*='flex-grow']", "it.style.visibility = 'hidden'"),
]


def measure_marks(browser, client, path, awaited):
    """Yields each mark on a screen, and how many pixels clearly change when it's taken away."""
    browser.visit(client, path, awaited)
    for selector, erase in MARKS:
        browser.call("selector => { window.marks = [...document.querySelectorAll(selector)] }", selector)
        for i in range(browser.call("() => marks.length")):
            html, box = browser.call("i => [marks[i].outerHTML, marks[i].getBoundingClientRect().toJSON()]", i)
            if not (box["width"] and box["height"]):
                continue
            around = {"x": box["x"] - 4, "y": box["y"] - 4, "width": box["width"] + 8, "height": box["height"] + 8}
            before = browser.pixels(around)
            browser.call(f"i => {{ const it = marks[i]; {erase} }}", i)
            yield html, sum(map(contrast, before, browser.pixels(around)))


def check_no_mark_is_lost(browser, scheme, screens):
    """Each mark has to be at least half as plain in forced colors as it is without them."""
    lost = []
    for client, path, awaited in screens:
        browser.set_theme(scheme, is_forced=False)
        usual = list(measure_marks(browser, client, path, awaited))
        browser.set_theme(scheme, is_forced=True)
        forced = list(measure_marks(browser, client, path, awaited))
        assert usual and len(usual) == len(forced), path
        lost += [html[:100] for (html, was), (_, now) in zip(usual, forced) if now < was / 2]
    assert not lost, "\n".join([f"these are lost in {scheme} forced colors:", *lost])


def main():
    with running_server() as log_path, tempfile.TemporaryDirectory(ignore_cleanup_errors=True) as profile:
        study, lead, panelist = set_up(log_path)
        screens = [
            (panelist, f"/studies/{study}/rate/2", ".scale :checked"),
            (panelist, f"/studies/{study}/results/1", ".histogram"),
            (lead, f"/studies/{study}/results", ".split-bar"),
        ]
        browser = Browser(profile)
        try:
            for scheme in ["light", "dark"]:
                check_no_mark_is_lost(browser, scheme, screens)
                browser.set_theme(scheme, is_forced=True)
                check_rating_screen(browser, study, panelist)
        finally:
            browser.close()


if CHROMIUM:
    main()
else:
    with open(os.environ["SKIP_FILE"], "w") as reason:
        reason.write("Chromium isn't installed")
