#!/usr/bin/env python3
"""Checks that nothing in the printed report covers anything else, or is too wide for a sheet.

A page test can't split a page into sheets. So this gives the built site its print styles in
Chromium, and lays it out in columns the size of a sheet, which are split in the same way.
"""
import functools
import http.server
import json
import os
import shutil
import subprocess
import sys
import tempfile
import threading

# The part of a sheet that's printed on, in pixels.
A4, LETTER, A4_LANDSCAPE = (718, 1046), (740, 980), (1046, 718)

# The numbers of sources and of frequencies. Some make the tables too long for a sheet, and some
# the summary.
SIZES = [(9, 12), (30, 2), (43, 2), (46, 2), (60, 1), (1, 31), (1, 60)]
METHODS, PAPERS = ("fixed", "worked_out"), (A4, LETTER, A4_LANDSCAPE)
CASES = [(*size, method, paper) for size in SIZES for method in METHODS for paper in PAPERS]

# In these, two ranges of each source meet at 2 Hz, so its table has a note for each.
CASES += [(30, 3, method, paper, 2) for method in METHODS for paper in PAPERS]

SHOW_REPORT = """async height => {
  const found = async find => {
    while (!find()) await new Promise(resolve => setTimeout(resolve, 10))
    return find()
  }
  const tab = await found(() => document.querySelectorAll(".modes [role=tab]")[1])
  tab.click()
  await found(() => document.querySelector(".sheet"))
  Object.assign(document.body.style, {
    display: "block", columns: "1", columnFill: "auto", height: `${height}px`, minHeight: "0",
  })
  return [...document.querySelectorAll(".panel :is(h2, p, tbody tr, .totals div)")]
    .flatMap(line => [...line.getClientRects()].map(box => ({...box.toJSON(), text: line.innerText})))
}"""

CUT_OFF = """[...document.querySelectorAll(".panel table")]
  .filter(table => table.getBoundingClientRect().right > innerWidth + 1)
  .map(table => table.closest(".panel").querySelector("h2").innerText)"""


def budget(sources, frequencies, method, meeting=None):
    spread = {"stated": {"size": 0.01, "distribution": "normal"}}
    ranges = [(1, meeting), (meeting, 100)] if meeting else [(1, 100)]
    bands = [{"from": low, "to": high, "spread": spread} for low, high in ranges]
    return {
        "title": "Test", "method": method, "coverage": 2, "target": 0.1, "correlations": [],
        "frequencies": list(range(1, frequencies + 1)),
        "sources": [
            {"id": id, "name": f"Source {id}", "unit": "dB", "sensitivity": 1, "bands": bands}
            for id in range(sources)
        ],
    }


def wide_budget(method):
    """Has long entries in every column of a table, and of the summary."""
    def source(id, name, unit, sensitivity, to, spread):
        bands = [{"from": 1, "to": to, "spread": spread}]
        return {"id": id, "name": name, "unit": unit, "sensitivity": sensitivity, "bands": bands}

    stated = {"stated": {"size": 0.012345, "distribution": "normal_k2", "degrees": 1000}}
    reference = source(1, "Calibration of the reference microphone", "dB", 1, 12500, stated)

    # With 95%, this range gives the summary a higher figure at 12.5 kHz.
    reference["bands"].append({"from": 12500, "to": 20000, "spread": {"readings": [0, 0.012]}})
    return {**budget(0, 0, method), "frequencies": [31.5, 12500], "sources": [
        reference,
        source(2, "Static pressure in the coupler", "kPa", -0.0075, 100, stated),
        source(3, "Repeatability", "dB", 1, 100, {"readings": [0, 0.001] * 50}),
    ]}


class Browser:
    """Talks to Chromium, which reads from descriptor 3 and writes to 4."""

    def __init__(self, program, profile):
        flags = ["--headless", "--remote-debugging-pipe", f"--user-data-dir={profile}"]
        if os.environ.get("STET_NO_BROWSER_SANDBOX"):
            flags.append("--no-sandbox")
        self.process = subprocess.Popen(
            ["sh", "-c", 'exec "$@" 3<&0 4>&1 </dev/null >/dev/null 2>&1', "sh", program, *flags],
            stdin=subprocess.PIPE, stdout=subprocess.PIPE,
        )
        self.session = {}
        target = self.call("Target.createTarget", url="about:blank")
        self.session = self.call("Target.attachToTarget", flatten=True, **target)

    def call(self, method, **params):
        message = {"id": 1, "method": method, "params": params, **self.session}
        self.process.stdin.write(json.dumps(message).encode() + b"\0")
        self.process.stdin.flush()
        while True:
            text = b"".join(iter(lambda: self.process.stdout.read(1) or b"\0", b"\0"))
            if "id" in (reply := json.loads(text)):
                return reply["result"]

    def run(self, code):
        reply = self.call("Runtime.evaluate", expression=code, awaitPromise=True, returnByValue=True)
        assert "exceptionDetails" not in reply, reply
        return reply["result"].get("value")


class QuietHandler(http.server.SimpleHTTPRequestHandler):
    def log_message(self, *_):
        pass


def show_report(browser, url, saved, paper):
    width, height = paper
    browser.call("Emulation.setDeviceMetricsOverride", width=width, height=height,
                 deviceScaleFactor=1, mobile=False)
    browser.run(f"localStorage.budget = {json.dumps(json.dumps(saved))}")
    browser.call("Page.navigate", url=url)
    return browser.run(f"({SHOW_REPORT})({height})")


def cut_off(browser, url, method, paper):
    # A sheet that's long enough for the whole report keeps it in one column.
    lines = show_report(browser, url, wide_budget(method), (paper[0], 5000))
    for words in "Effective degrees", "with another range":
        assert any(words in line["text"] for line in lines) == (method == "worked_out")
    return browser.run(CUT_OFF)


def overlaps(browser, url, sources, frequencies, method, paper, meeting=None):
    lines = show_report(browser, url, budget(sources, frequencies, method, meeting), paper)
    assert any("meet here" in line["text"] for line in lines) == bool(meeting)
    assert sum(line["height"] > 0 for line in lines) >= (sources + 4) * frequencies
    return [
        (above["text"], below["text"])
        for above, below in zip(lines, lines[1:])
        if below["left"] < above["right"] and below["top"] < above["bottom"] - 1
    ]


def main():
    program = os.environ.get("CHROME_PATH") or shutil.which("chromium")
    assert program, "This needs chromium on the PATH, or CHROME_PATH."
    handler = functools.partial(QuietHandler, directory=os.environ["SITE"])
    server = http.server.ThreadingHTTPServer(("127.0.0.1", 0), handler)
    threading.Thread(target=server.serve_forever, daemon=True).start()
    url = f"http://127.0.0.1:{server.server_port}/"
    with tempfile.TemporaryDirectory(ignore_cleanup_errors=True) as profile:
        browser = Browser(program, profile)
        try:
            browser.call("Emulation.setEmulatedMedia", media="print")
            browser.call("Page.navigate", url=url)
            faults = [(case, pair) for case in CASES for pair in overlaps(browser, url, *case)]
            too_wide = [
                (method, paper, title) for method in METHODS for paper in PAPERS
                for title in cut_off(browser, url, method, paper)
            ]
        finally:
            browser.process.stdin.close()
            browser.process.wait(30)
    for case, (above, below) in faults:
        print(f"{case}: {' '.join(above.split())!r} overlaps {' '.join(below.split())!r}")
    for method, paper, title in too_wide:
        print(f"{method}, {paper}: the table under {title!r} is cut off")
    sys.exit(1 if faults or too_wide else 0)


main()
