#!/usr/bin/env python3
"""A real worker saves the largest stack in time, and a starred hand's as it's shown. A stack can
also be saved with no network.

A page test's worker and clock are simulated, so this uses the built site.
"""
import os
import pathlib
import re
import shutil
import tempfile
import time
import zlib

from driving import Tab, chromium, give_up_after, serve

THANKS = "Thank you for coming all that way, and for the lovely present. We use it every day. "
MESSAGE = ("Dear {name},\n" + THANKS * 5)[:403]
NAMES = [first + vowel + last for first in "BDJKM" for vowel in "aeiou" for last in "lnst"]


def save_the_largest_stack(tab, downloads):
    tab.set_stack(NAMES)
    for _ in range(36):
        tab.click(".pager button:last-child")
    assert tab.text(".pager .number") == "Card 37 of 100"
    assert tab.text(".message small") == "400 / 400"
    shown = tab.shown_points()

    started = time.monotonic()
    tab.click(".printing .main")
    tab.find("progress")
    tab.enter('[aria-label="How human"]', "100")
    pages = pages_of(downloads)
    seconds = time.monotonic() - started

    print(f"100 cards of 400 characters took {seconds:.1f} s")
    assert seconds < 30
    assert len(set(pages)) == len(pages) == 100
    assert points_of(pages[36]) == shown != tab.shown_points()


def save_in_a_starred_hand(tab, downloads):
    tab.click(".whose .segmented button:last-child")
    tab.click('[aria-label="a: 0 samples"]')
    for box in [1, 2, 2]:
        tab.press(f'[aria-label="Sample {box}"]', "mouse", slide=40)
    tab.click('[aria-label="Star sample 2"]')
    tab.click('dialog [aria-label="Close"]')
    tab.set_stack(["a a a", "a a a a"], message="{name}")
    tab.click(".pager button:last-child")
    shown = tab.shown_points()
    tab.click(".printing .main")
    pages = pages_of(downloads)

    # The starred a has two strokes.
    assert sum(point.startswith("M") for point in shown) == 8
    assert len(pages) == 2 and points_of(pages[1]) == shown


def save_with_the_site_gone(tab, downloads, site):
    tab.set_stack(NAMES[:2])
    tab.click(".pager button:last-child")
    shutil.rmtree(site)
    tab.click(".printing .main")
    pages = pages_of(downloads)
    assert len(pages) == 2 and points_of(pages[1]) == tab.shown_points()


class StackTab(Tab):
    def set_stack(self, names, message=MESSAGE):
        self.click(".guests summary")
        self.enter(".guests textarea", "\n".join(["Name", *names]))
        self.enter("#message", message)

    def shown_points(self):
        lines = "[...document.querySelectorAll('#note .line')].map(it => it.getAttribute('d'))"
        return " ".join(self.read(lines)).split()


def pages_of(downloads):
    """Waits for the PDF, and gives the content of each page."""
    path = pathlib.Path(downloads, "cards.pdf")
    while not path.exists():
        time.sleep(0.1)
    file = path.read_bytes()
    heads = re.finditer(rb"/Length (\d+) /Filter /FlateDecode >>\nstream\n", file)
    return [file[head.end():head.end() + int(head[1])] for head in heads]


def points_of(page):
    lines, _ = zlib.decompress(page).decode().split("\nS\n")
    return [f"M{x},{y}" if verb == "m" else f"{x},{y}"
            for x, y, verb in re.findall(r"^(\d+) (\d+) ([ml])$", lines, re.MULTILINE)]


def open_tab(browser, site, downloads):
    tab = StackTab(browser, serve(site))
    tab.send("Browser.setDownloadBehavior", behavior="allow", downloadPath=downloads)
    return tab


if __name__ == "__main__":
    give_up_after(180)
    for save in [save_the_largest_stack, save_in_a_starred_hand]:
        with chromium() as browser, tempfile.TemporaryDirectory() as folder:
            save(open_tab(browser, os.environ["SITE"], folder), folder)
    with chromium() as browser, tempfile.TemporaryDirectory() as folder:
        site = shutil.copytree(os.environ["SITE"], f"{folder}/site")
        save_with_the_site_gone(open_tab(browser, site, folder), folder, site)
