#!/usr/bin/env python3
"""A stroke keeps its shape, however busy the page is while it's drawn.

A page test waits for the page after every move, so this uses the built site.
"""
import json
import math
import os
import random
import tempfile
import time

from driving import Tab, chromium, give_up_after, serve, steps_of

MESSAGE = ("Happy people put up with plenty of paper, and pop a proper pen in a pocket. " * 6)[:400]
STEM = [(140, y) for y in range(-100, 101, 20)]
BOWL = [(140 + 80 * math.sin(math.pi * i / 30), -50 - 50 * math.cos(math.pi * i / 30))
        for i in range(31)]


def write_ps_on_a_slow_device(tab, guests):
    tab.add_backup(hand_with_one_p())
    tab.click(".whose .segmented button:last-child")
    tab.enter("#message", MESSAGE)
    tab.enter(".guests textarea", "\n".join(["Name", *map(str, range(guests))]))
    tab.open_lesson('[aria-label="p: 1 sample"]')
    tab.send("Emulation.setCPUThrottlingRate", rate=6)
    for box in [2, 3]:
        stem, bowl = tab.places_in(box, STEM), tab.places_in(box, BOWL)
        tab.draw_on_time(stem, "mouse", seconds=0.1)
        time.sleep(0.1)
        tab.draw_on_time(bowl, "mouse", seconds=0.25)
        _, saved = tab.wait_for_strokes(box, 2)
        assert max(x for x, _ in saved) - min(x for x, _ in saved) >= 70, f"the bowl is {saved}"
        assert all(min(math.dist(spot, drawn) for drawn in BOWL) <= 6 for spot in saved), saved


def scribble_while_the_page_is_stuck(tab):
    """A stroke comes out just the same as it does when the page hears each move as it's made."""
    rng = random.Random(1)
    tab.open_lesson('[aria-label="a: 0 samples"]')

    # A stylus comes last, since no finger writes after it.
    for pointer in ["mouse", "touch", "pen"]:
        spots = [(rng.randrange(20, 340), rng.randrange(-240, 120)) for _ in range(25)]
        places = tab.places_in(1, spots)
        for step in steps_of(places, pointer):
            tab.send(**step)
            tab.read("null")
        patient = tab.wait_for_strokes(1, 1)
        tab.click('[aria-label="Clear sample 1"]')

        tab.post("Runtime.evaluate", expression="for (end = Date.now() + 600; Date.now() < end;);")
        tab.draw_on_time(places, pointer, seconds=0.8)
        hurried = tab.wait_for_strokes(1, 1)
        assert hurried == patient, f"{pointer}: {len(hurried[0])} spots, and not {len(patient[0])}"
        tab.click('[aria-label="Clear sample 1"]')


def hand_with_one_p():
    """Edith's other characters each have three samples, as detailed as a real pen's."""
    sheets = {}
    with open("site/src/ediths_hand.txt") as lines:
        for line in lines:
            symbol, strokes = line.strip().split(" ", 1)
            boxes = [{"strokes": [traced(stroke, stretch) for stroke in strokes.split(" / ")]}
                     for stretch in [1, 1.05, 1.1]]
            sheets[symbol] = {"boxes": boxes}
    sheets["p"]["boxes"][1:] = [{"strokes": []}] * 2
    return {"sheets": sheets}


def traced(stroke, stretch):
    corners = [[int(n) for n in spot.split(",")] for spot in stroke.split()]
    spots = corners[:1]
    for start, end in zip(corners, corners[1:]):
        steps = 1 + int(math.dist(start, end) / 10)
        spots += [[a + (b - a) * (i + 1) / steps for a, b in zip(start, end)] for i in range(steps)]
    return [{"x": round(130 + x * stretch), "y": round(-y)} for x, y in spots]


class BusyTab(Tab):
    def add_backup(self, hand):
        self.find(".alphabet")
        field = self.send("Runtime.evaluate", expression="document.querySelector('[type=file]')")
        with tempfile.NamedTemporaryFile("w", suffix=".json") as file:
            json.dump(hand, file)
            file.flush()
            self.send("DOM.setFileInputFiles", files=[file.name],
                      objectId=field["result"]["objectId"])
            self.find(".tile.written")

    def draw_on_time(self, places, pointer, seconds):
        """Sends each move on time, whether or not the page has heard the last."""
        steps = steps_of(places, pointer)
        for step in steps:
            self.post(**step)
            time.sleep(seconds / len(steps))

    def wait_for_strokes(self, box, count):
        while len(strokes := self.strokes()[box - 1]) < count:
            pass
        return strokes


if __name__ == "__main__":
    give_up_after(240)
    with chromium() as browser:
        scribble_while_the_page_is_stuck(BusyTab(browser, serve(os.environ["SITE"])))
    for guests in [0, 100]:
        with chromium() as browser:
            write_ps_on_a_slow_device(BusyTab(browser, serve(os.environ["SITE"])), guests)
