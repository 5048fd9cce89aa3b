#!/usr/bin/env python3
"""A touch whose middle is inside a box writes there and presses nothing, however broad it is.

Chromium gives a broad touch to whatever looks clickable nearby. A page test's finger is only a
point, so this uses the built site.
"""
import math
import os
import time

from driving import Tab, chromium, give_up_after, serve

CLEAR, STAR = '[aria-label="Clear sample {}"]', '[aria-label="Star sample {}"]'


def dot_the_third_box(tab):
    tab.fill_new_sheet(390, 844)
    for radius in [12, 20]:
        for spots in [(150, -245)], [(150, -240)], [(250, -240)], [(150, -245), (190, -205)]:
            tab.expect_written(3, spots, radius)


def dot_the_foot_of_a_box(tab):
    for width, height, y in [(390, 844, 125), (844, 390, 125), (820, 1180, 133)]:
        tab.fill_new_sheet(width, height)
        for radius in [12, 20]:
            tab.expect_written(1, [(150, y)], radius)
        tab.draw([tab.find(CLEAR.format(1))], "touch", radius=20)
        assert tab.sheet() == ([0, 1, 1], None)


def go_round_the_boxes(tab):
    for width, height, radius in [(390, 844, 20), (320, 568, 12), (568, 300, 60), (844, 390, 20)]:
        tab.fill_new_sheet(width, height)
        for box in [1, 3]:
            for spot in around_a_box(inset=4):
                tab.expect_written(box, [spot], radius)

        # These may press a button, but never write.
        for spot in around_a_box(inset=-6):
            before, _ = tab.sheet()
            tab.draw(tab.places_in(1, [spot]), "touch", radius=radius)
            after, _ = tab.sheet()
            assert all(new <= old for new, old in zip(after, before)), f"{spot} left {after}"


def around_a_box(inset):
    across = [(x, y) for x in [30, 150, 260, 330] for y in [-260 + inset, 140 - inset]]
    return across + [(x, y) for x in [inset, 360 - inset] for y in [-230, 110]]


def tap_all_over_the_buttons(tab):
    tab.fill_new_sheet(390, 844)
    for button, result in [(CLEAR, ([0, 1, 1], None)), (STAR, ([1, 1, 1], None))]:
        frame = tab.frame(button.format(1))
        for x in [frame["left"] + 5, frame["right"] - 5]:
            for y in [frame["top"] + 5, frame["bottom"] - 5]:
                tab.draw([(x, y)], "touch", radius=20)
                assert tab.sheet() == result, f"tapping {button} at {x, y} left {tab.sheet()}"
                tab.click("dialog .undo")


class TouchTab(Tab):
    def fill_new_sheet(self, width, height):
        """Leaves a stroke in each box of a new sheet, and a star on the first."""
        if self.read("document.querySelector('dialog') != null"):
            self.click('dialog [aria-label="Close"]')
        self.send("Emulation.setDeviceMetricsOverride", width=width, height=height,
                  deviceScaleFactor=1, mobile=True)
        self.open_lesson(".tile:not(.written)")

        # Any sooner, and a touch might be the second of a double tap.
        time.sleep(0.6)
        for box in [1, 2, 3]:
            self.press(f'[aria-label="Sample {box}"]', "mouse", slide=30)
        self.click(STAR.format(1))
        self.read("document.querySelector('.sheet').scrollTop = 0")
        assert self.sheet() == ([1, 1, 1], 1)

    def ink(self):
        """Gives each box's strokes, and the box that has the star."""
        stars = self.read("[...document.querySelectorAll('.box .star')].map(it => it.ariaPressed)")
        return self.strokes(), stars.index("true") + 1 if "true" in stars else None

    def sheet(self):
        """Gives how many strokes each box has, and the box that has the star."""
        boxes, star = self.ink()
        return [len(strokes) for strokes in boxes], star

    def expect_written(self, box, spots, radius):
        before = self.ink()
        self.draw(self.places_in(box, spots), "touch", radius=radius)
        boxes, star = self.ink()
        counts = [len(strokes) for strokes in boxes]
        what = f"touching box {box} at {spots} with a radius of {radius} left {counts, star}"
        assert boxes[box - 1], what
        stroke = boxes[box - 1].pop()
        assert (boxes, star) == before, what
        for end in [0, -1]:
            assert math.dist(stroke[end], spots[end]) <= 2, f"{what}, and drew {stroke}"


if __name__ == "__main__":
    give_up_after(240)
    with chromium() as browser:
        tab = TouchTab(browser, serve(os.environ["SITE"]))
        tab.send("Emulation.setTouchEmulationEnabled", enabled=True)
        dot_the_third_box(tab)
        dot_the_foot_of_a_box(tab)
        go_round_the_boxes(tab)
        tap_all_over_the_buttons(tab)
