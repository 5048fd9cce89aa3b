#!/usr/bin/env python3
"""Once a stylus has written in a lesson, no finger does, on any sheet of it.

A page test has no stylus, so this writes on the built site with Chromium's emulated one.
"""
import os

from driving import Tab, chromium, give_up_after, serve


def try_a_lesson(tab):
    tab.click('[aria-label="a: 0 samples"]')
    tab.write_with_pen(1)
    tab.touch(2)
    tab.expect_sheet("a", strokes=[1, 0, 0])

    tab.click("dialog footer .primary")
    tab.touch(1)
    tab.expect_sheet("b", strokes=[0, 0, 0])

    tab.click('dialog [aria-label="Close"]')
    tab.find('[aria-label="a: 1 sample"]')
    tab.click('[aria-label="b: 0 samples"]')
    tab.touch(1)
    tab.expect_sheet("b", strokes=[1, 0, 0])


class LessonTab(Tab):
    def write_with_pen(self, box):
        self.press(f'[aria-label="Sample {box}"]', "pen", slide=40)

    def touch(self, box):
        self.draw([self.find(f'[aria-label="Sample {box}"]')], "touch")

    def expect_sheet(self, symbol, strokes):
        found = self.text("dialog h2 b"), [len(box) for box in self.strokes()]
        assert found == (symbol, strokes), f"expected {symbol, strokes}, and found {found}"


if __name__ == "__main__":
    give_up_after(120)
    with chromium() as browser:
        try_a_lesson(LessonTab(browser, serve(os.environ["SITE"])))
