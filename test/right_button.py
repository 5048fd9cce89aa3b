#!/usr/bin/env python3
"""Dragging in a box with the mouse's right button leaves it empty.

A page test can only drag with the left, so this uses the built site.
"""
import os

from driving import Tab, chromium, give_up_after, serve

if __name__ == "__main__":
    give_up_after(120)
    with chromium() as browser:
        tab = Tab(browser, serve(os.environ["SITE"]))
        tab.open_lesson('[aria-label="a: 0 samples"]')
        tab.press('[aria-label="Sample 1"]', "mouse", slide=40)
        tab.press('[aria-label="Sample 2"]', "mouse", slide=40, button="right")
        counts = [len(strokes) for strokes in tab.strokes()]
        assert counts == [1, 0, 0], f"the boxes have {counts} strokes"
