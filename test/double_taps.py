#!/usr/bin/env python3
# The main button goes by the browser's count of taps, and in a page test every tap is a first one.
import sys
import time

sys.dont_write_bytecode = True
from chromium import Chromium


def tap(page, spot, at):
    page.tell_tab("Input.dispatchTouchEvent", type="touchStart", touchPoints=[spot], timestamp=at)
    page.tell_tab("Input.dispatchTouchEvent", type="touchEnd", touchPoints=[], timestamp=at + 0.04)
    page.run("rig.play(0.25)")


with Chromium() as page:
    page.tell_tab("Emulation.setTouchEmulationEnabled", enabled=True)
    page.run("rig.play(0.5)")
    now = time.time()

    # In the narrowest of these, the button moves between steps.
    for width, height in [(320, 800), (390, 800), (1280, 800)]:
        page.tell_tab("Emulation.setDeviceMetricsOverride",
                      width=width, height=height, deviceScaleFactor=1, mobile=True)
        for step in ["Swing", "Bake", "Eat", "Pat"]:
            box = page.run("document.querySelector('#next').getBoundingClientRect().toJSON()")
            spot = {"x": box["x"] + box["width"] / 2, "y": box["y"] + box["height"] / 2}
            now += 1
            tap(page, spot, now)
            tap(page, spot, now + 0.15)
            shown = page.run("document.querySelector('[aria-current=step]').innerText")
            assert shown == step, f"at {width} wide, a double tap led to {shown} and not {step}"
