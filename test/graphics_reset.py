#!/usr/bin/env python3
# A game whose graphics are reset has to look just like one whose graphics aren't. A page test can't
# wipe a canvas, so this plays the built page. With --crash, it really crashes Chromium's GPU.
import functools
import math
import random
import sys

sys.dont_write_bytecode = True
from chromium import Chromium

IS_CRASH = "--crash" in sys.argv
CANVAS_COUNT = 6
GPU_FLAGS = [
    "--enable-gpu", "--ignore-gpu-blocklist", "--enable-gpu-rasterization",
    "--use-angle=swiftshader", "--enable-unsafe-swiftshader", "--disable-gpu-process-crash-limit",
]


def play(page, seconds):
    page.run(f"rig.play({seconds})")


def box_of(page, element):
    return page.run(f"{element}.getBoundingClientRect().toJSON()")


def press(page, label):
    buttons = "[...document.querySelectorAll('button')]"
    box = box_of(page, f"{buttons}.find(button => button.textContent == {label!r})")
    page.click(box["x"] + box["width"] / 2, box["y"] + box["height"] / 2)
    play(page, 0.25)


# The place is in the stage's millimeters.
def pat(page, x, y):
    box = box_of(page, "document.querySelector('#stage')")
    page.click(box["x"] + x * box["width"] / 480, box["y"] + y * box["width"] / 480)
    play(page, 0.75)


def text_of(page, selector):
    return page.run(f"document.querySelector('{selector}').innerText")


def tightness(page):
    return int(text_of(page, ".meter b").rstrip("%"))


# Bakes an even round, with the same resets at every step, and gives what was seen after each.
def bake(resets):
    with Chromium(GPU_FLAGS if IS_CRASH else []) as page:
        seen = {}

        def look(moment):
            seen[moment] = (page.run("rig.picture()"), text_of(page, "main"))

        def reset_graphics(step):
            assert text_of(page, "[aria-current=step]") == step
            for name, reset in resets.items():
                reset(page)
                play(page, 0.25)
                look(f"at {step}, after {name}")

        play(page, 0.5)
        for i in range(14):
            angle, radius = i * 2.4, 26 + 2 * i
            pat(page, 240 + radius * math.cos(angle), 200 + radius * math.sin(angle))

        reset_graphics("Pat")
        play(page, 2)
        before = tightness(page)
        pat(page, 300, 240)
        assert tightness(page) > before, "a tap on the round didn't pat it"
        look("after a pat")

        press(page, "Lift it to the oven")
        play(page, 2)
        reset_graphics("Swing")
        press(page, "Slap it on the wall")
        reset_graphics("Bake")
        while text_of(page, "h2") != "20 s on the wall":
            play(page, 0.25)

        press(page, "Take it out")
        reset_graphics("Eat")
        assert text_of(page, "h2") == "Tandoori classic"
        picture = page.run("rig.picture()")
        press(page, "Save a picture")
        assert page.run("rig.savedPicture()") == picture, "another picture was saved"
        return seen


def number_canvases(page):
    page.run("rig.forget()")
    page.tell_tab("HeapProfiler.collectGarbage")
    return range(page.run("rig.number()"))


# Each reset takes a quarter of a second, as this does.
def leave_alone(page):
    play(page, 0.25)


def wipe_all(page):
    canvases = number_canvases(page)
    for canvas in canvases:
        page.run(f"rig.lose({canvas})")
    play(page, 0.25)
    for canvas in canvases:
        page.run(f"rig.restore({canvas})")


# A browser may lose any of the page's canvases, including those that aren't on the page.
def wipe_one(canvas, page):
    canvases = number_canvases(page)
    assert len(canvases) == CANVAS_COUNT, f"the page has {len(canvases)} canvases"
    page.run(f"rig.lose({canvas})")
    play(page, 0.25)
    page.run(f"rig.restore({canvas})")


# It may hand them back in any order, and the page may draw a frame before it has them all.
def wipe_unevenly(rng, page):
    canvases = list(number_canvases(page))
    for canvas in canvases:
        page.run(f"rig.lose({canvas})")
    rng.shuffle(canvases)
    early = rng.randrange(1, len(canvases))
    for canvas in canvases[:early]:
        page.run(f"rig.restore({canvas})")
    play(page, 0.25)
    for canvas in canvases[early:]:
        page.run(f"rig.restore({canvas})")


def crash_gpu(page):
    page.tell_browser("Browser.crashGpuProcess")
    page.run("rig.heard('contextlost')")
    play(page, 0.25)
    page.run("rig.heard('contextrestored')")


# Once a pen has filled a gradient, Chromium dithers its shadows, which moves a color by up to 2.
def are_alike(one, other):
    (picture, text), (other_picture, other_text) = one, other
    return text == other_text and all(abs(a - b) <= 2 for a, b in zip(picture, other_picture))


def main():
    if IS_CRASH:
        resets = {"a crash": crash_gpu, "another crash": crash_gpu}
    else:
        resets = {"a wipe": wipe_all, "another wipe": wipe_all}
        rng = random.Random(1)
        for i in range(CANVAS_COUNT):
            resets[f"a wipe of canvas {i}"] = functools.partial(wipe_one, i)
        for i in range(3):
            resets[f"uneven wipe {i}"] = functools.partial(wipe_unevenly, rng)

    expected = bake({name: leave_alone for name in resets})
    assert len({tuple(picture) for picture, _ in expected.values()}) > 4, "nothing was drawn"
    seen = bake(resets)
    wrong = [moment for moment in expected if not are_alike(seen[moment], expected[moment])]
    if wrong:
        sys.exit(f"{len(wrong)} of {len(expected)} looks were wrong, the first {wrong[0]}")


main()
