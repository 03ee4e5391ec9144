#!/usr/bin/env -S python3 -B
"""Undo still leads back to a win after more moves than its history holds, which is 1000."""
from support.chromium import first_visit

POPPY, LUPIN, BROOM, BESIDE_LUPIN = (-416, 319), (-383, -126), (428, 325), (-84, -429)
ADVICE = "document.querySelector('.advice p').textContent"


def press_on_broom(tab, **key):
    tab.evaluate(f"""document.querySelector('.ring.troupe-broom').dispatchEvent(
      new KeyboardEvent('keydown', {{ bubbles: true, cancelable: true, ...{key} }}))""")


with first_visit() as tab:
    for ring in [BROOM, POPPY, LUPIN]:
        tab.drag(ring, ring)
    tab.drag(BROOM, BESIDE_LUPIN)
    assert tab.becomes_true("document.querySelector('.dancing') != null"), "it wasn't solved"
    verdict = tab.evaluate(ADVICE)
    tab.click("Start over")
    for i in range(1010):
        press_on_broom(tab, key=["ArrowLeft", "ArrowRight"][i % 2], shiftKey=1)
    for _ in range(1011):
        press_on_broom(tab, key="z", ctrlKey=1)
    assert tab.evaluate(ADVICE) == verdict, "the win didn't come back"
