#!/usr/bin/env -S python3 -B
"""A click with no pointer, which is a screen reader's, taps a ring and gives it the keys."""
from support.chromium import JUNE, first_visit

COUNTS = "[...document.querySelectorAll('.ring .count')].map(count => count.textContent).join(' ')"


def click_ring(tab, name):
    tab.evaluate(f"""document.querySelector('.ring.troupe-{name}').dispatchEvent(
      new PointerEvent('click', {{ bubbles: true }}))""")


with first_visit() as tab:
    tab.call("Page.navigate", url=tab.evaluate("location.origin") + f"/?h={JUNE}")
    assert tab.becomes_true(f"{COUNTS} == '5 7 7 9 7 7'"), "June didn't open"
    for name in ["iris", "poppy", "poppy"]:
        click_ring(tab, name)
        assert tab.evaluate(f"document.activeElement.matches('.troupe-{name}')"), f"{name} hasn't the keys"
    assert tab.becomes_true("document.querySelectorAll('.advice .earned').length == 3"), "it wasn't won"

    tab.click("Remix")
    click_ring(tab, "iris")
    tab.call("Input.dispatchKeyEvent", type="rawKeyDown", key="+")
    assert tab.evaluate("document.querySelector('.controls strong').textContent") == "Iris"
    assert tab.evaluate(COUNTS) == "7 7 7 8 7 7"
