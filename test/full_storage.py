#!/usr/bin/env -S python3 -B
"""However little room the browser has, renaming a won dance either happens whole or changes nothing."""
from support.chromium import JUNE, first_visit

POPPY, IRIS, LONGEST_TITLE = (346, 0), (-346, 0), "🥁" * 30
TITLE = "document.querySelector('hgroup h2')?.textContent"
STARS = "document.querySelectorAll('.advice .earned').length"
SAVES = "Object.entries(localStorage).filter(([key]) => key != 'filler').sort()"
FILL = """localStorage.filler = '';
  for (let size = 1 << 23; size > 0; size >>= 1) try { localStorage.filler += 'x'.repeat(size) } catch {}"""


def visit(tab, address, title):
    tab.call("Page.navigate", url=tab.evaluate("location.origin") + address)
    assert tab.becomes_true(f"{TITLE} == {title!r}"), f"{address} didn't open {title}"


with first_visit() as tab:
    visit(tab, f"/?h={JUNE}", "Six for June")
    for ring in [IRIS, POPPY, POPPY]:
        tab.drag(ring, ring)
    assert tab.becomes_true(f"{STARS} == 3"), "it wasn't solved"
    before = tab.evaluate(SAVES)
    tab.evaluate("void (window.dusk = document.querySelector('.evening'))")
    tab.evaluate(FILL)
    tab.click("Rename")
    assert tab.becomes_true("document.activeElement.matches('dialog input')"), "the field didn't open"
    tab.evaluate("document.activeElement.select()")
    tab.call("Input.insertText", text=LONGEST_TITLE)

    # The steps are small enough that at some of them, the save fits and the note of what was played
    # last doesn't.
    for refusals in range(40):
        tab.click("Save")
        if tab.evaluate(TITLE) == LONGEST_TITLE:
            break
        assert tab.becomes_true("document.querySelector('dialog .alert') != null"), "it didn't say so"
        assert tab.evaluate(SAVES) == before, "a refused renaming changed what's saved"
        tab.evaluate("localStorage.filler = localStorage.filler.slice(50)")

    assert 0 < refusals < 39, f"it was refused {refusals} times"
    assert len(tab.evaluate(SAVES)) == len(before), "the old title's save was left behind"
    assert tab.evaluate("dusk.isConnected"), "the square was drawn afresh, so dusk fell again"
    tab.evaluate("document.querySelector('hgroup').remove()")  # So that `visit` waits for the new page.
    visit(tab, "/", LONGEST_TITLE)
    assert tab.evaluate(STARS) == 3, "the win was lost"
