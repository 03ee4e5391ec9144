#!/usr/bin/env -S python3 -B
"""On a slow device, "All dances" doesn't wait for all the encores to be found, and none is lost."""
import json

from support.chromium import first_visit

LISTED = "[...document.querySelectorAll('.encores .title')].map(title => Number(title.textContent))"

# Between the encores with a star are attempts that it takes a puzzle to rule out.
starred = list(range(13, 613, 2))
save = {
    "best": [[number, 1] for number in starred],
    "attempts": [[number + 1, {"rings": [], "dancers_moved": 0, "hinted": []}] for number in starred],
}

with first_visit(f"localStorage.setItem('drum-tower', {json.dumps(save)!r})") as tab:
    tab.call("Emulation.setCPUThrottlingRate", rate=10)
    tab.click("All dances")
    assert tab.evaluate("document.querySelector('.chooser').open"), "the dialog didn't open"
    assert len(tab.evaluate(LISTED)) < len(starred), "the dialog waited for the whole list"
    tab.call("Emulation.setCPUThrottlingRate", rate=1)
    assert tab.becomes_true(f"{LISTED}.join() == '{','.join(map(str, starred))}'"), tab.evaluate(LISTED)
