#!/usr/bin/env -S python3 -B
"""A solved square plays its music, under the browser's real rule about when sound may start."""
from support.chromium import first_visit

POPPY, LUPIN, BROOM, BESIDE_LUPIN = (-416, 319), (-383, -126), (428, 325), (-84, -429)

COUNT_NOTES = """
  var notes = 0
  const startNote = OscillatorNode.prototype.start
  OscillatorNode.prototype.start = function (when) {
    if (this.context.state == "running") notes += 1
    startNote.call(this, when)
  }
"""


def plays_when_solved(tab):
    for ring in [BROOM, POPPY, LUPIN]:
        tab.drag(ring, ring)
    tab.drag(BROOM, BESIDE_LUPIN)
    assert tab.becomes_true("document.querySelector('.dancing') != null"), "it wasn't solved"
    return tab.becomes_true("notes >= 3")


with first_visit(COUNT_NOTES) as tab:
    assert plays_when_solved(tab), "there's no music"

# A browser doesn't allow sound for these keys, as it does for a click.
for key, code in [("Alt", 18), ("Escape", 27)]:
    with first_visit(COUNT_NOTES) as tab:
        tab.press(key, code)
        assert plays_when_solved(tab), f"there's no music if the visit began with {key}"
