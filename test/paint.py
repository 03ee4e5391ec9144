#!/usr/bin/env -S python3 -B
"""The tolerance is visible: each ring's band stands out from its outline and from the paving."""
from support.chromium import first_visit

# Of 255, in the channel that differs most. The lines between the cobbles are fainter than this.
VISIBLE = 20


def difference(first, second):
    return max(abs(a - b) for a, b in zip(first, second))


with first_visit() as tab:
    # In a window this large, a pixel is a centimeter.
    tab.call("Emulation.setDeviceMetricsOverride", width=2300, height=1792, deviceScaleFactor=1, mobile=False)
    for name, x, y, dancers in [("Poppy", -416, 319, 9), ("Lupin", -383, -126, 8), ("Broom", 428, 325, 11)]:
        # This bearing, to the west and a little south, is clear of dancers and cords on all three.
        outline, band, paving = (
            tab.color_at((x - 0.985 * distance, y + 0.174 * distance))
            for distance in (28 + 20 * dancers + beyond for beyond in (0, 10, 30))
        )
        assert difference(band, outline) >= VISIBLE, f"{name}'s band is {band}, and its outline {outline}"
        assert difference(band, paving) >= VISIBLE, f"{name}'s band is {band}, and the paving {paving}"
