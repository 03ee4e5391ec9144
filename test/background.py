#!/usr/bin/env -S python3 -B
"""The page's background has one color down to the bottom edge, on every screen and in any window."""
from support.chromium import first_visit

COLORS = {"light": (0xF8, 0xF0, 0xDF), "dark": (0x1D, 0x1A, 0x21)}
WINDOWS = [(1100, 950), (820, 1180), (390, 2000), (2400, 700), (700, 1600)]
ADDRESSES = ["/?h=AE", "/?workshop", "/?dance=3"]

with first_visit() as tab:
    for address in ADDRESSES:
        tab.evaluate("document.querySelector('main').remove()")  # So that it waits for the new page.
        tab.call("Page.navigate", url=tab.evaluate("location.origin") + address)
        assert tab.becomes_true("document.querySelector('main h2') != null"), f"{address} didn't open"
        for scheme, color in COLORS.items():
            tab.call("Emulation.setEmulatedMedia", features=[{"name": "prefers-color-scheme", "value": scheme}])
            for width, height in WINDOWS:
                tab.call("Emulation.setDeviceMetricsOverride", width=width, height=height, deviceScaleFactor=1, mobile=False)

                # These are clear of the square's shadow, and of any scroll bar.
                for x, y in [(width - 20, 1), (width - 20, height - 1)]:
                    found = tab.color_at_pixel(x, y)
                    assert found == color, f"{address}, {scheme}, {width} by {height}: ({x}, {y}) is {found}"
