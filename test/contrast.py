#!/usr/bin/env -S python3 -B
"""Looks at the pixels that the page draws with forced colors, in a light theme and a dark one."""
from support.chromium import CTRL, open_tab

# The colors within each element that a selector matches, the most common first. An element's edges
# are left out, and a key of a legend is the swatch before its words.
COLORS = """async (png, selector) => {
    const picture = await createImageBitmap(new Blob([Uint8Array.from(atob(png), c => c.charCodeAt(0))]))
    const pen = new OffscreenCanvas(picture.width, picture.height).getContext('2d')
    pen.drawImage(picture, 0, 0)
    return [...document.querySelectorAll(selector)].map(element => {
        let {x, y, width, height} = element.getBoundingClientRect()
        if (element.matches('.legend li')) [y, width, height] = [y + height / 2 - 5, 14, 10]
        const pixels = pen.getImageData(x + 2, y + 2, width - 4, Math.max(height - 4, 1)).data
        const counts = new Map()
        for (let at = 0; at < pixels.length; at += 4) {
            const color = pixels.slice(at, at + 3).join()
            counts.set(color, (counts.get(color) ?? 0) + 1)
        }
        return [...counts].sort((a, b) => b[1] - a[1]).map(([color]) => color.split(',').map(Number))
    })
}"""


def colors(tab, selector):
    png = tab.call("Page.captureScreenshot")["data"]
    found = tab.run(f"({COLORS})('{png}', `{selector}`)")
    assert found, f"nothing matches {selector}"
    return found


def fills(tab, selector):
    return [found[0] for found in colors(tab, selector)]


def luminance(color):
    r, g, b = (c / 3294.6 if c <= 10 else ((c / 255 + 0.055) / 1.055) ** 2.4 for c in color)
    return 0.2126 * r + 0.7152 * g + 0.0722 * b


def contrast(a, b):
    """As WCAG measures it, from 1 to 21."""
    darker, lighter = sorted([luminance(a), luminance(b)])
    return (lighter + 0.05) / (darker + 0.05)


def expect_to_be_readable(tab, selector):
    for at, (fill, *marks) in enumerate(colors(tab, selector)):
        assert any(contrast(fill, mark) >= 4.5 for mark in marks), (selector, at, fill)


def open_example(tab, theme):
    features = {"forced-colors": "active", "prefers-color-scheme": theme}
    tab.call("Emulation.setEmulatedMedia", features=[dict(name=k, value=v) for k, v in features.items()])
    tab.resize(1600, 3000)
    tab.open_example()


def marked_cells(tab):
    """The cells of the grid that look at all like the legend's "Can't be true"."""
    [key] = fills(tab, "#counts > header .key-impossible")
    names = tab.run("""[...document.querySelectorAll('.counts :is(td, th)')].map(cell => {
        const trip = document.querySelectorAll('.trip b')[(cell.cellIndex - 1) >> 2]?.textContent
        return cell.querySelector('input')?.ariaLabel ?? `${trip} at ${cell.parentNode.cells[0].textContent}`
    })""")
    return [name for name, fill in zip(names, fills(tab, ".counts :is(td, th)")) if contrast(fill, key) < 3]


def the_example_is_plain_to_see(tab, theme):
    open_example(tab, theme)
    at_the_end = [f"{trip} at Lighthouse" for trip in ["06:50", "07:30", "07:50", "08:10"]]
    assert marked_cells(tab) == ["07:30 at University", *at_the_end], marked_cells(tab)
    expect_to_be_readable(tab, ".trip.current b")
    [paper] = fills(tab, "#crowding")
    for fill in fills(tab, ".trip-bars > :not(:last-child) .bar, .total-bars .bar"):
        assert contrast(fill, paper) >= 2, fill

    bars = fills(tab, ".total-bars .bar")
    market_hall_to_central = bars.pop(5)
    assert all(contrast(market_hall_to_central, bar) >= 3 for bar in bars), bars


def show_every_kind_of_mark(tab):
    """Has 07:10 start at its third stop, overfills some trams, and makes each kind of choice."""
    tab.click("Room on a tram")
    tab.press("a", "KeyA", 65, CTRL)
    tab.type("100\n")
    tab.click("Trip 07:10")
    tab.focus("Starts at")
    for _ in range(2):
        tab.press("ArrowDown", "ArrowDown", 40)
    for button in [".joins button", ".matrix button"]:
        tab.run(f"document.querySelector('{button}').click()")
    tab.click("Trip 07:30")


# What each key of a legend stands for. The two that are lines are only checked to be there.
MARKS = {
    "#counts > header .key-impossible": ".counts .impossible",
    "#counts .key-unserved": ".counts .unserved:not(.impossible)",
    "#counts .key-correction": ".counts .corrected:not(.impossible)",
    "#counts .key-load": ".trip-bars > :not(:last-child) .bar",
    "#counts .key-exact": ".trip-bars .exact",
    "#crowding .key-load": ".total-bars > :not(.peak) .bar",
    "#crowding .key-peak": ".peak .bar",
    "#crowding .key-unserved": ".not-run",
    "#crowding .key-impossible": ".over",
}


def every_mark_looks_like_its_key(tab, theme):
    open_example(tab, theme)
    show_every_kind_of_mark(tab)
    [paper] = fills(tab, "#crowding")
    for legend in ["#counts > header", ".trip-panel", "#crowding"]:
        keys = colors(tab, f"{legend} .legend li")
        assert all(key != [paper] and keys.count(key) == 1 for key in keys), (legend, keys)

    for key, marks in MARKS.items():
        key_fill, *mark_fills = fills(tab, key) + fills(tab, marks)
        assert all(fill == key_fill for fill in mark_fills), (key, key_fill, mark_fills)

    # These have no text, so whatever's in them is the hatching.
    expect_to_be_readable(tab, ".load.unserved, .count:has([readonly]), .key-unserved")
    assert [name for name in marked_cells(tab) if " on " in name] == [
        "07:10 on at Heron Park", "07:10 on at Millbrook",
    ]
    expect_to_be_readable(tab, ".counts .figures > *, .count ins, .count.impossible input, .bars b, .over")
    expect_to_be_readable(tab, ".trip b, .trip .badge, [aria-pressed=true]")


with open_tab() as tab:
    the_example_is_plain_to_see(tab, "light")
    the_example_is_plain_to_see(tab, "dark")
    every_mark_looks_like_its_key(tab, "light")
    every_mark_looks_like_its_key(tab, "dark")
