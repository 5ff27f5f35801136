#!/usr/bin/env -S python3 -B
"""Undo and Redo by the ways that only a real browser has. The rest is in undoing.tests."""
from support.chromium import CTRL, SHIFT, open_tab

COUNT = "08:10 on at Old Quay"


def russian_keys_work_in_the_grid(tab):
    tab.open_example()
    tab.click(COUNT)
    tab.type("17\n")
    tab.press("я", "KeyZ", 90, CTRL)
    assert tab.value(COUNT) == "", tab.value(COUNT)
    tab.press("Я", "KeyZ", 90, CTRL | SHIFT)
    assert tab.value(COUNT) == "17", tab.value(COUNT)
    tab.reload()
    assert tab.value(COUNT) == "17", tab.value(COUNT)


with open_tab() as tab:
    russian_keys_work_in_the_grid(tab)
