#!/usr/bin/env -S python3 -B
"""Undo and Redo by the ways that only a real browser has. The rest is in undoing.tests."""
from support.chromium import CTRL, META, SHIFT, open_tab

COUNT = "08:10 on at Old Quay"

# The arguments of `press` for Undo and for Redo. A command is what the browser's menus send.
KEYS = {
    "English": (("z", "KeyZ", 90, CTRL), ("Z", "KeyZ", 90, CTRL | SHIFT)),
    "Caps Lock": (("Z", "KeyZ", 90, CTRL), ("Y", "KeyY", 89, CTRL)),
    "Russian": (("я", "KeyZ", 90, CTRL), ("н", "KeyY", 89, CTRL)),
    "German": (("z", "KeyY", 90, CTRL), ("y", "KeyZ", 89, CTRL)),
    "Mac": (("z", "KeyZ", 90, META, ["undo"]), ("z", "KeyZ", 90, META | SHIFT, ["redo"])),
}
MENU = (("", "", 0, 0, ["undo"]), ("", "", 0, 0, ["redo"]))

# Every control on the page, with one stop of one trip standing for the grid.
CONTROLS = """[...document.querySelectorAll('input, select, textarea, button')]
    .filter(control => control.checkVisibility() && !control.disabled)
    .filter(control => !control.closest('tbody, .joins') || control.id.startsWith('count-4-9-'))"""


def russian_keys_work_in_the_grid(tab):
    tab.open_example()
    tab.click(COUNT)
    tab.type("17\n")
    tab.press("я", "KeyZ", 90, CTRL)
    assert tab.value(COUNT) == "", tab.value(COUNT)
    tab.press("Я", "KeyZ", 90, CTRL | SHIFT)
    assert tab.value(COUNT) == "17", tab.value(COUNT)
    tab.reload()
    assert tab.value(COUNT) == "17", tab.value(COUNT)


def type_three_counts(tab):
    tab.open_example()
    for count in ["123", "456", "789"]:
        tab.click(COUNT)
        tab.type(count + "\n")


def every_way_takes_one_whole_step_from_every_control(tab):
    type_three_counts(tab)
    for at in range(tab.run(f"{CONTROLS}.length")):
        control = tab.run(f"{CONTROLS}[{at}].focus(), document.activeElement.outerHTML")
        for way, (undo, redo) in [*KEYS.items(), ("menu", (MENU[0], KEYS["English"][1]))]:
            for key, count in [(undo, "456"), (redo, "789")]:
                tab.press(*key)
                assert tab.value(COUNT) == count, (way, control, tab.value(COUNT))


def no_way_changes_a_count_from_a_dialog(tab):
    for opener, field in [("Help", None), ("Edit stops", "Name of stop 2")]:
        type_three_counts(tab)
        tab.click(opener)
        if field:
            tab.click(field)
            tab.type("xy")
        for undo, redo in [*KEYS.values(), MENU]:
            for key in [undo] * 4 + [redo]:
                tab.press(*key)
                assert tab.value(COUNT) == "789", (opener, key, tab.value(COUNT))

        # The dialog's own field still has the browser's Undo.
        if field:
            tab.press(*KEYS["English"][0])
            assert tab.value(field) == "Millbrook", tab.value(field)


def text_that_is_not_in_the_sheet_is_taken_back_first(tab):
    for field, text in [("Room on a tram", "0"), ("Room on a tram", "80"), ("06:50 on at Foundry", "x")]:
        for undo in [KEYS["Russian"][0], MENU[0]]:
            type_three_counts(tab)
            was = tab.value(field)
            tab.click(field)
            tab.press("a", "KeyA", 65, CTRL)
            tab.type(text)
            assert tab.value(field) != was
            for count in ["789", "456"]:
                tab.press(*undo)
                assert (tab.value(field), tab.value(COUNT)) == (was, count), (field, text, undo)


def a_script_cannot_undo_part_of_a_count(tab):
    type_three_counts(tab)
    for command in ["undo"] * 5 + ["redo"] * 5:
        tab.run(f"document.execCommand('{command}')")
        tab.settle()
        assert tab.value(COUNT) == "789", (command, tab.value(COUNT))


with open_tab() as tab:
    russian_keys_work_in_the_grid(tab)
    every_way_takes_one_whole_step_from_every_control(tab)
    no_way_changes_a_count_from_a_dialog(tab)
    text_that_is_not_in_the_sheet_is_taken_back_first(tab)
    a_script_cannot_undo_part_of_a_count(tab)
