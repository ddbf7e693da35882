#!/usr/bin/env python3
"""If the GPU crashes while a picture is being saved, the page says so, and later saves work."""
import struct, time
from support.chromium import expect_within, wait_for_turn
from support.saving import SAVE, open_leaf


def expect_a_download(tab):
    count = len(tab.pictures()) + 1
    tab.click(SAVE)
    sizes = lambda: [struct.unpack(">II", png[16:24]) for png in tab.pictures()]
    expect_within(30, sizes, [(1920, 1152)] * count)


wait_for_turn()
with open_leaf() as tab:
    tab.run("window.isDrawing = true")
    tab.click(SAVE)
    time.sleep(0.1)
    tab.browser.call("Browser.crashGpuProcess")
    tab.run("window.isDrawing = false")
    expect_within(30, tab.can_save, False)
    expect_within(30, tab.answers, 1)

    expect_within(30, tab.can_save, True)
    expect_a_download(tab)

    tab.press("a")
    tab.keep_and_open("08:22")
    expect_within(30, tab.place, "2 of 2")
    expect_a_download(tab)
    assert tab.answers() == 3
