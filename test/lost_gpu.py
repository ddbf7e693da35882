#!/usr/bin/env python3
"""If the GPU crashes while a picture is being saved, the page says so, and later saves work."""
import struct, tempfile, time
from support.chromium import Browser, Tab, expect_within, serve

SAVE = "[aria-label='Save picture']"

with tempfile.TemporaryDirectory(ignore_cleanup_errors=True) as folder, Browser(folder) as browser:
    pictures = browser.download_to(f"{folder}/downloads")
    tab = Tab(browser, serve())
    tab.run_until("08:11")
    tab.press("k")
    tab.press("a")
    expect_within(30, tab.can_save, True)

    tab.run("window.isDrawing = true")
    tab.click(SAVE)
    time.sleep(0.1)
    browser.call("Browser.crashGpuProcess")
    tab.run("window.isDrawing = false")
    expect_within(30, tab.can_save, False)
    answers = lambda: len(pictures()) + tab.messages().count("The picture couldn't be saved.")
    expect_within(30, answers, 1)

    def expect_a_download():
        count = len(pictures()) + 1
        tab.click(SAVE)
        sizes = lambda: [struct.unpack(">II", png[16:24]) for png in pictures()]
        expect_within(30, sizes, [(1920, 1152)] * count)

    expect_within(30, tab.can_save, True)
    expect_a_download()

    tab.press("a")
    tab.run_until("08:22")
    tab.press("k")
    tab.press("a")
    expect_within(30, tab.place, "2 of 2")
    expect_a_download()
    assert answers() == 3
