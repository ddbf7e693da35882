#!/usr/bin/env python3
"""A leaf whose file is empty on disk is left out, and is back once the file is."""
import tempfile
from support.chromium import Browser, Tab, expect_within, serve, stored_files, wait_for_turn

# A freeze in the middle of the wait for the file counts toward its limit.
FREEZE_DURING_READS = """{
  const read = Blob.prototype.arrayBuffer
  Blob.prototype.arrayBuffer = function () {
    Blob.prototype.arrayBuffer = read
    setTimeout(() => {
      for (const end = Date.now() + 3500; Date.now() < end; );
      window.hasThawed = true
    })
    return read.call(this)
  }
}"""

wait_for_turn()
address = serve()
with tempfile.TemporaryDirectory(ignore_cleanup_errors=True) as profile:
    with Browser(profile) as browser:
        tab = Tab(browser, address)
        for count, clock in enumerate(["08:36", "09:12", "09:48"], 1):
            tab.run_until(clock)
            tab.press("k")
            expect_within(30, tab.messages, ["Kept."] * count)

    file = stored_files(profile)[1]
    whole = file.read_bytes()
    file.write_bytes(b"")
    with Browser(profile) as browser:
        tab = Tab(browser, address)
        tab.press("k")
        tab.press("a")
        expect_within(5, lambda: (tab.messages(), tab.place()), (["Kept."], "3 of 3"))

        tab.load()
        tab.press("a")
        expect_within(5, tab.place, "3 of 3")

        tab = Tab(browser, address, FREEZE_DURING_READS)
        tab.press("a")
        expect_within(30, lambda: tab.run("window.hasThawed"), True)
        expect_within(1.5, tab.place, "3 of 3")

    file.write_bytes(whole)
    with Browser(profile) as browser:
        tab = Tab(browser, address)
        tab.press("a")
        expect_within(5, tab.place, "4 of 4")
