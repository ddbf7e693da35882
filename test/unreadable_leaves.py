#!/usr/bin/env python3
"""Whichever leaves can't be read, and however, the rest of the album answers in five seconds."""
import json, random, tempfile
from support.chromium import Browser, Tab, expect_within, serve, stored_files

ON_DISK = {
    "emptied": lambda file: file.write_bytes(b""),
    "cut": lambda file: file.write_bytes(file.read_bytes()[:100]),
    "zeroed": lambda file: file.write_bytes(bytes(file.stat().st_size)),
    "deleted": lambda file: file.unlink(),
}
READABLE = ["whole", "slow"]
FATES = READABLE + list(ON_DISK) + ["silent", "late", "refused"]

# `fates` tells the files apart by their sizes.
FAULTY_READS = """{
  const after = ms => new Promise(done => setTimeout(done, ms))
  for (const name of ["arrayBuffer", "bytes", "text"]) {
    const read = Blob.prototype[name]
    Blob.prototype[name] = async function () {
      const fate = window.fates[this.size]
      if (fate == "slow") await after(40)
      if (fate == "late") await after(6000)
      if (fate == "silent") await new Promise(() => {})
      if (fate == "refused") throw new DOMException("", "NotReadableError")
      return read.call(this)
    }
  }
}"""


def visit_with(fates):
    print(fates, flush=True)
    for file, fate in zip(wholes, fates):
        if fate in ON_DISK:
            ON_DISK[fate](file)

    by_size = json.dumps({len(whole): fate for whole, fate in zip(wholes.values(), fates)})
    with Browser(profile) as browser:
        # Neither other tabs nor other presses may add to the wait.
        tabs = [Tab(browser, address, f"window.fates = {by_size};" + FAULTY_READS) for _ in range(4)]
        tab = tabs[-1]
        for key in "kkkka":
            tab.press(key)

        count = sum(fate in READABLE for fate in fates) + 1
        wanted = (["Kept."] + ["Already in the album."] * 3, f"{count} of {count}")
        expect_within(5, lambda: (tab.messages(), tab.place()), wanted)

        # None was erased, and they're back without a reload.
        for file, whole in wholes.items():
            file.write_bytes(whole)
        tab.run("window.fates = {}")
        for key in "aa":
            tab.press(key)
        expect_within(5, lambda: tab.place().split()[-1], "24")

        # The newest is removed for good, even if nothing can be read just then.
        for _ in fates:
            tab.press("]")
        tab.click("[aria-label=Remove]")
        tab.run("""
            window.fates = new Proxy({}, { get: () => "refused" })
            document.querySelector("dialog button:last-of-type").click()
        """)
        expect_within(5, tab.place, "Year 1 · 08:00")
        tab.run("window.fates = {}")
        tab.press("a")
        expect_within(5, tab.place, "23 of 23")


address = serve()
with tempfile.TemporaryDirectory(ignore_cleanup_errors=True) as profile:
    with Browser(profile) as browser:
        tab = Tab(browser, address)
        tab.run_until("08:11")
        for count in range(1, 24):
            tab.run("stepFrame()")
            tab.press("r")
            tab.press("k")
            expect_within(30, tab.messages, ["Kept."] * count)

    wholes = {file: file.read_bytes() for file in stored_files(profile)}
    assert len({len(whole) for whole in wholes.values()}) == 23
    dice = random.Random(1)
    for fates in [dice.choices(FATES, k=23), dice.choices(FATES, k=23), ["silent"] * 23]:
        visit_with(fates)
