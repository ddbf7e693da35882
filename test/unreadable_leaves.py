#!/usr/bin/env python3
"""Whichever leaves can't be read, and however, the rest of the album answers in five seconds."""
import json, random, tempfile
from support.chromium import Browser, Tab, expect_within, serve, stored_files, wait_for_turn

ON_DISK = {
    "emptied": lambda file: file.write_bytes(b""),
    "cut": lambda file: file.write_bytes(file.read_bytes()[:100]),
    "zeroed": lambda file: file.write_bytes(bytes(file.stat().st_size)),
    "deleted": lambda file: file.unlink(),
}
READABLE = ["whole", "slow"]
FATES = READABLE + list(ON_DISK) + ["silent", "late", "refused"]

# `fates` tells the files apart by their sizes.
FAULTY_READS = """{
  const after = ms => new Promise(done => setTimeout(done, ms))
  for (const name of ["arrayBuffer", "bytes", "text"]) {
    const read = Blob.prototype[name]
    Blob.prototype[name] = async function () {
      const fate = window.fates[this.size]
      if (fate == "slow") await after(40)
      if (fate == "late") await after(6000)
      if (fate == "silent") await new Promise(() => {})
      if (fate == "refused") throw new DOMException("", "NotReadableError")
      return read.call(this)
    }
  }
}"""


def store_leaves(profile, address):
    """Keeps 23 leaves, no two of the same size, and returns each one's file with its contents."""
    with Browser(profile) as browser:
        tab = Tab(browser, address)
        tab.run_until("08:11")
        for count in range(1, 24):
            tab.run("stepFrame()")
            tab.press("r")
            tab.press("k")
            expect_within(30, tab.messages, ["Kept."] * count)

    wholes = {file: file.read_bytes() for file in stored_files(profile)}
    assert len({len(whole) for whole in wholes.values()}) == 23
    return wholes


def spoil(wholes, fates):
    """Damages the files on disk, and returns the script that gives a tab's reads the other fates."""
    for file, fate in zip(wholes, fates):
        if fate in ON_DISK:
            ON_DISK[fate](file)

    by_size = json.dumps({len(whole): fate for whole, fate in zip(wholes.values(), fates)})
    return f"window.fates = {by_size};" + FAULTY_READS


def expect_answers_in_time(tab, fates):
    """Keep and Album answer with the readable leaves, and more presses don't add to the wait."""
    for key in "kkkka":
        tab.press(key)

    count = sum(fate in READABLE for fate in fates) + 1
    wanted = (["Kept."] + ["Already in the album."] * 3, f"{count} of {count}")
    expect_within(5, lambda: (tab.messages(), tab.place()), wanted)


def expect_mended_leaves_back(tab, wholes):
    """None was erased, and they're back without a reload."""
    for file, whole in wholes.items():
        file.write_bytes(whole)
    tab.run("window.fates = {}")
    for key in "aa":
        tab.press(key)
    expect_within(5, lambda: tab.place().split()[-1], "24")


def expect_removal_while_unreadable(tab):
    """The newest is removed for good, even if nothing can be read just then."""
    for _ in range(23):
        tab.press("]")
    tab.click("[aria-label=Remove]")
    tab.run("""
        window.fates = new Proxy({}, { get: () => "refused" })
        document.querySelector("dialog button:last-of-type").click()
    """)
    expect_within(5, tab.place, "Year 1 · 08:00")
    tab.run("window.fates = {}")
    tab.press("a")
    expect_within(5, tab.place, "23 of 23")


def main():
    wait_for_turn()
    address, dice = serve(), random.Random(1)
    with tempfile.TemporaryDirectory(ignore_cleanup_errors=True) as profile:
        wholes = store_leaves(profile, address)
        for fates in [dice.choices(FATES, k=23), dice.choices(FATES, k=23), ["silent"] * 23]:
            print(fates, flush=True)
            faults = spoil(wholes, fates)
            with Browser(profile) as browser:
                # The three other tabs mustn't add to the wait.
                *_, tab = [Tab(browser, address, faults) for _ in range(4)]
                expect_answers_in_time(tab, fates)
                expect_mended_leaves_back(tab, wholes)
                expect_removal_while_unreadable(tab)


main()
