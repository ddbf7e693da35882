#!/usr/bin/env python3
"""Wherever a save is cut short, each click gets the whole picture or is told that it didn't."""
import tempfile
from support.chromium import Browser, Tab, expect_within, serve

# `spoil` loses the GPU at the next call of one of the browser's methods, or else makes that fail.
FAULTS = """{
  let device
  const request = GPUAdapter.prototype.requestDevice
  GPUAdapter.prototype.requestDevice = async function (...args) {
    return device = await request.apply(this, args)
  }

  window.spoil = (type, name, fault) => {
    const method = type.prototype[name]
    window.isSpoiled = false
    type.prototype[name] = function (...args) {
      type.prototype[name] = method
      window.isSpoiled = true
      if (fault == "fails") return Promise.reject(new DOMException("", "OperationError"))
      device.destroy()
      return method.apply(this, args)
    }
  }
}"""

with tempfile.TemporaryDirectory(ignore_cleanup_errors=True) as folder, Browser(folder) as browser:
    pictures = browser.download_to(f"{folder}/downloads")
    tab = Tab(browser, serve(), FAULTS)
    tab.run_until("08:11")
    tab.press("k")
    tab.press("a")
    answers = lambda: len(pictures()) + tab.messages().count("The picture couldn't be saved.")

    def save(clicks):
        expect_within(30, tab.can_save, True)
        wanted = answers() + clicks
        button = """document.querySelector("[aria-label='Save picture']")"""
        tab.run(f"for (let k = 0; k < {clicks}; k++) {button}.click()")
        expect_within(30, answers, wanted)

    save(1)
    for clicks in [1, 3]:
        for fault in [
            "HTMLElement, 'click', 'lost'",
            "GPUBuffer, 'mapAsync', 'lost'",
            "OffscreenCanvas, 'convertToBlob', 'lost'",
            "OffscreenCanvas, 'convertToBlob', 'fails'",
        ]:
            print(clicks, fault, flush=True)
            tab.run(f"spoil({fault})")
            save(clicks)
            assert tab.run("isSpoiled")
            if "lost" in fault:
                expect_within(30, tab.can_save, False)

            count = len(pictures())
            save(1)
            assert len(pictures()) == count + 1

    assert len(set(pictures())) == 1
    assert tab.texts("[role=alert]:not(:empty)") == []
