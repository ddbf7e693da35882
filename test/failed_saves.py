#!/usr/bin/env python3
"""Wherever a save is cut short, each click gets the whole picture or is told that it didn't."""
from support.chromium import expect_within, wait_for_turn
from support.saving import SAVE, open_leaf

# `spoil` loses the GPU at the next call of one of the browser's methods, or else makes that fail.
FAULTS = """{
  let device
  const request = GPUAdapter.prototype.requestDevice
  GPUAdapter.prototype.requestDevice = async function (...args) {
    return device = await request.apply(this, args)
  }

  window.spoil = (type, name, fault) => {
    const method = type.prototype[name]
    window.isSpoiled = false
    type.prototype[name] = function (...args) {
      type.prototype[name] = method
      window.isSpoiled = true
      if (fault == "fails") return Promise.reject(new DOMException("", "OperationError"))
      device.destroy()
      return method.apply(this, args)
    }
  }
}"""


def save(tab, clicks):
    expect_within(30, tab.can_save, True)
    wanted = tab.answers() + clicks
    tab.run(f"for (let k = 0; k < {clicks}; k++) document.querySelector({SAVE!r}).click()")
    expect_within(30, tab.answers, wanted)


wait_for_turn()
with open_leaf(FAULTS) as tab:
    save(tab, 1)
    for clicks in [1, 3]:
        for fault in [
            "HTMLElement, 'click', 'lost'",
            "GPUBuffer, 'mapAsync', 'lost'",
            "OffscreenCanvas, 'convertToBlob', 'lost'",
            "OffscreenCanvas, 'convertToBlob', 'fails'",
        ]:
            print(clicks, fault, flush=True)
            tab.run(f"spoil({fault})")
            save(tab, clicks)
            assert tab.run("isSpoiled")
            if "lost" in fault:
                expect_within(30, tab.can_save, False)

            count = len(tab.pictures())
            save(tab, 1)
            assert len(tab.pictures()) == count + 1

    assert len(set(tab.pictures())) == 1
    assert tab.texts("[role=alert]:not(:empty)") == []
