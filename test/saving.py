#!/usr/bin/env -S python3 -B
"""Save picture either gives a file or says that it couldn't. These are real downloads."""
import os

from booth import SKIP_DRAWS, Booth, until

# Once `fault` is set, the next picture that's saved meets it.
FAULTS = """
const meets = (name) => window.fault == name && !(window.fault = null)
function before(type, method, meddle) {
  const real = type.prototype[method]
  type.prototype[method] = function (...args) { return meddle(this) ?? real.apply(this, args) }
}
before(GPUDevice, "createBuffer", (device) => { window.device = device })
before(GPUBuffer, "mapAsync", () => { if (meets("the GPU is lost")) device.destroy() })
before(OffscreenCanvas, "convertToBlob", () => {
  if (meets("no PNG is made")) return Promise.reject(new DOMException("", "EncodingError"))
  if (meets("it's slow")) return new Promise((give) => { window.finish = () => give(new Blob(["."])) })
})
"""


def files(booth):
    return [name for name in os.listdir(booth.downloads) if name.endswith(".png")]


def saved(booth):
    booth.click("Save picture")
    return next_file(booth)


def next_file(booth):
    [name] = until("a file", lambda: files(booth), seconds=60)
    os.remove(os.path.join(booth.downloads, name))
    return name


def rename(booth, name):
    booth.each("#name", "it.select()")
    booth.call("Input.insertText", text=name)
    booth.click("Save name")
    until("the name", lambda: booth.texts(".overleaf .name") == [name])


with Booth(SKIP_DRAWS + FAULTS) as booth:
    booth.pour("Red")
    booth.keep_and_see()
    assert saved(booth) == "spin-painting.png"
    for fault in ["the GPU is lost", "no PNG is made"]:
        booth.each(".toast button", "it.click()")
        until("the notices to go", lambda: not booth.texts(".toast"))
        booth.run(f"window.fault = '{fault}'")
        booth.click("Save picture")
        until(f"a notice that {fault}", lambda: "Saving failed" in "".join(booth.texts(".toast")), 60)
        assert not files(booth)
        assert saved(booth) == "spin-painting.png"

    for name, file in [("🇳🇿" * 31, "🇳🇿" * 25), ("👍🏽" * 32, "👍🏽" * 25), ("漢" * 40, "漢" * 40)]:
        rename(booth, name)
        assert saved(booth) == file + ".png"

    # Leaving the card doesn't drop a picture that's on its way.
    booth.run("""window.fault = "it's slow" """)
    booth.click("Save picture")
    until("the PNG to be asked for", lambda: booth.run("'finish' in window"))
    booth.click("Back")
    booth.click("Close")
    until("the album to close", lambda: not booth.boxes(".album"))
    booth.run("finish()")
    assert next_file(booth) == "漢" * 40 + ".png"
