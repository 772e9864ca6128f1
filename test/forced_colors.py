#!/usr/bin/env python3
"""Checks the pixels of the built page's buttons, with colors forced as a contrast theme does.

Stet's test tabs can't force colors, so this drives Chromium itself.
"""
import functools, http.server, json, os, shutil, subprocess, sys, tempfile, threading, time

LEAST_CONTRAST = 3  # What WCAG asks of a control's parts.

# Gives how far the border and each icon and text of a button stand out in a picture of the window.
MEASURE = """async (png, selector) => {
  const bytes = Uint8Array.from(atob(png), letter => letter.charCodeAt(0))
  const canvas = new OffscreenCanvas(innerWidth, innerHeight).getContext('2d')
  canvas.drawImage(await createImageBitmap(new Blob([bytes])), 0, 0)
  const linear = byte => byte <= 10 ? byte / 3295 : ((byte / 255 + 0.055) / 1.055) ** 2.4
  const pixels = box => canvas.getImageData(box.x, box.y, box.width, box.height).data
  const contrast = box => {
    const data = pixels(box), light = []
    for (let at = 0; at < data.length; at += 4) {
      const [red, green, blue] = Array.from(data.subarray(at, at + 3), linear)
      light.push(0.2126 * red + 0.7152 * green + 0.0722 * blue + 0.05)
    }
    return Math.max(...light) / Math.min(...light)
  }
  const around = node => {
    const range = new Range()
    range.selectNode(node)
    return range.getBoundingClientRect()
  }
  return [...document.querySelectorAll(selector)].map(button => {
    const box = button.getBoundingClientRect()
    const edge = { x: Math.round(box.right) - 3, y: box.y + box.height / 2, width: 4, height: 1 }
    const parts = [['border', contrast(edge)]]
    for (const icon of button.querySelectorAll(':scope > svg')) {
      parts.push(['icon', contrast(around(icon))])
    }
    const texts = document.createTreeWalker(button, NodeFilter.SHOW_TEXT)
    while (texts.nextNode()) {
      const text = texts.currentNode
      const isShown = text.data.trim() && text.parentElement.offsetWidth > 1
      if (isShown) parts.push([`text "${text.data}"`, contrast(around(text))])
    }
    return { name: button.ariaLabel ?? button.textContent, parts, picture: pixels(box).join() }
  })
}"""


class Browser:
    def __init__(self, program, profile):
        flags = ["--headless", "--remote-debugging-pipe", f"--user-data-dir={profile}"]
        if os.environ.get("STET_NO_BROWSER_SANDBOX") == "1":
            flags.append("--no-sandbox")

        # It reads commands from descriptor 3, and answers on 4.
        self.process = subprocess.Popen(
            ["sh", "-c", 'exec "$@" 3<&0 4>&1 >/dev/null 2>&1', "sh", program, *flags],
            stdin=subprocess.PIPE, stdout=subprocess.PIPE)
        self.unread, self.session = b"", {}
        tab = self.call("Target.createTarget", url="about:blank")
        self.session = self.call("Target.attachToTarget", **tab, flatten=True)

    def call(self, method, **params):
        command = {"id": 1, "method": method, "params": params, **self.session}
        self.process.stdin.write(json.dumps(command).encode() + b"\0")
        self.process.stdin.flush()
        while True:
            while b"\0" not in self.unread:
                self.unread += self.process.stdout.read1() or sys.exit("Chromium has stopped")
            message, self.unread = self.unread.split(b"\0", 1)
            reply = json.loads(message)
            if "id" in reply:
                assert "result" in reply and "exceptionDetails" not in reply["result"], reply
                return reply["result"]

    def run(self, script):
        reply = self.call(
            "Runtime.evaluate", expression=script, awaitPromise=True, returnByValue=True)
        return reply["result"].get("value")

    def wait_for(self, selector):
        for _ in range(600):
            if self.run(f"document.querySelector({selector!r}) != null"):
                return
            time.sleep(0.05)
        sys.exit(f"{selector} never came")

    def click(self, selector):
        self.wait_for(selector)
        self.run(f"document.querySelector({selector!r}).click()")

    def press(self, keys):
        for key in keys:
            for kind in ["keyDown", "keyUp"]:
                self.call("Input.dispatchKeyEvent", type=kind, key=key)

    def point_at(self, selector):
        box = self.run(f"document.querySelector({selector!r}).getBoundingClientRect().toJSON()")
        self.call("Input.dispatchMouseEvent", type="mouseMoved", x=box["x"] + 9, y=box["y"] + 9)

    def open(self, address, scheme, width, height):
        media = {
            "forced-colors": "active",
            "prefers-color-scheme": scheme,
            "prefers-reduced-motion": "reduce",
        }
        self.call(
            "Emulation.setEmulatedMedia",
            features=[{"name": name, "value": value} for name, value in media.items()])
        self.call(
            "Emulation.setDeviceMetricsOverride",
            width=width, height=height, deviceScaleFactor=1, mobile=False)
        self.call("Page.navigate", url=address)
        self.wait_for(".basket")

    def measure(self, selector):
        self.run("document.getAnimations().forEach(animation => animation.finish())")
        png = self.call("Page.captureScreenshot")["data"]
        buttons = self.run(f"({MEASURE})({png!r}, {selector!r})")
        assert buttons, f"{selector} matches nothing"
        return buttons

    def close(self):
        self.process.stdin.close()
        self.process.wait(30)


def faint_parts(buttons):
    for button in buttons:
        for part, contrast in button["parts"]:
            if contrast < LEAST_CONTRAST:
                yield f"{button['name']!r}: its {part} has a contrast of {contrast:.1f}"


def check_sound(browser):
    sound = "[aria-label=Sound]"
    for pointed_at in ["#drops", sound]:
        browser.point_at(pointed_at)
        pictures = set()
        for state in ["true", "false"]:
            [button] = browser.measure(f"{sound}[aria-pressed={state}]")
            yield from faint_parts([{**button, "name": f"Sound, {state}, pointer on {pointed_at}"}])
            pictures.add(button["picture"])
            browser.click(sound)
        if len(pictures) == 1:
            yield "Sound looks the same on and off"

    browser.point_at("#drops")


def check_every_button(browser):
    def check(within):
        browser.wait_for(within)
        yield from faint_parts(browser.measure(f"{within} :is(button:enabled, .button)"))

    # Between them, these show the price, "Go back there", marks and a result.
    for keys, awaited in [("", ".basket"), ("22h", ".price"), ("h", ".hinted"), ("12", ".arrival")]:
        browser.press(keys)
        yield from check(f".page:has({awaited})")

    for key in "f?t":
        browser.press(key)
        yield from check("dialog")
        if key != "t":
            browser.click("[aria-label=Close]")

    browser.click("dialog footer button")
    yield from check("dialog:not(.panel)")


class Site(http.server.SimpleHTTPRequestHandler):
    def log_message(self, *_):
        pass


def main():
    names = [os.environ.get("CHROME_PATH", ""), "chromium", "chromium-browser", "google-chrome"]
    program = next(filter(None, map(shutil.which, names)), None) or sys.exit("there's no Chromium")
    site = functools.partial(Site, directory=os.environ["SITE"])
    server = http.server.ThreadingHTTPServer(("127.0.0.1", 0), site)
    threading.Thread(target=server.serve_forever, daemon=True).start()
    address = f"http://127.0.0.1:{server.server_port}/?flight=2"
    faults = []

    # Both windows are tall enough to show the whole list of flights.
    for scheme in ["light", "dark"]:
        for width, height in [(1280, 800), (320, 1200)]:
            with tempfile.TemporaryDirectory(ignore_cleanup_errors=True) as profile:
                browser = Browser(program, profile)
                try:
                    browser.open(address, scheme, width, height)
                    for fault in [*check_sound(browser), *check_every_button(browser)]:
                        faults.append(f"{scheme}, {width} wide: {fault}")
                finally:
                    browser.close()

    sys.exit("\n".join(faults) or 0)


if __name__ == "__main__":
    main()
