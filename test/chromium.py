"""Drives one tab of a headless Chromium over a pair of pipes, to count the pixels that it paints."""
import contextlib
import fcntl
import json
import os
import shutil
import subprocess

from team import URL, wait_for

# The browser decodes its own screenshot, and gives the number of pixels of each shade.
COUNT_SHADES = """async png => {
  const picture = await createImageBitmap(new Blob([Uint8Array.from(atob(png), c => c.charCodeAt(0))]))
  const canvas = new OffscreenCanvas(picture.width, picture.height).getContext("2d")
  canvas.drawImage(picture, 0, 0)
  const bytes = canvas.getImageData(0, 0, picture.width, picture.height).data, counts = {}
  for (let i = 0; i < bytes.length; i += 4) {
    const shade = bytes[i] << 16 | bytes[i + 1] << 8 | bytes[i + 2]
    counts[shade] = (counts[shade] ?? 0) + 1
  }
  return counts
}"""

FIND_BOX = """selector => {
  const box = document.querySelector(selector)?.getBoundingClientRect()
  return box && {x: box.x + scrollX, y: box.y + scrollY, width: box.width, height: box.height, scale: 1}
}"""


class NoChromium(Exception):
    pass


class Tab:
    def __init__(self, commands, replies):
        self.commands, self.replies, self.unread, self.last_id, self.session = commands, replies, b"", 0, {}
        target = self.send("Target.createTarget", url="about:blank")
        self.session = self.send("Target.attachToTarget", flatten=True, **target)

    def send(self, method, **params):
        self.last_id += 1
        self.commands.write(json.dumps({"id": self.last_id, "method": method, "params": params} | self.session).encode())
        self.commands.write(b"\0")
        self.commands.flush()
        while (message := self.receive()).get("id") != self.last_id:
            pass
        assert "result" in message, message
        return message["result"]

    def receive(self):
        while b"\0" not in self.unread:
            if not (more := os.read(self.replies, 1 << 20)):
                raise EOFError("Chromium has ended.")
            self.unread += more
        message, self.unread = self.unread.split(b"\0", 1)
        return json.loads(message)

    def run(self, function, argument):
        call = f"({function})({json.dumps(argument)})"
        return self.send("Runtime.evaluate", expression=call, awaitPromise=True, returnByValue=True)["result"].get("value")

    def sign_in_as(self, person):
        for cookie in person.cookies:
            self.send("Network.setCookie", name=cookie.name, value=cookie.value, url=URL, secure=cookie.secure, path="/")

    def visit(self, address):
        self.send("Page.navigate", url=URL + address)

    def picture_of(self, selector):
        box = self.run(FIND_BOX, selector)
        return box and self.send("Page.captureScreenshot", clip=box)["data"]

    def pixels_in(self, selector):
        """Waits until the element is there and still, and returns how many of its pixels have each shade."""
        png = wait_for(lambda: (first := self.picture_of(selector)) == self.picture_of(selector) and first)
        return {int(shade): count for shade, count in self.run(COUNT_SHADES, png).items()}


@contextlib.contextmanager
def open_tab():
    program = next(filter(None, map(shutil.which, ["chromium", "chromium-browser", "google-chrome"])), None)
    if program is None:
        raise NoChromium("Chromium isn't installed.")
    flags = ["--headless", "--remote-debugging-pipe", "--user-data-dir=profile", "--force-color-profile=srgb"]
    flags += ["--no-proxy-server", "--disable-background-networking", "--disable-component-update"]
    if os.environ.get("STET_NO_BROWSER_SANDBOX") == "1":
        flags.append("--no-sandbox")
    (its_input, commands), (replies, its_output) = os.pipe(), os.pipe()

    def connect():  # Chromium reads descriptor 3 and writes descriptor 4.
        for number, spare in enumerate([fcntl.fcntl(end, fcntl.F_DUPFD, 5) for end in (its_input, its_output)], 3):
            os.dup2(spare, number)

    browser = subprocess.Popen([program, *flags], preexec_fn=connect, close_fds=False, stderr=subprocess.DEVNULL)
    os.close(its_input)
    os.close(its_output)
    try:
        try:
            tab = Tab(os.fdopen(commands, "wb"), replies)
        except (EOFError, BrokenPipeError):
            raise NoChromium("Chromium didn't start.") from None
        yield tab
    finally:
        browser.terminate()
        browser.wait()
