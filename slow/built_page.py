"""The built page in a real Chromium, for the scripts beside this one and in test/."""
import copy, fcntl, functools, http.server, json, os, signal, subprocess, threading, time

NOON_ON_MARCH_1_2027 = 1_803_902_400_000
DAY = 86_400_000


class Browser:
    """Chromium with the page open, some days after March 1, driven through a DevTools pipe."""

    def __init__(self, profile, address, days, lifetime=60):
        (commands, to_browser), (from_browser, replies) = os.pipe(), os.pipe()
        ends = [fcntl.fcntl(end, fcntl.F_DUPFD, 5) for end in (commands, replies)]
        self.process = subprocess.Popen(
            ["bash", "-c", f'exec "$@" 3<&{ends[0]} 4>&{ends[1]}', "-", "timeout", str(lifetime),
             os.environ.get("CHROME_PATH", "chromium"), "--headless", "--no-sandbox",
             "--remote-debugging-pipe", f"--user-data-dir={profile}"],
            pass_fds=ends, start_new_session=True, stderr=subprocess.DEVNULL)
        for end in (commands, replies, *ends):
            os.close(end)
        self.commands, self.replies = open(to_browser, "wb"), open(from_browser, "rb")
        self.address = address
        self.load(days)
        time.sleep(8)  # Chromium writes a page's first save to disk after 5 seconds.

    def load(self, days):
        self.session = {}
        tab = self.call("Target.createTarget", url="about:blank")
        self.session = self.call("Target.attachToTarget", **tab, flatten=True)
        self.call("Page.enable")
        self.call("Emulation.setTimezoneOverride", timezoneId="UTC")
        self.call("Page.addScriptToEvaluateOnNewDocument", source=f"""{{
            const now = Date.now, shift = {NOON_ON_MARCH_1_2027 + days * DAY} - now()
            Date.now = () => now() + shift }}""")
        self.call("Page.navigate", url=self.address)

    def open_tab(self, days):
        """Gives the same browser, driving a new tab."""
        other = copy.copy(self)
        other.load(days)
        time.sleep(2)
        return other

    def call(self, method, **params):
        command = {"id": 1, "method": method, "params": params, **self.session}
        self.commands.write(json.dumps(command).encode() + b"\0")
        self.commands.flush()
        while True:
            reply = json.loads(b"".join(iter(self.read_byte, b"\0")))
            if "id" in reply:
                return reply["result"]

    def read_byte(self):
        byte = self.replies.read(1)
        assert byte, "Chromium has gone"
        return byte

    def evaluate(self, code):
        return self.call("Runtime.evaluate", expression=code, returnByValue=True,
                         awaitPromise=True)["result"].get("value")

    def texts(self, selector):
        return self.evaluate(f"""[...document.querySelectorAll({selector!r})]
            .map(element => element.textContent.trim())""")

    def expect(self, selector, *wanted, seconds=10):
        deadline = time.monotonic() + seconds
        while (shown := self.texts(selector)) != list(wanted):
            assert time.monotonic() < deadline, f"{selector} shows {shown}, and not {wanted}"
            time.sleep(0.1)

    def click(self, selector):
        self.evaluate(f"document.querySelector({selector!r}).click()")

    def move_clock(self, days):
        self.evaluate(f"{{ const now = Date.now; Date.now = () => now() + {days * DAY} }}")

    def spell(self, word):
        self.evaluate("document.getElementById('word').focus()")
        self.call("Input.insertText", text=word)
        time.sleep(1)

    def fly(self, word):
        self.spell(word)
        self.evaluate("document.querySelector('.composer .primary').click()")
        time.sleep(2)

    def restore(self, path):
        field = self.call("Runtime.evaluate", expression="document.querySelector('input[type=file]')")
        self.call("DOM.setFileInputFiles", files=[os.path.abspath(path)],
                  objectId=field["result"]["objectId"])
        time.sleep(2)

    def kites(self):
        return self.evaluate("[...document.querySelectorAll('.kite')].map(kite => kite.ariaLabel)")

    def kill(self):
        os.killpg(self.process.pid, signal.SIGKILL)
        self.process.wait()
        time.sleep(1)


class QuietHandler(http.server.SimpleHTTPRequestHandler):
    def log_message(self, *_):
        pass


def build_and_serve(folder):
    subprocess.run(["stet", "build", "-o", f"{folder}/site"], check=True)
    return serve(f"{folder}/site")


def serve(site):
    """Gives the page's address, where it's served until the script ends."""
    handler = functools.partial(QuietHandler, directory=site)
    server = http.server.ThreadingHTTPServer(("127.0.0.1", 0), handler)
    threading.Thread(target=server.serve_forever, daemon=True).start()
    return f"http://127.0.0.1:{server.server_port}/"
