"""Drives Chromium over its debugging pipe, for the checks that a page test can't make."""
import contextlib, fcntl, functools, http.server, json, os, shutil, subprocess, sys, tempfile, threading


class QuietFiles(http.server.SimpleHTTPRequestHandler):
    def log_message(self, *_):
        pass


class Chromium:
    def __init__(self, program, profile):
        (its_input, commands), (replies, its_output) = os.pipe(), os.pipe()

        def attach_pipes():
            ends = [fcntl.fcntl(end, fcntl.F_DUPFD_CLOEXEC, 5) for end in (its_input, its_output)]
            os.dup2(ends[0], 3)
            os.dup2(ends[1], 4)

        flags = ["--headless", "--remote-debugging-pipe", "--disable-background-networking"]
        if os.geteuid() == 0:
            flags.append("--no-sandbox")
        self.process = subprocess.Popen(
            [program, *flags, f"--user-data-dir={profile}", "about:blank"],
            preexec_fn=attach_pipes, close_fds=False, stderr=subprocess.DEVNULL)
        os.close(its_input)
        os.close(its_output)
        self.commands, self.replies = commands, open(replies, "rb")
        self.deadline = threading.Timer(180, self.process.kill)
        self.deadline.start()

    def wait_for(self, key, value):
        while True:
            text = bytearray()
            while (byte := self.replies.read(1)) != b"\0":
                text += byte or sys.exit("Chromium stopped, or took too long.")
            if (message := json.loads(text)).get(key) == value:
                return message

    def call(self, method, tab={}, **params):
        command = {"id": 1, "method": method, "params": params, **tab}
        os.write(self.commands, json.dumps(command).encode() + b"\0")
        return self.wait_for("id", 1)["result"]

    def evaluate(self, url, width, pixel_ratio, script):
        target = self.call("Target.createTarget", url="about:blank")
        tab = self.call("Target.attachToTarget", flatten=True, **target)
        self.call("Emulation.setDeviceMetricsOverride", tab,
                  width=width, height=892, deviceScaleFactor=pixel_ratio, mobile=False)
        self.call("Page.enable", tab)
        self.call("Page.navigate", tab, url=url)
        self.wait_for("method", "Page.loadEventFired")
        reply = self.call("Runtime.evaluate", tab, expression=script, awaitPromise=True)
        self.call("Target.closeTarget", **target)
        return reply["result"].get("value")

    def close(self):
        self.deadline.cancel()
        self.process.terminate()
        self.process.wait()


@contextlib.contextmanager
def open_site():
    """Serves the built site, and gives a browser and the site's address."""
    program = os.environ.get("CHROME_PATH") or shutil.which("chromium")
    if not program:
        sys.exit("This needs Chromium, on PATH or in CHROME_PATH.")
    files = functools.partial(QuietFiles, directory=os.environ["SITE"])
    server = http.server.ThreadingHTTPServer(("127.0.0.1", 0), files)
    threading.Thread(target=server.serve_forever, daemon=True).start()
    with tempfile.TemporaryDirectory(ignore_cleanup_errors=True) as profile:
        with contextlib.closing(Chromium(program, profile)) as browser:
            yield browser, f"http://127.0.0.1:{server.server_port}/"
