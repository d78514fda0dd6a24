"""Drives a real Chromium, and serves it the built site. It knows nothing of the game."""
import contextlib, functools, http.server, json, os, shutil, signal, subprocess, tempfile
import threading, time


class Browser:
    """A headless Chromium, driven over the pipes of its DevTools protocol."""

    def __init__(self, profile):
        program = os.environ.get("CHROME_PATH") or shutil.which("chromium")
        self.process = subprocess.Popen(
            ["sh", "-c", 'exec "$@" 3<&0 4>&1 >/dev/null 2>&1', "sh", program, "--headless",
             "--no-sandbox", "--remote-debugging-pipe", f"--user-data-dir={profile}"],
            stdin=subprocess.PIPE, stdout=subprocess.PIPE, start_new_session=True)
        self.unread, self.last_id = b"", 0

    def call(self, method, session=None, **params):
        self.last_id += 1
        request = {"id": self.last_id, "method": method, "params": params}
        if session:
            request["sessionId"] = session
        self.process.stdin.write(json.dumps(request).encode() + b"\0")
        self.process.stdin.flush()
        while True:
            while b"\0" not in self.unread:
                more = self.process.stdout.read1()
                assert more, "the browser has gone"
                self.unread += more
            text, self.unread = self.unread.split(b"\0", 1)
            reply = json.loads(text)
            if reply.get("id") == self.last_id:
                assert "result" in reply, reply
                return reply["result"]

    def quit(self):
        """Leaves its profile whole on the disk."""
        self.call("Browser.close")
        self.process.wait(timeout=30)

    def kill(self):
        if self.process.returncode is None:
            os.killpg(self.process.pid, signal.SIGKILL)
            self.process.wait()


class Tab:
    """A window on the site, once `ready` is true. `first` is JavaScript to run before the page's."""

    def __init__(self, browser, address, ready, first=""):
        target = browser.call("Target.createTarget", url="about:blank", newWindow=True)["targetId"]
        session = browser.call("Target.attachToTarget", targetId=target, flatten=True)["sessionId"]
        self.call = functools.partial(browser.call, session=session)
        self.call("Emulation.setDeviceMetricsOverride",
                  width=1280, height=800, deviceScaleFactor=1, mobile=False)
        self.call("Page.enable")
        self.call("Page.addScriptToEvaluateOnNewDocument", source=first)
        self.call("Page.navigate", url=f"http://127.0.0.1:{server.server_port}{address}")
        self.until(ready)

    def run(self, code):
        reply = self.call("Runtime.evaluate", expression=code, returnByValue=True)
        assert "exceptionDetails" not in reply, reply
        return reply["result"].get("value")

    def until(self, condition):
        deadline = time.time() + 30
        while not self.run(f"!!({condition})"):
            assert time.time() < deadline, f"never true: {condition}"
            time.sleep(0.02)

    def click(self, label, at=0):
        """Clicks once the button is enabled, and not before the Unix time `at`."""
        button = f"[...document.querySelectorAll('button')].find(b => b.innerText == '{label}')"
        self.until(f"{button}?.disabled === false")
        self.run(f"setTimeout(() => {button}.click(), {max(at - time.time(), 0) * 1000})")

    def close(self):
        self.call("Page.close")


class Files(http.server.SimpleHTTPRequestHandler):
    def log_message(self, *_):
        pass


server = http.server.ThreadingHTTPServer(
    ("127.0.0.1", 0), functools.partial(Files, directory=os.environ["SITE"]))
threading.Thread(target=server.serve_forever, daemon=True).start()


@contextlib.contextmanager
def new_profile():
    """Gives its folder, and a function that starts a browser on it."""
    with contextlib.ExitStack() as cleanup:
        folder = cleanup.enter_context(tempfile.TemporaryDirectory(ignore_cleanup_errors=True))

        def start():
            browser = Browser(folder)
            cleanup.callback(browser.kill)
            return browser

        yield folder, start


def run_checks(*checks, prepare=None):
    """Gives each check a function that starts a browser, always on one profile of its own. That
    begins empty, or with whatever `prepare` left in the browser that it was given."""
    with new_profile() as (prepared, start_preparing):
        if prepare:
            browser = start_preparing()
            prepare(browser)
            browser.quit()
        for check in checks:
            with new_profile() as (folder, start):
                shutil.copytree(prepared, folder, symlinks=True, dirs_exist_ok=True)
                check(start)
            print("ok:", check.__name__)
