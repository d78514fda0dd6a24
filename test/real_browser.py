#!/usr/bin/env python3
"""Tries on the built page what a page test can't: a killed browser, tabs that save at one instant,
a slow or refusing disk, and the real time that a long menu takes.

    stet build && SITE=site/tmp/site test/real_browser.py
"""
import contextlib, functools, http.server, json, math, os, random, shutil, signal, subprocess
import tempfile, threading, time

SCORES = "[...document.querySelectorAll('.menu-card h3 b')].map(b => +b.textContent)"
NOTES = "[...document.querySelectorAll('.menu-card .aside')].map(p => p.textContent)"


class Browser:
    """A headless Chromium, driven over the pipes of its DevTools protocol."""

    def __init__(self, profile):
        program = os.environ.get("CHROME_PATH") or shutil.which("chromium")
        self.process = subprocess.Popen(
            ["sh", "-c", 'exec "$@" 3<&0 4>&1 >/dev/null 2>&1', "sh", program, "--headless",
             "--no-sandbox", "--remote-debugging-pipe", f"--user-data-dir={profile}"],
            stdin=subprocess.PIPE, stdout=subprocess.PIPE, start_new_session=True)
        self.unread, self.last_id = b"", 0

    def call(self, method, session=None, **params):
        self.last_id += 1
        request = {"id": self.last_id, "method": method, "params": params}
        if session:
            request["sessionId"] = session
        self.process.stdin.write(json.dumps(request).encode() + b"\0")
        self.process.stdin.flush()
        while True:
            while b"\0" not in self.unread:
                more = self.process.stdout.read1()
                assert more, "the browser has gone"
                self.unread += more
            text, self.unread = self.unread.split(b"\0", 1)
            reply = json.loads(text)
            if reply.get("id") == self.last_id:
                assert "result" in reply, reply
                return reply["result"]

    def kill(self):
        if self.process.returncode is None:
            os.killpg(self.process.pid, signal.SIGKILL)
            self.process.wait()


class Tab:
    """A window at table 8. `first` is JavaScript to run before the page's own."""

    def __init__(self, browser, first=""):
        target = browser.call("Target.createTarget", url="about:blank", newWindow=True)["targetId"]
        session = browser.call("Target.attachToTarget", targetId=target, flatten=True)["sessionId"]
        self.call = functools.partial(browser.call, session=session)
        self.call("Emulation.setDeviceMetricsOverride",
                  width=1280, height=800, deviceScaleFactor=1, mobile=False)
        self.call("Page.enable")
        self.call("Page.addScriptToEvaluateOnNewDocument", source=first)
        self.call("Page.navigate", url=f"http://127.0.0.1:{server.server_port}/?table=8")
        self.until("document.querySelector('#plate')")

    def run(self, code):
        reply = self.call("Runtime.evaluate", expression=code, returnByValue=True)
        assert "exceptionDetails" not in reply, reply
        return reply["result"].get("value")

    def until(self, condition):
        deadline = time.time() + 30
        while not self.run(f"!!({condition})"):
            assert time.time() < deadline, f"never true: {condition}"
            time.sleep(0.02)

    def click(self, label, at=0):
        """Clicks once the button is enabled, and not before the Unix time `at`."""
        button = f"[...document.querySelectorAll('button')].find(b => b.innerText == '{label}')"
        self.until(f"{button}?.disabled === false")
        self.run(f"setTimeout(() => {button}.click(), {max(at - time.time(), 0) * 1000})")

    def make_third_plate(self):
        for attempt in range(3):
            if attempt > 0:
                self.click("Serve")
                self.click("Plate it again")
            self.until("document.querySelector('#plate.armed')")
            for kind in ["mousePressed", "mouseReleased"]:
                self.call("Input.dispatchMouseEvent", type=kind, x=420, y=160, button="left")
        self.until("!document.querySelector('.serve').disabled")

    def read_menu(self):
        self.click("Menu")
        self.until(f"document.querySelector('.menu-card') && !{NOTES}.join().includes('Reading')")
        return self.run(SCORES)


def old_menu(scores):
    """JavaScript that saves, as the old page did, dishes of six spoonfuls that broke into drops."""
    def splash(sauce):
        start = random.uniform(0, math.tau)
        dabs = [{"at": {"x": random.gauss(95, 5) * math.cos(start + i / 40),
                        "y": random.gauss(95, 5) * math.sin(start + i / 40)},
                 "radius": random.uniform(1.2, 5)} for i in range(72)]
        return {"sauce": sauce, "strokes": [{"dabs": dabs[i:i + 3]} for i in range(0, 72, 3)]}

    listings = [{"plating": {"dish": "beef", "splashes": [splash(s) for s in ["basil", "chili"] * 3]},
                 "score": score, "table_number": 8, "critic": "Noor Pith", "quote": "Incorrect."}
                for score in scores]
    text = json.dumps({"listings": listings}, separators=(",", ":"))
    return f"localStorage.setItem('menu', {json.dumps(text)})"


def await_move(browser, count):
    """Takes the old menu away, and returns a tab that shows `count` dishes without it."""
    tab = Tab(browser, first="localStorage.clear()")
    tab.read_menu()
    tab.until(f"{SCORES}.length == {count}")
    return tab


def a_dish_outlasts_a_killed_browser(start):
    browser = start()
    tab = Tab(browser)
    tab.make_third_plate()
    tab.click("Serve")
    tab.until("document.querySelector('#outcome')")
    time.sleep(1)
    browser.kill()
    assert len(Tab(start()).read_menu()) == 1


def tabs_that_finish_at_one_instant_each_keep_their_dish(start):
    browser = start()
    tabs = [Tab(browser, first=old_menu([90, 70])), Tab(browser)]
    for tab in tabs:
        tab.make_third_plate()
    instant = time.time() + 0.5
    for tab in tabs:
        tab.click("Serve", at=instant)
    for tab in tabs:
        tab.click("See the menu")
        tab.until(f"{SCORES}.length == 4")
    assert Tab(browser).read_menu() == tabs[0].run(SCORES) == tabs[1].run(SCORES)


def the_menu_isnt_called_empty_while_its_being_read(start):
    browser = start()
    assert Tab(browser, first=old_menu([90])).read_menu() == [90]

    # A write that goes on until it's told to stop holds up every read.
    holder = await_move(browser, 1)
    holder.run("""indexedDB.databases().then(found => found.forEach(({name}) =>
      indexedDB.open(name).onsuccess = ({target: {result: db}}) => {
        const store = db.transaction([...db.objectStoreNames], 'readwrite')
          .objectStore(db.objectStoreNames[0])
        const hold = () => { store.count().onsuccess = () => { window.held = true; window.done || hold() } }
        hold()
      }))""")
    holder.until("window.held")
    tab = Tab(browser)
    tab.click("Menu")
    tab.until("document.querySelector('.menu-card')")
    assert tab.run(NOTES) == ["Reading the saved dishes…"]
    holder.run("window.done = true")
    tab.until(f"{SCORES}.join() == '90' && {NOTES}.length == 0")


def a_browser_that_refuses_the_records_still_shows_what_it_can(start):
    refusal = "IDBFactory.prototype.open = () => { throw new DOMException('', 'SecurityError') }"
    tab = Tab(start(), first=f"{refusal}; {old_menu([90, 70])}")
    tab.make_third_plate()
    tab.click("Serve")
    tab.until("""document.body.innerText.includes("Your changes couldn't be saved")""")
    assert tab.read_menu()[1:] == [90, 70]
    assert tab.run(NOTES) == ["This browser wouldn't open the saved dishes."]


def a_menu_of_200_opens(start):
    browser = start()
    for half in range(2):  # Local storage has room for only about 140.
        tab = Tab(browser, first=old_menu(range(100)))
        assert len(tab.read_menu()) == 100 * (half + 1)
        witness = await_move(browser, 100 * (half + 1))
        for finished in [tab, witness]:
            finished.call("Page.close")

    began = time.time()
    tab = Tab(browser)
    assert len(tab.read_menu()) == 200
    tab.until("""document.querySelector('.newest canvas').getContext('2d')
      .getImageData(310, 310, 1, 1).data[3]""")
    seconds = time.time() - began
    print(f"From a new tab to a menu of 200 with its first picture took {seconds:.2f} s.")


class Files(http.server.SimpleHTTPRequestHandler):
    def log_message(self, *_):
        pass


server = http.server.ThreadingHTTPServer(
    ("127.0.0.1", 0), functools.partial(Files, directory=os.environ["SITE"]))
threading.Thread(target=server.serve_forever, daemon=True).start()
random.seed(1)
for check in [
    a_dish_outlasts_a_killed_browser,
    tabs_that_finish_at_one_instant_each_keep_their_dish,
    the_menu_isnt_called_empty_while_its_being_read,
    a_browser_that_refuses_the_records_still_shows_what_it_can,
    a_menu_of_200_opens,
]:
    with contextlib.ExitStack() as cleanup:
        profile = cleanup.enter_context(tempfile.TemporaryDirectory(ignore_cleanup_errors=True))

        def start():
            browser = Browser(profile)
            cleanup.callback(browser.kill)
            return browser

        check(start)
    print("ok:", check.__name__)
