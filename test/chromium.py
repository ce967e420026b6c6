"""Serves the built page to a real Chromium, for what a page test can't show."""
import contextlib, functools, http.server, json, os, shutil, subprocess, sys, tempfile, threading, time

BOAT = "say=take+my+coat&guests=brine&target=take+my+boat"
GOAT = "say=take+my+coat&guests=furrow&target=take+my+goat"

HELPERS = """
const press = name => [...document.querySelectorAll("button")].find(b => b.textContent == name).click();
const shows = text => document.body?.textContent.includes(text);
const until = async test => { while (!test()) await new Promise(go => setTimeout(go, 5)); };
const drawn = () => new Promise(go => requestAnimationFrame(() => setTimeout(go)));
const timed = async work => { const t = performance.now(); await work(); return (performance.now() - t) / 1000; };
const set = (field, value) => {
  field.value = value;
  for (const type of ["input", "change"]) field.dispatchEvent(new Event(type, { bubbles: true }));
};

// This takes a beat to cough on, or null, for each guest.
const deliver = async coughs => {
  set(document.querySelector(".toolbar select"), "by_hand");
  for (const beat of coughs) {
    await drawn();
    await until(() => shows("Start the whisper"));
    if (beat === null) { press("Let it pass"); continue; }
    set(document.querySelector("input[type=range]"), beat);
    document.getElementById("main-button").click();
  }
  await until(() => shows("Delivered!"));
};

// Each of "Your tables", as its target and its stars.
const listed = async () => {
  await until(() => shows("Dinners"));
  press("Dinners");
  await until(() => shows("Your tables"));
  const tables = [...document.querySelectorAll(".own-table")].map(
    table => [table.querySelector("q").textContent, table.querySelectorAll(".earned").length]);
  press("Close");
  return tables;
};
"""


class Quiet(http.server.SimpleHTTPRequestHandler):
    def log_message(self, *_):
        pass


class Chromium:
    """Talks to Chromium's debugger, which reads descriptor 3 and writes descriptor 4."""

    def __init__(self, program, profile, site):
        self.site = site
        self.process = subprocess.Popen(
            ["sh", "-c", 'exec "$@" 3<&0 4>&1 </dev/null >/dev/null 2>&1', "sh", program,
             "--headless", "--no-sandbox", "--remote-debugging-pipe", f"--user-data-dir={profile}"],
            stdin=subprocess.PIPE, stdout=subprocess.PIPE)

    def call(self, method, session=None, **params):
        request = {"id": 1, "method": method, "params": params, **(session or {})}
        self.process.stdin.write(json.dumps(request).encode() + b"\0")
        self.process.stdin.flush()
        while True:
            text = b""
            while (byte := self.process.stdout.read(1)) != b"\0":
                if not byte:
                    sys.exit("Chromium stopped, or took too long")
                text += byte
            if "id" in (reply := json.loads(text)):
                return reply["result"]


class Tab:
    """Each has a window of its own, since a hidden tab gets no frames."""

    def __init__(self, browser):
        self.browser = browser
        page = browser.call("Target.createTarget", url="about:blank", newWindow=True)
        self.session = browser.call("Target.attachToTarget", flatten=True, **page)

    def call(self, method, **params):
        return self.browser.call(method, self.session, **params)

    def visit(self, query):
        self.call("Page.navigate", url=f"{self.browser.site}/?{query}")

    def arrive(self, move):
        """Runs a script that leads to another address, and waits until that shows a dinner."""
        self.set_off(move)
        self.wait_for_arrival()

    def set_off(self, move):
        self.run(f"window.is_left = true; onpageshow = onpopstate = () => window.is_left = false; {move}")

    def wait_for_arrival(self):
        while True:
            with contextlib.suppress(KeyError):  # The old page may go while it's being asked.
                if self.run('return !window.is_left && shows("Dinners")'):
                    return
            time.sleep(0.02)

    def run(self, script):
        done = self.call("Runtime.evaluate", expression=f"(async () => {{{HELPERS}{script}}})()",
                         awaitPromise=True, returnByValue=True)
        assert "exceptionDetails" not in done, done
        return done["result"].get("value")


@contextlib.contextmanager
def started(seconds):
    """Gives a Chromium with nothing saved, and stops it if it's still in use after that long."""
    names = [os.environ.get("CHROME_PATH"), "chromium", "chromium-browser", "google-chrome"]
    program = next((found for name in names if name and (found := shutil.which(name))), None)
    if program is None:
        sys.exit("Chromium wasn't found on PATH or by CHROME_PATH")

    handler = functools.partial(Quiet, directory=os.environ["SITE"])
    server = http.server.ThreadingHTTPServer(("127.0.0.1", 0), handler)
    threading.Thread(target=server.serve_forever, daemon=True).start()
    with tempfile.TemporaryDirectory(ignore_cleanup_errors=True) as profile:
        browser = Chromium(program, profile, f"http://127.0.0.1:{server.server_port}")
        watchdog = threading.Timer(seconds, browser.process.terminate)
        watchdog.start()
        try:
            yield browser
        finally:
            watchdog.cancel()
            browser.process.terminate()
            browser.process.wait()
