#!/usr/bin/env python3
"""Times the largest private tables on the built page, since a page test's clock isn't real.

The opening, a hint, the menus and one more guest may each take five seconds, and typing has to stay
smooth.
"""
import functools, http.server, json, os, shutil, subprocess, sys, tempfile, threading

LIMIT = 5.0

# This is loose enough for a busy machine, and still catches a search on the page's own thread.
LONGEST_STALL = 1.0

# After the ticket's case come the slowest seatings and words that a hill-climbing search could find.
# Dame Aria sits late at those, so that almost any word could still be put right.
TABLES = [
    ("bat bet big boa hog", "aria,lancet,sterling,roux,atlas,zora", "bar owl buy bee ham"),
    ("bat bat bat bat cat", "sterling,lancet,roux,brine,aria,zora", "bat bat bat bat bat"),
    ("ban ban ban ban bar", "roux,lancet,atlas,sterling,aria,gavel", "ban ban ban ban ban"),
]

# These have room for one more, and come with a cough or None for each guest that wins. The first is
# the ticket's case, and the second is the slowest for a newcomer that the search could find.
TABLES_OF_FIVE = [
    ("bat bet big boa hog", "aria,lancet,sterling,roux,atlas", "bar bet big boa hog",
     [2, None, None, None, None]),
    ("bat bat bat bat fat", "roux,lancet,sterling,aria,zora", "bat bat bat bat bat",
     [None, None, None, None, 16]),
]

HELPERS = """
const press = name => [...document.querySelectorAll("button")].find(b => b.textContent == name).click();
const shows = text => document.body?.textContent.includes(text);
const until = async test => { while (!test()) await new Promise(go => setTimeout(go, 5)); };
const drawn = () => new Promise(go => requestAnimationFrame(() => setTimeout(go)));
const timed = async work => { const t = performance.now(); await work(); return (performance.now() - t) / 1000; };
"""

PLAY = """
await until(() => shows("A Private Dinner"));
const opening = performance.now() / 1000;
const hint = await timed(async () => { press("Hint"); await drawn(); });

// This is the longest that a key would have had to wait.
let stall = 0, last = performance.now();
setInterval(() => { stall = Math.max(stall, performance.now() - last); last = performance.now(); }, 5);
const are_ready = () => document.querySelectorAll(".menu select:not([aria-busy=true])").length == 5;
const menus = await timed(async () => { press("Change this table"); await until(are_ready); });
const field = document.getElementById("message"), message = field.value;
for (let size = 1; size <= message.length; size++) {
  field.value = message.slice(0, size);
  field.dispatchEvent(new Event("input", { bubbles: true }));
  await drawn();
}
const blank_menus = await timed(() => until(are_ready));
return { opening, hint, menus, blank_menus, stall: stall / 1000 };
"""

ONE_MORE = """
await until(() => shows("A Private Dinner"));
const set = (field, value) => {
  field.value = value;
  for (const type of ["input", "change"]) field.dispatchEvent(new Event(type, { bubbles: true }));
};
set(document.querySelector(".toolbar select"), "by_hand");
for (const beat of coughs) {
  await drawn();
  await until(() => shows("Start the whisper"));
  if (beat === null) { press("Let it pass"); continue; }
  set(document.querySelector("input[type=range]"), beat);
  document.getElementById("main-button").click();
}
await until(() => shows("Delivered!"));
const are_six = () => document.querySelectorAll(".place-card").length == 6;
return await timed(async () => { press("One more guest"); await until(are_six); await drawn(); });
"""


class Quiet(http.server.SimpleHTTPRequestHandler):
    def log_message(self, *_):
        pass


class Chromium:
    """Talks to Chromium's debugger, which reads descriptor 3 and writes descriptor 4."""

    def __init__(self, program, profile):
        self.process = subprocess.Popen(
            ["sh", "-c", 'exec "$@" 3<&0 4>&1 </dev/null >/dev/null 2>&1', "sh", program,
             "--headless", "--no-sandbox", "--remote-debugging-pipe", f"--user-data-dir={profile}"],
            stdin=subprocess.PIPE, stdout=subprocess.PIPE)
        self.session = {}
        page = self.call("Target.createTarget", url="about:blank")
        self.session = self.call("Target.attachToTarget", flatten=True, **page)

    def call(self, method, **params):
        request = {"id": 1, "method": method, "params": params, **self.session}
        self.process.stdin.write(json.dumps(request).encode() + b"\0")
        self.process.stdin.flush()
        while True:
            text = b""
            while (byte := self.process.stdout.read(1)) != b"\0":
                if not byte:
                    sys.exit("Chromium stopped, or took too long")
                text += byte
            if "id" in (reply := json.loads(text)):
                return reply["result"]

    def run(self, script):
        done = self.call("Runtime.evaluate", expression=f"(async () => {{{HELPERS}{script}}})()",
                         awaitPromise=True, returnByValue=True)
        assert "exceptionDetails" not in done, done
        return done["result"]["value"]


def main():
    names = [os.environ.get("CHROME_PATH"), "chromium", "chromium-browser", "google-chrome"]
    program = next((found for name in names if name and (found := shutil.which(name))), None)
    if program is None:
        sys.exit("Chromium wasn't found on PATH or by CHROME_PATH")

    handler = functools.partial(Quiet, directory=os.environ["SITE"])
    server = http.server.ThreadingHTTPServer(("127.0.0.1", 0), handler)
    threading.Thread(target=server.serve_forever, daemon=True).start()
    with tempfile.TemporaryDirectory(ignore_cleanup_errors=True) as profile:
        browser = Chromium(program, profile)
        watchdog = threading.Timer(120, browser.process.terminate)
        watchdog.start()

        def visit(say, guests, target):
            query = f"say={say}&guests={guests}&target={target}".replace(" ", "+")
            browser.call("Page.navigate", url=f"http://127.0.0.1:{server.server_port}/?{query}")

        try:
            for say, guests, target in TABLES:
                visit(say, guests, target)
                seconds = browser.run(PLAY)
                print(say, {step: round(taken, 2) for step, taken in seconds.items()})
                assert seconds.pop("stall") <= LONGEST_STALL, "typing was held up"
                assert max(seconds.values()) <= LIMIT, "a step took over five seconds"
            for say, guests, target, coughs in TABLES_OF_FIVE:
                visit(say, guests, target)
                taken = browser.run(f"const coughs = {json.dumps(coughs)};{ONE_MORE}")
                print(say, {"one_more_guest": round(taken, 2)})
                assert taken <= LIMIT, "one more guest took over five seconds"
        finally:
            watchdog.cancel()
            browser.process.terminate()
            browser.process.wait()


main()
