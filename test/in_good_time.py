#!/usr/bin/env python3
"""Times the largest private tables on the built page, since a page test's clock isn't real.

The opening, a hint, the menus and one more guest may each take five seconds, and typing has to stay
smooth.
"""
import json

import chromium

LIMIT = 5.0

# This is loose enough for a busy machine, and still catches a search on the page's own thread.
LONGEST_STALL = 1.0

# The first has six guests, and changes all five of its words. The others are the slowest seatings
# and words that a hill-climbing search could find. Dame Aria sits late at those, so that almost any
# word could still be put right.
TABLES = [
    ("bat bet big boa hog", "aria,lancet,sterling,roux,atlas,zora", "bar owl buy bee ham"),
    ("bat bat bat bat cat", "sterling,lancet,roux,brine,aria,zora", "bat bat bat bat bat"),
    ("ban ban ban ban bar", "roux,lancet,atlas,sterling,aria,gavel", "ban ban ban ban ban"),
]

# These have room for one more, and come with a cough or None for each guest that wins. The first is
# the large table above without its last guest, and the second is the slowest for a newcomer that the
# search could find.
TABLES_OF_FIVE = [
    ("bat bet big boa hog", "aria,lancet,sterling,roux,atlas", "bar bet big boa hog",
     [2, None, None, None, None]),
    ("bat bat bat bat fat", "roux,lancet,sterling,aria,zora", "bat bat bat bat bat",
     [None, None, None, None, 16]),
]

PLAY = """
await until(() => shows("A Private Dinner"));
const opening = performance.now() / 1000;
const hint = await timed(async () => { press("Hint"); await drawn(); });

// This is the longest that a key would have had to wait.
let stall = 0, last = performance.now();
setInterval(() => { stall = Math.max(stall, performance.now() - last); last = performance.now(); }, 5);
const are_ready = () => document.querySelectorAll(".menu select:not([aria-busy=true])").length == 5;
const menus = await timed(async () => { press("Change this table"); await until(are_ready); });
const field = document.getElementById("message"), message = field.value;
for (let size = 1; size <= message.length; size++) {
  field.value = message.slice(0, size);
  field.dispatchEvent(new Event("input", { bubbles: true }));
  await drawn();
}
const blank_menus = await timed(() => until(are_ready));
return { opening, hint, menus, blank_menus, stall: stall / 1000 };
"""

ONE_MORE = """
await until(() => shows("A Private Dinner"));
await deliver(coughs);
const are_six = () => document.querySelectorAll(".place-card").length == 6;
return await timed(async () => { press("One more guest"); await until(are_six); await drawn(); });
"""


def main():
    with chromium.started(seconds=120) as browser:
        tab = chromium.Tab(browser)

        def visit(say, guests, target):
            tab.visit(f"say={say}&guests={guests}&target={target}".replace(" ", "+"))

        for say, guests, target in TABLES:
            visit(say, guests, target)
            seconds = tab.run(PLAY)
            print(say, {step: round(taken, 2) for step, taken in seconds.items()})
            assert seconds.pop("stall") <= LONGEST_STALL, "typing was held up"
            assert max(seconds.values()) <= LIMIT, "a step took over five seconds"
        for say, guests, target, coughs in TABLES_OF_FIVE:
            visit(say, guests, target)
            taken = tab.run(f"const coughs = {json.dumps(coughs)};{ONE_MORE}")
            print(say, {"one_more_guest": round(taken, 2)})
            assert taken <= LIMIT, "one more guest took over five seconds"


main()
