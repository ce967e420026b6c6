#!/usr/bin/env python3
"""Opens two private tables at the same moment, since a page test's tabs can only take turns.

Whether their saves collide is up to the machine. The argument is how many times to try.
"""
import sys, time

import chromium

ROUNDS = int(sys.argv[1]) if len(sys.argv) > 1 else 3

# Both tabs should agree within two seconds of opening, and the page takes some of that to load.
TIME_TO_MEND = 1.0


def at(moment, script):
    return f"setTimeout(() => {{ {script} }}, {moment * 1000} - Date.now());"


def main():
    with chromium.started(seconds=40 * ROUNDS) as browser:
        tabs = [chromium.Tab(browser), chromium.Tab(browser)]

        def expect_stars(stars):
            for tab in tabs:
                tables = sorted(tab.run("return await listed()"))
                assert tables == [["take my boat", stars], ["take my goat", stars]], tables

        for _ in range(ROUNDS):
            for tab in tabs:
                tab.arrive(f"location = '{browser.site}/'")
            tabs[0].run("localStorage.clear()")

            moment = time.time() + 0.3
            for tab, table in zip(tabs, [chromium.BOAT, chromium.GOAT]):
                tab.set_off(at(moment, f"location = '?{table}'"))
            for tab in tabs:
                tab.wait_for_arrival()
            time.sleep(TIME_TO_MEND)
            expect_stars(0)

            # The wins come together too.
            moment = time.time() + 0.3
            for tab in tabs:
                tab.run(at(moment, "deliver([8])"))
            for tab in tabs:
                tab.run('await until(() => shows("Delivered!"))')
            time.sleep(TIME_TO_MEND)
            for tab in tabs:
                tab.arrive("location.reload()")
            expect_stars(3)


main()
