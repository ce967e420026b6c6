#!/usr/bin/env python3
"""Comes back to pages that Chromium restores as they were left, where a page test loads them again."""
import random

import chromium
from chromium import BOAT, GOAT


def go_to(tab, query):
    tab.arrive(f"location = '{tab.browser.site}/?{query}'")


def targets(tab):
    return [target for target, _ in tab.run("return await listed()")]


def back_and_forward_count_as_sitting_down(tab):
    go_to(tab, BOAT)
    tab.run('press("Hint"); await drawn()')
    go_to(tab, GOAT)
    tab.arrive("history.back()")
    assert tab.run('return shows("Cough so that")'), "the game didn't carry on where it was"
    assert targets(tab) == ["take my boat", "take my goat"], targets(tab)
    tab.run("await deliver([8])")
    assert tab.run("return await listed()") == [["take my boat", 2], ["take my goat", 0]]
    tab.arrive("history.forward()")
    assert targets(tab) == ["take my goat", "take my boat"], targets(tab)


def no_way_back_brings_news_of_a_guest(tab):
    for away, back in [("location = '?dinner=3'", "history.back()"), ("history.go(-2)", "history.go(2)")]:
        go_to(tab, "dinner=2")
        go_to(tab, "dinner=1")
        tab.run('await deliver([8]); press("One more guest"); await until(() => shows("uninvited"))')
        tab.arrive(away)
        tab.arrive(back)
        assert tab.run('return document.querySelectorAll(".place-card").length') == 2
        assert not tab.run('return shows("uninvited")'), "somebody is still called uninvited"


def the_list_follows_any_walk_through_the_history(tab):
    """However a table comes to be on the screen, it goes first, and the others keep their order."""
    rng = random.Random(1)
    history, place, latest = [], -1, []
    for _ in range(45):
        move = rng.choice(["type", "pick", "reload", "jump", "jump"]) if len(latest) > 1 else "type"
        if move == "reload":
            tab.arrive("location.reload()")
        elif move == "jump":
            near = range(max(place - 3, 0), min(place + 4, len(history)))
            step = rng.choice([other for other in near if other != place]) - place
            tab.arrive(f"history.go({step})")
            place += step
        else:
            offered = latest if move == "pick" else "abcde"
            letter = rng.choice([letter for letter in offered if [letter] != latest[:1]])
            if move == "type":
                go_to(tab, f"say={letter}+coat&guests=brine&target={letter}+boat")
            else:
                tab.run(f"""press("Dinners"); await drawn();
                    document.querySelectorAll(".own-table")[{latest.index(letter)}].click()""")
            history, place = history[:place + 1] + [letter], place + 1

        latest = [history[place]] + [letter for letter in latest if letter != history[place]]
        shown = tab.run('await drawn(); return document.querySelector(".target").textContent')
        assert shown == f"{latest[0]} boat", (move, shown, latest)
        assert targets(tab) == [f"{letter} boat" for letter in latest], (move, targets(tab), latest)


for check in [
    the_list_follows_any_walk_through_the_history,
    back_and_forward_count_as_sitting_down,
    no_way_back_brings_news_of_a_guest,
]:
    with chromium.started(seconds=120) as browser:
        check(chromium.Tab(browser))
