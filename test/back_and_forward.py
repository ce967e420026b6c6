#!/usr/bin/env python3
"""Comes back to pages that Chromium restores as they were left, where a page test loads them again."""
import chromium
from chromium import BOAT, GOAT


def go_to(tab, query):
    tab.arrive(f"location = '{tab.browser.site}/?{query}'")


def targets(tab):
    return [target for target, _ in tab.run("return await listed()")]


def back_and_forward_count_as_sitting_down(tab):
    go_to(tab, BOAT)
    tab.run('press("Hint"); await drawn()')
    go_to(tab, GOAT)
    tab.arrive("history.back()")
    assert tab.run('return shows("Cough so that")'), "the game didn't carry on where it was"
    assert targets(tab) == ["take my boat", "take my goat"], targets(tab)
    tab.run("await deliver([8])")
    assert tab.run("return await listed()") == [["take my boat", 2], ["take my goat", 0]]
    tab.arrive("history.forward()")
    assert targets(tab) == ["take my goat", "take my boat"], targets(tab)


def back_brings_no_news_of_a_guest(tab):
    go_to(tab, "dinner=1")
    tab.run('await deliver([8]); press("One more guest"); await until(() => shows("uninvited"))')
    go_to(tab, "dinner=3")
    tab.arrive("history.back()")
    assert tab.run('return document.querySelectorAll(".place-card").length') == 2
    assert not tab.run('return shows("uninvited")'), "somebody is still called uninvited"


for check in [back_and_forward_count_as_sitting_down, back_brings_no_news_of_a_guest]:
    with chromium.started(seconds=120) as browser:
        check(chromium.Tab(browser))
