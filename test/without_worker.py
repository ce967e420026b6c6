#!/usr/bin/env python3
"""Lays a table on a site whose worker's script is missing, which a page test can't arrange."""
import os, shutil, tempfile

import chromium

CHANGE_TABLE = """
await until(() => shows("A Private Dinner"));
press("Change this table");
await until(() => document.querySelector(".summary q") && !document.querySelector("[aria-busy=true]"));
return [...document.querySelectorAll(".menu option, .summary")].map(part => part.textContent);
"""

with tempfile.TemporaryDirectory() as folder:
    site = shutil.copytree(os.environ["SITE"], f"{folder}/site", ignore=shutil.ignore_patterns("worker*"))
    assert len(os.listdir(f"{site}/assets")) < len(os.listdir(f"{os.environ['SITE']}/assets")), "no worker was found"
    os.environ["SITE"] = site
    with chromium.started(seconds=60) as browser:
        tab = chromium.Tab(browser)
        tab.visit(chromium.BOAT)
        shown = tab.run(CHANGE_TABLE)
        assert shown == ["", "take", "", "boat", "coat", "take my boat Par: 1 cough"], shown
