#!/bin/sh
# Races two tabs twenty times, which takes about three minutes. Run it from the project's top.
set -e
stet build
SITE=site/tmp/site test/two_tabs.py 20
