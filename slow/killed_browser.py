#!/usr/bin/env python3
"""Flies a kite or restores a backup in the built page, kills Chromium, and checks the tree is kept.

A page test can close a tab, but can't kill its browser. Run this from the project's top.
"""
import tempfile
from built_page import Browser, build_and_serve

BACKUP = "site/src/saves/first_backup.json"

with tempfile.TemporaryDirectory() as folder:
    address = build_and_serve(folder)

    # The second visit is on a later date, so the page saves as soon as it opens.
    for change, given, kite in [(Browser.fly, "define", "DEFINE"), (Browser.restore, BACKUP, "FAIL")]:
        for days in (0, 2):
            browser = Browser(f"{folder}/{kite}", address, days)
            try:
                if days == 0:
                    change(browser, given)
                assert browser.kites() == [kite], f"day {days}: {browser.kites()} isn't {[kite]}"
            finally:
                browser.kill()

print("The kite and the restored tree outlasted the browser.")
