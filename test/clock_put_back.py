#!/usr/bin/env python3
"""Moves the clock back and forth under the built page, which stays open in Chromium.

A page test's clock only goes forward. `stet test --scripts` runs this.
"""
import os, sys, tempfile

sys.path.insert(0, "slow")
from built_page import Browser, serve


def return_after(days, date):
    browser.move_clock(days)
    browser.evaluate("window.dispatchEvent(new Event('focus'))")
    browser.expect("#day", date)


def expect_winds_weathered(*newest_first):
    browser.click("[aria-label=Album]")
    browser.expect("tbody tr > :last-child", *map(str, newest_first))
    browser.click("[aria-label='Close the album']")


with tempfile.TemporaryDirectory() as profile:
    browser = Browser(profile, serve(os.environ["SITE"]), 3, lifetime=180)
    try:
        browser.expect("#day", "Thursday, March 4, 2027")
        browser.fly("mouse")
        return_after(1, "Friday, March 5, 2027")
        browser.fly("self")

        # The page follows the clock back by itself, with no wind.
        browser.move_clock(-1)
        browser.expect("#day", "Thursday, March 4, 2027", seconds=60)
        browser.expect("#tally", "2 kites, held by 2 knots")
        browser.expect(".note strong", "MOUSE is in the tree.")
        browser.expect(".tile")
        browser.expect("#proviso")  # That night's wind has blown, so no visit would bring it.
        expect_winds_weathered(0, 1)

        # An earlier date that was only shown has no wind either.
        return_after(-2, "Tuesday, March 2, 2027")
        browser.expect("#proviso", "Tonight’s wind blows only if you spell or reload today.")
        return_after(3, "Friday, March 5, 2027")
        browser.expect("#proviso")
        expect_winds_weathered(0, 1)

        # A wind that has been shown isn't undone, and doesn't blow again.
        return_after(1, "Saturday, March 6, 2027")
        browser.fly("fail")
        for days, date in [(1, "Sunday, March 7"), (-1, "Saturday, March 6"), (1, "Sunday, March 7")]:
            return_after(days, f"{date}, 2027")
            browser.expect("#tally", "1 kite, held by 1 knot")
            expect_winds_weathered(1, 1, 2)

        # AIM could be flown on both March 7 and March 2, but was spelled for the 7th.
        browser.spell("aim")
        browser.expect(".composer .primary:enabled", "Fly this kite")
        browser.move_clock(-5)
        browser.click(".composer .primary")
        browser.expect("#day", "Tuesday, March 2, 2027")
        browser.expect(".tile[aria-pressed=true]")
        expect_winds_weathered(1, 1, 2)
    finally:
        browser.kill()

print("The open page followed the clock.")
