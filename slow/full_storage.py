#!/usr/bin/env python3
"""Fills Chromium's real storage, or damages the save, under two tabs of the built page.

A page test's full storage refuses every write, but a real one takes a text that's no longer than
the last. Run this from the project's top.
"""
import glob, tempfile, time
from built_page import Browser, build_and_serve

WARNINGS = "[role=alert] > p"
FAILED = "Your changes couldn't be saved on this device."
UNSAVED = "FAIL isn't saved, and will be lost if you close or reload this page."
GONE = "no longer in the album, since another tab saved a different tree."


def fill(tab):
    tab.evaluate("""for (let size = 1 << 22; size; size >>= 1) {
        try { localStorage.filler = (localStorage.filler ?? "") + "x".repeat(size) } catch {} }""")


def make_room(tab):
    tab.evaluate("delete localStorage.filler")


def next_day(tab):
    tab.call("Page.bringToFront")
    tab.move_clock(1)
    tab.evaluate("window.dispatchEvent(new Event('focus'))")
    time.sleep(1)


def saves_again(tab):
    fill(tab)
    next_day(tab)
    tab.expect(WARNINGS, FAILED)
    make_room(tab)
    tab.open_tab(5).call("Page.close")
    tab.fly("fail")
    next_day(tab)
    tab.fly("miles")
    tab.expect(WARNINGS)
    tab.open_tab(6).expect("#tally", "2 kites, held by 4 knots")


def follows_again(tab):
    fill(tab)
    next_day(tab)
    make_room(tab)
    tab.open_tab(5).fly("fail")
    tab.expect(".note strong", "FAIL is in the tree.")
    tab.expect(WARNINGS)


def names_an_unsaved_kite(tab):
    fill(tab)
    next_day(tab)
    tab.click("[role=alert] button")
    tab.fly("fail")
    next_day(tab)
    tab.expect(WARNINGS, UNSAVED)
    make_room(tab)
    tab.fly("miles")
    tab.expect(WARNINGS)
    tab.open_tab(6).expect("#tally", "2 kites, held by 4 knots")


def gives_up_an_unsaved_kite(tab):
    next_day(tab)
    fill(tab)
    tab.fly("fail")
    tab.expect(WARNINGS, UNSAVED, FAILED)
    make_room(tab)
    tab.open_tab(5).fly("fair")
    tab.expect(".note strong", "FAIR is in the tree.")
    tab.expect(WARNINGS, f"FAIL is {GONE}")


def restores_the_last_whole_copy(tab):
    tab.evaluate("""for (const key of Object.keys(localStorage)) {
        if (key.endsWith("tree")) localStorage[key] = localStorage[key].slice(0, 50) }""")
    second = tab.open_tab(4)
    second.fly("leaf")
    tab.expect(WARNINGS, f"MOUSE and SELF are {GONE}")

    tab.call("Page.bringToFront")
    tab.call("Page.setDownloadBehavior", behavior="allow", downloadPath=f"{folder}/downloads")
    tab.click(".loss button")
    tab.click("[aria-label=Album]")
    time.sleep(2)
    tab.restore(*glob.glob(f"{folder}/downloads/*.json"))
    tab.click("dialog.confirm .danger")
    for either in (tab, second):
        either.expect("#tally", "2 kites, held by 2 knots")
        either.expect(".alert")


with tempfile.TemporaryDirectory() as folder:
    address = build_and_serve(folder)
    for case in (saves_again, follows_again, names_an_unsaved_kite, gives_up_an_unsaved_kite,
                 restores_the_last_whole_copy):
        browser = Browser(f"{folder}/{case.__name__}", address, 3, lifetime=120)
        try:
            browser.fly("mouse")
            next_day(browser)
            browser.fly("self")
            case(browser)
        finally:
            browser.kill()

print("No kite was lost without a word.")
