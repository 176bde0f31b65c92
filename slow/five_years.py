#!/usr/bin/env python3
"""Grows five years of the strongest words in the built page, and times past days and new ones.

A page test's clock is simulated, so it can't time anything. Run this from the project's top.
"""
import copy, json, tempfile, time
from built_page import Browser, build_and_serve

SECOND = 1000


def press(browser, selector, text=""):
    """Gives the milliseconds from pressing a button until its result has been painted."""
    return timed(browser, f"""[...document.querySelectorAll({selector!r})]
        .find(button => button.textContent.includes({text!r})).click()""")


def timed(browser, code):
    return browser.evaluate(f"""(async () => {{
        const start = performance.now(); {code}
        await new Promise(done => requestAnimationFrame(() => setTimeout(done)))
        return Math.round(performance.now() - start) }})()""")


def slide_to(browser, day):
    taken = timed(browser, f"""const slider = document.getElementById("days"); slider.value = {day}
        slider.dispatchEvent(new Event("input", {{ bubbles: true }}))""")
    assert browser.kites()[-1] == grown["kites"][day]["word"], f"day {day} isn't on show"
    return taken


def first_released(tree):
    tree = copy.deepcopy(tree)
    for kite in tree["kites"]:
        del kite["winds_before"]
    return tree


with tempfile.TemporaryDirectory() as folder:
    browser = Browser(f"{folder}/profile", build_and_serve(folder), 0, lifetime=900)
    try:
        press(browser, "[role=tab]", "Practice")
        for _ in range(260):
            press(browser, ".practice button", "Grow a week")
        grown = json.loads(browser.evaluate("localStorage.practice"))
        assert len(grown["kites"]) > 1826
        edited = {**grown, "knots": grown["knots"][:-1]}

        for name, tree, has_past in [("today's save", grown, True),
                                     ("the first release's", first_released(grown), True),
                                     ("that, edited by hand", first_released(edited), False)]:
            browser.evaluate(f"localStorage.practice = {json.dumps(json.dumps(tree))}; location.reload()")
            time.sleep(3)
            times = {"tree": press(browser, "[role=tab]", "Practice"),
                     "album": press(browser, "[aria-label=Album]")}
            assert browser.evaluate("!document.querySelector('.no-past')") == has_past
            if has_past:
                times["fullest day"] = press(browser, ".record")
                times["slowest other day"] = max(slide_to(browser, day) for day in range(0, 1831, 61))
            print(f"{name}: {times}")
            assert not has_past or max(times.values()) < SECOND, "a day took too long to open"

        # The same tree as the visitor's own, on a page that's left open over two midnights.
        with open(f"{folder}/backup.json", "w") as backup:
            json.dump({"format": "kite_a_day_backup", "tree": grown}, backup)
        press(browser, "[aria-label='Close the album']")
        press(browser, "[role=tab]", "My tree")
        browser.restore(f"{folder}/backup.json")
        assert browser.kites(), "the backup wasn't restored"
        for date in ("March 2", "March 3"):
            browser.move_clock(1)
            times = {"new day": timed(browser, "window.dispatchEvent(new Event('focus'))"),
                     "first tile": press(browser, ".tile"), "next tile": press(browser, ".tile")}
            print(f"{date}: {times}")
            assert date in browser.evaluate("document.getElementById('day').textContent")
            assert max(times.values()) < 2 * SECOND, "the new day took too long"
    finally:
        browser.kill()
