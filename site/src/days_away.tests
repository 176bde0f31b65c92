// Which winds blow on a page that's left open, and in the backups that it saves.
import test_tabs { wait }
import ./visits { back_up, fly_mouse_and_self, restore_elsewhere, text_of }

with test_tabs

test "a backup brings the wind of the day on show only if that day was visited" {
  (typed, tally, news) = each(
    ("", "2 kites, held by 2 knots", "After your visit on Mar 5, the C wind took no kite."),
    (
      "f",
      "Nothing hangs here but the ribbons on the branches.",
      "After your visit on Mar 6, the M wind took MOUSE and SELF.",
    ),
  )
  tab = fly_mouse_and_self()
  wait(24h)
  if not typed.is_empty() { tab.type("Today’s word", typed) }
  file = back_up(tab)
  expect tab.downloads().map(saved => saved.name) == ["kite-a-day-2027-03-06.json"]

  tab.close()
  wait(24h * 14)
  fresh = restore_elsewhere(file)
  expect text_of(fresh, "#tally") == tally and text_of(fresh, "#news").starts_with(news)
}
