// What the page does by itself: it visits the day on which it's opened, and then keeps up with the
// date and the other tabs for as long as it's left open.
import ./gust
import ./keepsake
import ./look
import ./present

task catch_up_regularly {
  loop {
    await sleep(30s)
    keepsake.catch_up()
  }
}

// Timers stop while a device is asleep.
task catch_up_on_return {
  loop {
    await Window.wait_for(["visibilitychange", "focus"])
    keepsake.catch_up()
  }
}

// A tab that the browser restores in the background isn't a visit until someone looks at it.
task arrive {
  await wait_until_visible()
  with_gust(() => keepsake.visit_today())
}

// On a page that was left open, the wind waits until today's tree is in sight.
task bring_wind {
  run while keepsake.is_wind_due and present.mode == :own and not look.is_on

  await wait_until_visible()
  with_gust(() => keepsake.blow_due_wind())
}

fn wait_until_visible() {
  while not Window.is_visible() { await Window.wait_for(["visibilitychange"]) }
}

// Shows the wind, if the `change` brings one.
fn with_gust(change: fn()) {
  winds_before = keepsake.winds_blown
  change()
  if keepsake.winds_blown > winds_before { gust.show() }
}
