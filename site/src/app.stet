import locale
import ./layout
import ./scenery { Scenery }

view Page() {
  var today = locale.local_date(Clock.now())?.day_number() else 0

  <main>
    <h1>"A Kite a Day"</h1>
    <svg viewBox="0 0 {layout.width} {layout.height}" role="img" aria-label="The tree" width="860">
      <Scenery day={@today} is_dusk={false}/>
    </svg>
  </main>
}
