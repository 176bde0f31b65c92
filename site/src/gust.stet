// The night's wind, as it's seen once on the next morning.
import ./look

pub live is_on = show.running and not look.is_on

pub action show() {
  restart if running

  await sleep(4s)
}

pub fn end() { show.stop() }

pub view Gust(letter: u8) {
  <g class="gust" aria-hidden="true">
    for streak in 0..9 {
      <g transform="translate(-330 {70 + streak * 66})">
        <g class="streak" style.animation-delay="{streak * 7 % 9 * 130}ms">
          <path
            d="M0 0q60-22 120 0t110-4q26-14 8-26t-22 12"
            fill="none"
            stroke="white"
            stroke-width="4"
            stroke-linecap="round"
          />
          <text
            x="262"
            y="4"
            fill="#2a2d5a"
            font-family="Georgia, serif"
            font-size="44"
            font-style="italic"
          >
            "{Char(letter)}"
          </text>
        </g>
      </g>
    }
  </g>
}
