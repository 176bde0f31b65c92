// The sky, the hills and the bare tree. Colors are attributes, and not styles, so that the picture
// can be saved as it is.
import time { Date, DayNumber }
import ./layout
import ./shapes

table Palette | outer: Literal | inner: Literal | leaf: Literal | hill: Literal | ground: Literal {
  winter      | "#e9f2f1"      | "#d8e8e6"      | "#ffffff"     | "#c9dde2"     | "#f3f6f3"
  spring      | "#dcedc6"      | "#c8e2b2"      | "#fbdde2"     | "#b9d8b4"     | "#93c283"
  summer      | "#c3e0ad"      | "#aed499"      | "#92c283"     | "#c5d69a"     | "#86b56c"
  autumn      | "#f8e3ae"      | "#f4d295"      | "#ecb071"     | "#dccf9c"     | "#bdb36c"
  dusk        | "#2c4468"      | "#253a5d"      | "#3b5c7e"     | "#544a7c"     | "#2a3758"
}

const seasons = [Palette.winter, :spring, :summer, :autumn]

fn season_on(day: DayNumber) -> Palette { seasons[Date.from_day_number(day).month % 12 / 3] }

// Dusk falls once the day's kite is up, and the moon then shows tonight's `wind`.
pub view Scenery(day: DayNumber, is_dusk: Bool, wind: u8?) {
  live colors = if is_dusk { Palette.dusk } else { season_on(day) }

  <g class="scenery" data-palette={@colors.name} aria-hidden="true">
    <DaySky/>
    <g class="dusk" opacity={if is_dusk { 1 } else { 0 }}>
      <DuskSky wind={wind}/>
    </g>
    <path d="M0 668Q130 606 300 672T640 676T1000 652V800H0Z" fill={@colors.hill}/>
    <path d="M0 748Q480 672 1000 744V800H0Z" fill={@colors.ground}/>
    <path d={shapes.canopy(1.0, 22)} fill={@colors.outer}/>
    <path d={shapes.canopy(0.68, 15)} fill={@colors.inner}/>
    <path d={shapes.leaves(230)} fill={@colors.leaf}/>
    <ellipse cx="510" cy="756" rx="230" ry="15" fill="#12202a" opacity="0.12"/>
    <path d={shapes.grass()} fill="none" stroke="#12202a" stroke-width="1.6" opacity="0.2"/>
    <g fill={if is_dusk { "#151c38" } else { "#a1846b" }}>
      <path d={shapes.trunk}/>
      <path d={shapes.boughs()}/>
    </g>
  </g>
}

view DaySky() {
  <linearGradient id="day-sky" x2="0" y2="1">
    <stop offset="0" stop-color="#8fc6e4"/>
    <stop offset="0.85" stop-color="#fbe9d0"/>
  </linearGradient>
  <rect width={layout.width} height={layout.height} fill="url(#day-sky)"/>
  <circle cx="915" cy="78" r="38" fill="#fff3c2"/>
  <Cloud x={20} y={92}/>
  <Cloud x={850} y={612}/>
}

view Cloud(x: Int, y: Int) {
  <path
    d="M{x} {y}a20 20 0 0 1 24 -22a32 32 0 0 1 60 -6a24 24 0 0 1 38 28Z"
    fill="white"
    opacity="0.8"
  />
}

view DuskSky(wind: u8?) {
  <linearGradient id="dusk-sky" x2="0" y2="1">
    <stop offset="0" stop-color="#131840"/>
    <stop offset="0.4" stop-color="#3d3570"/>
    <stop offset="0.68" stop-color="#b5658a"/>
    <stop offset="0.86" stop-color="#f9b482"/>
  </linearGradient>
  <rect width={layout.width} height={layout.height} fill="url(#dusk-sky)"/>
  <path d={shapes.stars()} fill="#fff6d8" opacity="0.7"/>
  <circle cx="915" cy="78" r="54" fill="#fff6d8" opacity="0.08"/>
  <circle cx="915" cy="78" r="38" fill="#f7eecf"/>
  if wind is some(letter) {
    <text
      x="915"
      y="93"
      fill="#a99a6e"
      font-family="Georgia, serif"
      font-size="44"
      text-anchor="middle"
    >
      "{Char(letter)}"
    </text>
  }
}
