// The sky, the hills and the bare tree. Colors are attributes, and not styles, so that the picture
// can be saved as it is.
import time { Date, DayNumber }
import ./layout
import ./shapes

table Season | outer: Literal | inner: Literal | leaf: Literal | hill: Literal | ground: Literal {
  winter     | "#e9f2f1"      | "#d8e8e6"      | "#ffffff"     | "#c9dde2"     | "#f3f6f3"
  spring     | "#dcedc6"      | "#c8e2b2"      | "#fbdde2"     | "#b9d8b4"     | "#93c283"
  summer     | "#c3e0ad"      | "#aed499"      | "#92c283"     | "#c5d69a"     | "#86b56c"
  autumn     | "#f8e3ae"      | "#f4d295"      | "#ecb071"     | "#dccf9c"     | "#bdb36c"
}

fn season_on(day: DayNumber) -> Season { Season.all[Date.from_day_number(day).month % 12 / 3] }

pub view Scenery(day: DayNumber, is_dusk: Bool) {
  live season = season_on(day)

  <g class="scenery" data-season={@season.name} aria-hidden="true">
    <linearGradient id="day-sky" x2="0" y2="1">
      <stop offset="0" stop-color="#8fc6e4"/>
      <stop offset="0.85" stop-color="#fbf1dc"/>
    </linearGradient>
    <rect width={layout.width} height={layout.height} fill="url(#day-sky)"/>
    <circle cx="915" cy="78" r="38" fill="#fff3c2"/>
    <Cloud x={20} y={92}/>
    <Cloud x={850} y={612}/>
    <path d="M0 668Q130 606 300 672T640 676T1000 652V800H0Z" fill={@season.hill}/>
    <path d="M0 748Q480 672 1000 744V800H0Z" fill={@season.ground}/>
    <path d={shapes.canopy(1.0, 22)} fill={@season.outer}/>
    <path d={shapes.canopy(0.68, 15)} fill={@season.inner}/>
    <ellipse cx="510" cy="756" rx="230" ry="15" fill="#27413a" opacity="0.12"/>
    <path d={shapes.leaves(230)} fill={@season.leaf}/>
    <g fill="#a1846b"><path d={shapes.trunk}/><path d={shapes.boughs()}/></g>
    <path d={shapes.grass()} fill="none" stroke="#27413a" stroke-width="1.6" opacity="0.22"/>
    <g class="dusk" opacity={if is_dusk { 1 } else { 0 }}>
      <Dusk/>
    </g>
  </g>
}

view Cloud(x: Int, y: Int) {
  <path
    class="cloud"
    d="M{x} {y}a20 20 0 0 1 24 -22a32 32 0 0 1 60 -6a24 24 0 0 1 38 28Z"
    fill="white"
    opacity="0.8"
  />
}

view Dusk() {
  <linearGradient id="dusk-sky" x2="0" y2="1">
    <stop offset="0" stop-color="#141a45" stop-opacity="0.9"/>
    <stop offset="0.6" stop-color="#2a2558" stop-opacity="0.8"/>
    <stop offset="0.83" stop-color="#8a3d58" stop-opacity="0.66"/>
    <stop offset="1" stop-color="#221f4b" stop-opacity="0.8"/>
  </linearGradient>
  <rect width={layout.width} height={layout.height} fill="url(#dusk-sky)"/>
  <path d={shapes.stars()} fill="#fff6d8" opacity="0.5"/>
  <circle cx="915" cy="78" r="54" fill="#fff6d8" opacity="0.08"/>
  <circle cx="915" cy="78" r="38" fill="#f7eecf"/>
}
