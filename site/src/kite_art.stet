// How a kite looks. Its date chooses its colors, and its word chooses its shape.
import ./geometry { path_through }
import ./knots { Branch }
import ./layout { Perch }

// `dark` is dark enough to carry white letters.
pub table Dye | dark: Literal | light: Literal {
  poppy       | "#cf3f2b"     | "#ffd166"
  lagoon      | "#0c7c86"     | "#fdf3d8"
  plum        | "#8a3f8f"     | "#ffb3c1"
  marigold    | "#c95c00"     | "#ffdf7e"
  cobalt      | "#2b5cb8"     | "#a5e1f5"
  rose        | "#c22f68"     | "#ffe3d0"
  fern        | "#2f7a3d"     | "#f1ef8e"
  indigo      | "#5548b0"     | "#ffa877"
}

pub fn dye_on(day: Int) -> Dye { Dye.all[day.floor_mod(Dye.all.size)] }

// The tail joins each of these at the origin, and the nose is about 62 above it.
table Design | sail: Str                                 | trim: Str {
  harlequin  | "M0 0L-23-42L0-62L23-42Z"                 | "M0 0L-23-42H23L0-62Z"
  chevron    | "M0 0L-23-42L0-62L23-42Z"                 | "M-23-42L0-32L23-42L16-29L0-20L-16-29Z"
  rokkaku    | "M0 0L-21-13V-48L0-61L21-48V-13Z"         | "M0-44a13 13 0 1 0 .1 0Z"
  delta      | "M0 0Q-12-17-30-12L0-62L30-12Q12-17 0 0Z" | "M0 0L-11-10L0-62L11-10Z"
  arch       | "M0 0L-22-38A22 22 0 0 1 22-38Z"          | "M-15-38A15 15 0 0 1 15-38L0-26Z"
  shield     | "M0 0L-20-20L-24-54L0-62L24-54L20-20Z"    | "M0-8L-15-34L0-56L15-34Z"
  carp       | "M0-12Q-42-38 0-66Q42-38 0-12L14 0H-14Z"  | "M-18-46Q0-36 18-46L20-34Q0-22-20-34Z"
}

view Sail(word: Str, dye: Dye) {
  live design = Design.all[word.bytes.sum(letter => Int(letter)) % Design.all.size]

  <path
    d={@design.sail}
    fill={dye.dark}
    stroke="#fffaf0"
    stroke-width="3.5"
    paint-order="stroke"
    stroke-linejoin="round"
  />
  <path d={@design.trim} fill={dye.light}/>
  <path d="M0 0V-60M-14-40Q0-43 14-40" fill="none" stroke="#2d2438" opacity="0.35"/>
}

pub view KiteIcon(word: Str, day: Int, size: Int) {
  <svg viewBox="-52 -64 76 76" width={size} height={size} aria-hidden="true">
    <path d="M0 0q2 10 10 7t12 2" fill="none" stroke={dye_on(day).dark} stroke-width="2.5"/>
    <g transform="rotate(-30)"><Sail word={word} dye={dye_on(day)}/></g>
  </svg>
}

// `room` is how many letters long the tail is, which may be more than the word has yet.
pub view KiteArt(word: Str, room: Size, dye: Dye, perch: Perch) {
  <g transform="translate({perch.at}) scale({perch.scale})">
    if word.size < room {
      <Bows perch={perch} from={word.size} until={room} dye={dye}/>
    }
    if not word.is_empty() {
      <Band perch={perch} letters={word.size} fill={dye.dark} edge="#fffaf0"/>
      <Letters word={word} perch={perch} ink="white"/>
    }
    <g transform="rotate(-54)">
      <g class="sail" style.animation-delay="{-perch.phase}s"><Sail word={word} dye={dye}/></g>
    </g>
  </g>
}

// Goes behind a kite, to pick it out.
pub view Glow(word: Str, perch: Perch) {
  live spine = path_through([perch.offset(-2.4), perch.offset(F64(word.size - 1))])

  <g class="glow" transform="translate({perch.at}) scale({perch.scale})" stroke-linecap="round">
    <path d={@spine} stroke="#e9a820" stroke-width="78"/>
    <path d={@spine} stroke="#fff3b8" stroke-width="72"/>
  </g>
}

pub view Ribbon(branch: Branch) {
  live perch = layout.ribbon_perch(branch)

  <g
    class="ribbon"
    role="img"
    aria-label="The {branch.word} branch"
    transform="translate({@perch.at}) scale({@perch.scale})"
  >
    <Band perch={@perch} letters={branch.word.size} fill="#fff6df" edge="#7b5f48"/>
    <path
      d="M0 0C-22-26-26 6 0 0C-26 8-8 30 0 0Z"
      fill="#fff6df"
      stroke="#7b5f48"
      stroke-width="1.5"
    />
    <circle r="5" fill="#fff6df" stroke="#7b5f48" stroke-width="1.5"/>
    <Letters word={branch.word} perch={@perch} ink="#4d3826"/>
  </g>
}

// A bare string, with a bow for each letter that could still be added.
view Bows(perch: Perch, from: Size, until: Size, dye: Dye) {
  live string =
    path_through(List.filled_by(until * 4 + 3, step => perch.offset(F64(step) / 4.0 - 0.9)))

  <g stroke={dye.dark} stroke-width="1.5" stroke-linejoin="round">
    <path d={@string} fill="none"/>
    for blank in from..until {
      <path d="M{perch.offset(F64(blank))}l-3-11 11 3-16 16 11 3Z" fill={dye.light}/>
    }
  </g>
}

// A strip of cloth, on a short string.
view Band(perch: Perch, letters: Size, fill: Literal, edge: Literal) {
  live spine =
    path_through(List.filled_by(letters * 4 - 1, step => perch.offset(F64(step - 1) / 4.0)))

  <g fill="none" stroke-linecap="round" stroke-linejoin="round">
    <path d={@spine} stroke={edge} stroke-width="24"/>
    <path d="M0 0L{perch.offset(0.0)}" stroke={fill} stroke-width="4"/>
    <path d={@spine} stroke={fill} stroke-width="21"/>
  </g>
}

view Letters(word: Str, perch: Perch, ink: Literal) {
  live spots = List.filled_by(word.size, letter => perch.offset(F64(letter)))

  <text
    x={@spots.map(spot => spot.x.to_fixed(1)).join(" ")}
    y={@spots.map(spot => (spot.y + 5.8).to_fixed(1)).join(" ")}
    fill={ink}
    font-family="Avenir Next, Trebuchet MS, sans-serif"
    font-size="16.5"
    font-weight="700"
    text-anchor="middle"
  >
    {word}
  </text>
}
