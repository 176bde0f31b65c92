// The picture of the tree and its kites.
import browser
import icons { Icon }
import ./almanac
import ./chain
import ./chosen
import ./dictionary
import ./draft
import ./geometry { Point, slack_path }
import ./gust { Gust }
import ./kite_art { Glow, KiteArt, Ribbon, dye_on }
import ./knots { Branch, Knot }
import ./layout
import ./look
import ./outlook { Night, Outlook }
import ./picture { HungKite, Picture, Thread }
import ./present
import ./scenery { Scenery }
import ./wording

// While its picture is taken, the tree is drawn as if there were no draft.
live is_posing = save_picture.running
live drawn = Picture(look.tree, if @is_posing { none } else { some(draft.word) })
live week = if @is_posing { Outlook(present.tree) } else { draft.week }

// Dusk would hide a past day's season.
live is_dusk = present.tree.todays_kite() is not none and not look.is_on

// What will have gone by the end of the night that's chosen in the forecast.
live nights_shown: List<Night> = if look.is_on { [] } else { @week.nights[..=chosen.night] }
live winds_shown = @nights_shown.filter_map(night => night.wind)
live doomed = @nights_shown.flat_map(night => night.kites_lost)

// The chosen kite's own knots, and those of its chain.
live lit_knots = @drawn.threads.map(thread => thread.knot).filter(knot => {
  is_holding(knot) or (chosen.kite is some(kite) and chain.leaving(kite, knot) is not none)
})

fn is_holding(knot: Knot) -> Bool { chosen.links.any(link => link.knot == knot) }

action save_picture() {
  skip if running

  claim never uses Storage.set

  // A gust still draws the kites that it took.
  gust.end()
  await next_draw()
  scene = document.get_element_by_id("scene") else return
  Files.download(File([scene.outer_html], "kites-{wording.date_of(look.tree.today)}.svg"))
}

pub view PictureButton() {
  <button on.click={save_picture()}><Icon name={icons.download}/>"Save a picture"</button>
}

pub view Scene() {
  <svg
    id="scene"
    xmlns="http://www.w3.org/2000/svg"
    viewBox="0 0 {layout.width} {layout.height}"
    role="group"
    aria-label="The tree"
  >
    <Scenery day={look.tree.today} is_dusk={@is_dusk} wind={@nights_shown.first()?.wind}/>
    for hung in @drawn.kites if hung.number == look.day {
      <Glow word={hung.kite.word} perch={hung.perch}/>
    }
    <g fill="none" stroke-linecap="round">
      for thread in @drawn.threads { <ThreadLine thread={thread}/> }
    </g>
    if @drawn.kites.last() is some(newest) and newest.is_draft { <Flyer kite={newest.perch.at}/> }
    for branch in Branch.all { <Ribbon branch={branch}/> }
    for hung in @drawn.kites if hung.kite.is_up() {
      if hung.is_draft {
        <g class="draft"><KiteInPlace hung={hung}/></g>
      } else {
        <KiteButton hung={hung}/>
      }
    }
    <g class="knots" fill="#ffd98a" stroke="#4d3826" stroke-width={@drawn.scale}>
      for thread in @drawn.threads {
        <circle cx={thread.from.x} cy={thread.from.y} r={3.4 * @drawn.scale}/>
        <circle cx={thread.to.x} cy={thread.to.y} r={3.4 * @drawn.scale}/>
      }
    </g>
    if gust.is_on { <LastNight key={present.tree.today}/> }
  </svg>
}

view ThreadLine(thread: Thread) {
  live dye = dye_on(thread.tied_on)

  // The more threads there are, the fainter each is, so that the words can still be read.
  <path
    class="thread"
    class.draft={thread.is_draft}
    class.holding={is_holding(thread.knot)}
    class.lit={@lit_knots.has(thread.knot)}
    class.dimmed={chosen.kite is not none and not @lit_knots.has(thread.knot)}
    class.fraying={@winds_shown.any(letter => thread.knot.pair.has(letter))}
    d={slack_path(thread.from, thread.to)}
    stroke={if @is_dusk { @dye.light } else { @dye.dark }}
    stroke-width={1.5 * @drawn.scale}
    opacity={0.15 + 30.0 / (36.0 + F64(@drawn.threads.size))}
  />
}

view KiteButton(hung: HungKite) {
  live is_lit = @lit_knots.any(knot => chain.leaving(hung.number, knot) is not none)

  <g
    class="kite"
    class.doomed={@doomed.has(hung.number)}
    class.dimmed={chosen.kite is not none and not @is_lit}
    role="button"
    tabindex="0"
    aria-label={hung.kite.word}
    aria-pressed={chosen.kite == hung.number}
    on.click={chosen.toggle_kite(hung.number)}
    on.keydown.enter={chosen.toggle_kite(hung.number)}
    on.keydown.space.prevent={chosen.toggle_kite(hung.number)}
  >
    <KiteInPlace hung={hung}/>
  </g>
}

view KiteInPlace(hung: HungKite) {
  <KiteArt
    word={hung.kite.word}
    room={if hung.is_draft { dictionary.longest } else { hung.kite.word.size }}
    dye={dye_on(hung.kite.flown_on)}
    perch={hung.perch}
  />
  if @doomed.has(hung.number) {
    <g transform="translate({hung.perch.at}) scale({hung.perch.scale}) translate(2 -30)">
      <path
        d="M0-13L13 10H-13Z"
        fill="#ffd23f"
        stroke="#4d3826"
        stroke-width="1.5"
        stroke-linejoin="round"
      />
      <path d="M0-5V2M0 6v.1" stroke="#33291f" stroke-width="2.6" stroke-linecap="round"/>
    </g>
  }
}

// A child on the ground, who holds today's kite until it's flown.
view Flyer(kite: Point) {
  <g aria-hidden="true" fill="none" stroke="#3b3350" stroke-linecap="round">
    <path d={slack_path(Point(158.0, 694.0), kite)} stroke-width="1.2" opacity="0.6"/>
    <path d="M129 738l-4 20h5M140 738l5 19h5M138 710l20-16" stroke-width="4"/>
    <path d="M129 704h11l8 36h-28Z" fill="#cf3f2b" stroke="none"/>
    <circle cx="134" cy="693" r="9.5" fill="#3b3350"/>
    <path d="M128 704h12q8 10 20 8" stroke="#ffd166" stroke-width="4.5"/>
  </g>
}

view LastNight() {
  if present.tree.blown.last() is some(night) { <Gust letter={almanac.wind_on(night)}/> }
  for hung in @drawn.kites if not hung.kite.is_up() {
    <g
      class="leaving"
      opacity="0"
      aria-hidden="true"
      style.animation-delay="{hung.number % 5 * 120}ms"
    >
      <KiteInPlace hung={hung}/>
    </g>
  }
}
