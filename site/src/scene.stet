// The picture of the tree and its kites.
import ./almanac
import ./dictionary
import ./geometry { Point, slack_path }
import ./gust { Gust }
import ./kite_art { KiteArt, Ribbon, dye_on }
import ./knots { Branch }
import ./layout
import ./picture { HungKite, Picture, Thread }
import ./play
import ./scenery { Scenery }

live drawn = Picture(play.tree, play.word)
live is_dusk = play.tree.todays_kite() is not none
live nights_shown = play.week.nights[..=play.night_shown].map(night => copy night)
live winds_shown = @nights_shown.filter_map(night => night.wind)
live doomed = @nights_shown.flat_map(night => night.kites_lost)

pub view Scene() {
  <svg id="scene" viewBox="0 0 {layout.width} {layout.height}" role="group" aria-label="The tree">
    <Scenery day={play.tree.today} is_dusk={@is_dusk}/>
    <g fill="none" stroke-linecap="round">
      for thread in @drawn.threads { <ThreadLine thread={thread}/> }
    </g>
    if @drawn.kites.last() is some(newest) and newest.is_draft { <Flyer kite={newest.perch.at}/> }
    for branch in Branch.all { <Ribbon branch={branch}/> }
    for hung in @drawn.kites if hung.kite.is_up() { <HangingKite hung={hung}/> }
    <g class="knots" fill="#ffd98a" stroke="#4d3826" stroke-width={@drawn.scale}>
      for thread in @drawn.threads {
        <circle cx={thread.from.x} cy={thread.from.y} r={3.4 * @drawn.scale}/>
        <circle cx={thread.to.x} cy={thread.to.y} r={3.4 * @drawn.scale}/>
      }
    </g>
    if play.is_gusting { <LastNight key={play.tree.today}/> }
  </svg>
}

view ThreadLine(thread: Thread) {
  live dye = dye_on(thread.tied_on)

  // The more threads there are, the fainter each is, so that the words can still be read.
  <path
    class="thread"
    class.draft={thread.is_draft}
    class.fraying={@winds_shown.any(letter => thread.knot.pair.has(letter))}
    d={slack_path(thread.from, thread.to)}
    stroke={if @is_dusk { @dye.light } else { @dye.dark }}
    stroke-width={1.5 * @drawn.scale}
    opacity={0.15 + 30.0 / (36.0 + F64(@drawn.threads.size))}
  />
}

view HangingKite(hung: HungKite) {
  <g class={if hung.is_draft { "draft" } else { "kite" }} class.doomed={@doomed.has(hung.number)}>
    <KiteArt
      word={hung.kite.word}
      room={if hung.is_draft { dictionary.longest } else { hung.kite.word.size }}
      dye={dye_on(hung.kite.flown_on)}
      perch={hung.perch}
    />
    if @doomed.has(hung.number) {
      <g transform="translate({hung.perch.at}) scale({hung.perch.scale}) translate(2 -30)">
        <path
          d="M0-13L13 10H-13Z"
          fill="#ffd23f"
          stroke="#4d3826"
          stroke-width="1.5"
          stroke-linejoin="round"
        />
        <path d="M0-5V2M0 6v.1" stroke="#33291f" stroke-width="2.6" stroke-linecap="round"/>
      </g>
    }
  </g>
}

// A child on the ground, who holds today's kite until it's flown.
view Flyer(kite: Point) {
  <g aria-hidden="true" fill="none" stroke="#3b3350" stroke-linecap="round">
    <path d={slack_path(Point(158.0, 694.0), kite)} stroke-width="1.2" opacity="0.6"/>
    <path d="M129 738l-4 20h5M140 738l5 19h5M138 710l20-16" stroke-width="4"/>
    <path d="M129 704h11l8 36h-28Z" fill="#cf3f2b" stroke="none"/>
    <circle cx="134" cy="693" r="9.5" fill="#3b3350"/>
    <path d="M128 704h12q8 10 20 8" stroke="#ffd166" stroke-width="4.5"/>
  </g>
}

view LastNight() {
  if play.tree.blown.last() is some(night) { <Gust letter={almanac.wind_on(night)}/> }
  for hung in @drawn.kites if not hung.kite.is_up() {
    kite = hung.kite
    <g
      class="leaving"
      opacity="0"
      aria-hidden="true"
      style.animation-delay="{hung.number % 5 * 120}ms"
    >
      <KiteArt
        word={kite.word}
        room={kite.word.size}
        dye={dye_on(kite.flown_on)}
        perch={hung.perch}
      />
    </g>
  }
}
