// The rules, for someone who's new.
import widgets/dialog
import ./geometry { Point }
import ./kite_art { KiteArt }
import ./layout { Perch }

pub view Help(on.close) {
  <dialog.Dialog class="help" aria-labelledby="help" on.close={on.close()}>
    // The focus would otherwise start at the button, and scroll a phone past the rules.
    <h2 id="help" tabindex="-1" autofocus>"How it works"</h2>
    <Example/>
    <ol>
      <li>
        <b>"Fly one kite a day."</b>
        " Its tail is a word that you spell from the day’s nine letters."
      </li>
      <li>
        <b>"Tails tangle."</b>
        " Yours is knotted to every older tail, and every ribbon on a branch, wherever they share"
        " two letters in a row."
      </li>
      <li>
        <b>"Each night’s wind frays one letter."</b>
        " Every knot with that letter breaks for good. Dotted threads are about to go, and you can"
        " choose a night of the forecast to look further ahead."
      </li>
      <li>
        <b>"A kite stays while a chain of knots joins it to a branch."</b>
        " New kites can hold old ones. Choose any kite to see its chain."
      </li>
      <li>
        <b>"Days away do no harm."</b>
        " The wind blows only on the night after a day when you’ve opened the page, or spelled on"
        " your tree."
      </li>
      <li>
        <b>"You can leave the page open."</b>
        " It shows each new day by itself, and clears any word that you haven’t flown. Until you"
        " spell, that still counts as a day away."
      </li>
      <li>
        <b>"Look back at the tree as it was."</b>
        " In the album, each kite opens the day when it was flown, and each record opens its own."
        " Step through the days, or play them. Looking changes nothing."
      </li>
    </ol>
    <footer><button class="primary" on.click={on.close()}>"Got it"</button></footer>
  </dialog.Dialog>
}

view Example() {
  <svg viewBox="0 -14 470 160" role="img" aria-label="STREAM and MEADOW, knotted at EA">
    <path d="M165 78Q255 166 342 68" fill="none" stroke="#4d3826" stroke-width="2"/>
    <KiteArt
      word="STREAM"
      room={6}
      dye={:poppy}
      perch={Perch { at: Point(70.0, 50.0), scale: 1.0 }}
    />
    <KiteArt
      word="MEADOW"
      room={6}
      dye={:lagoon}
      perch={Perch { at: Point(290.0, 50.0), scale: 1.0 }}
    />
    <circle cx="254" cy="119" r="15" fill="#ffd98a" stroke="#4d3826"/>
    <text x="254" y="124" font-size="13" font-weight="700" text-anchor="middle">"EA"</text>
  </svg>
}
