import extra/zoomable { Zoomable }
import ./composer
import ./desk { Desk }
import ./keepsake
import ./scene { Scene }

view Page() {
  <main class="page light" on.keydown={composer.hear_key(event)}>
    <header>
      <h1><img src="/kite.svg" alt=""/>"A Kite a Day"</h1>
    </header>
    if keepsake.was_unreadable {
      <p class="alert warning" role="alert">
        "The tree that was saved in this browser couldn't be read, so this is a new one."
      </p>
    }
    <div class="grove">
      <Desk/>
      <div class="frame"><Zoomable label="Picture of the tree" most={4.0}><Scene/></Zoomable></div>
    </div>
  </main>
}
