import icons { Icon }
import extra/zoomable { Zoomable }
import widgets/dialog
import widgets/tabs
import widgets/toasts
import ./album { Album }
import ./backup_buttons
import ./calendar
import ./chosen
import ./composer
import ./desk { Desk }
import ./draft
import ./gust
import ./help { Help }
import ./keepsake
import ./kite_card { KiteCard }
import ./look
import ./notices { Notices }
import ./open_page
import ./past_desk { PastDesk }
import ./practice
import ./present
import ./restoring
import ./scene { Scene }
import ./tree { Tree }
import ./working_copy { WorkingCopy }

// Only restoring a backup can replace the visitor's own tree. Otherwise it's only written by
// `keepsake.grow_and_save`, which lets it do nothing but grow, and only today's visit, today's kite
// and the last visit's wind go through there.
claim never uses Storage.set except [
  keepsake.grow_and_save,
  restoring.restore,
  practice.save,
  practice.start_over,
]

claim never uses restoring.restore except [backup_buttons.restore_backup]

// A restore is only allowed to drop kites after a yes.
claim before restoring.restore(_, agreed) { agreed.is_empty() or dialog.confirm returned true }

claim never uses keepsake.grow_and_save except [
  keepsake.visit_today,
  keepsake.fly,
  keepsake.blow_due_wind,
]

// A kite only counts as saved once storage has taken it, and only a restore can drop one untold.
claim before WorkingCopy.note_saved(_, text) { Storage.set_if_unchanged(value: text) returned true }
claim never uses WorkingCopy.after_restore except [restoring.restore]

// Days away never damage the tree, so nothing visits a day but opening the page, spelling, flying a
// kite and restoring a backup.
claim never uses keepsake.visit_today except [open_page.arrive, draft.type_word, draft.toggle_tile]

// The page only shows a date, or flies the visitor's kite on one, that the clock has just given.
claim before calendar.move_to(day) { calendar.read_clock returned day }
claim before Tree.fly_on(_, day, _) { calendar.read_clock returned day }

view Page() {
  <main
    class="page light"
    on.keydown={
      if event.key == "Escape" { chosen.set_kite(none) } else { composer.hear_key(event) }
    }
  >
    <Masthead/>
    <Notices/>
    <tabs.Panel id="trees" class="grove">
      if look.is_on { <PastDesk/> } else { <Desk/> }
      <div id="frame" class="frame" class.past={look.is_on}>
        <Zoomable label="Picture of the tree" most={4.0}><Scene/></Zoomable>
        if look.is_on { <p class="past-mark">"The past"</p> }
        if chosen.kite is some(number) { <KiteCard number={number}/> }
      </div>
    </tabs.Panel>
    <dialog.ConfirmDialog/>
    <toasts.ToastList/>
  </main>
}

view Masthead() {
  var is_album_open = false
  var is_help_open = false

  fn switch_to(mode: present.Mode) {
    if mode != present.mode { look.end() }
    present.switch_to(mode)
    gust.end()
  }

  <header>
    <h1><img src="/kite.svg" alt=""/>"A Kite a Day"</h1>
    <tabs.Tabs
      id="trees"
      aria-label="Trees"
      items={present.Mode.all}
      selected={present.mode}
      on.select={switch_to(value)}
    >
      view label(mode) { {mode.label} }
    </tabs.Tabs>
    <div class="extras">
      <button class="ghost" aria-label="Album" on.click={@is_album_open = true}>
        <Icon name={icons.book_heart}/><span class="wide-only">"Album"</span>
      </button>
      <button class="ghost" aria-label="How it works" on.click={@is_help_open = true}>
        <Icon name={icons.circle_question_mark}/><span class="wide-only">"How it works"</span>
      </button>
    </div>
  </header>
  if @is_album_open { <Album on.close={@is_album_open = false}/> }
  if @is_help_open { <Help on.close={@is_help_open = false}/> }
}
