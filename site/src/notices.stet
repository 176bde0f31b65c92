// What the visitor has to be told about saving their own tree.
import ./keepsake

pub view Notices() {
  <div class="notices">
    if keepsake.recovery is some(recovery) {
      <p class="alert warning" role="alert">
        "The tree that was saved in this browser couldn't be read, so this is {recovery.label}."
      </p>
    }
    if keepsake.has_failed { <Failure/> }
  </div>
}

view Failure() {
  var is_dismissed = false

  if not @is_dismissed {
    <div class="alert warning" role="alert">
      <p>"Your changes couldn't be saved on this device."</p>
      <button on.click={@is_dismissed = true}>"Dismiss"</button>
    </div>
  }
}
