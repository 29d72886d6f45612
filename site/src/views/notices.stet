// What the player has to know for as long as it's true.
import ../session
import ../sharing
import ../shelf

pub view Notices() {
  <div class="notices">
    if sharing.is_shared {
      <div class="notice shared">
        <h2>"A shared town"</h2>
        <button class="small" on.click={session.back_to_my_town()}>"Back to my town"</button>
      </div>
    }
    if not shelf.is_saved {
      <p class="notice unsaved" role="alert">
        "This browser won’t save, so your latest changes will go when the tab closes."
      </p>
    }
  </div>
}
