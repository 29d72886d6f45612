// What the player has to know for as long as it's true.
import ../shelf

pub view Notices() {
  <div class="notices">
    if not shelf.is_saved {
      <p class="notice unsaved" role="alert">
        "This browser won’t save, so your latest changes will go when the tab closes."
      </p>
    }
  </div>
}
