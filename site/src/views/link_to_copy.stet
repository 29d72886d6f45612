// A link that the browser wouldn't put on the clipboard.
import widgets/dialog

pub view LinkToCopy(address: Text, on.close) {
  <dialog.Dialog aria-label="Link to this game" on.close={on.close()}>
    <div class="stack">
      <h2>"Link to this game"</h2>
      <label>
        "This browser wouldn’t copy it, so copy it from here."
        <textarea id="link" readonly value={address}></textarea>
      </label>
      <button class="primary" on.click={on.close()}>"Back to town"</button>
    </div>
  </dialog.Dialog>
}
