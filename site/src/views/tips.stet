// Tooltips whose text can change.

// A tooltip reads its element's `data-tip` just once, and closes if it finds that gone. So a text
// that has changed is withheld for a whole frame, and the tooltip then opens again with the new one.
pub helper changing_tip(latest: Text?) {
  var offered = latest
  pub live text: Text? = if @offered == latest { latest } else { none }

  task offer {
    restart on latest

    if @offered == latest { return }
    @offered = none
    for _ in 0..2 { _ = await Window.next_frame() }
    @offered = latest
  }
}
