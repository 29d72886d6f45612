// Tooltips whose text can change. Stet's own read an element's `data-tip` just once, as the pointer
// or the focus comes to it.
import widgets/tooltips

var times_closed = 0

pub view Tips() {
  <tooltips.Tooltips key={@times_closed} delay={1s}/>
}

// The `data-tip` for the element that has this id. A new text closes its tooltip, and is then
// withheld for a whole frame, so that the tooltip takes it for a new element's and opens again.
pub helper changing_tip(id: Text, latest: Text?) {
  var offered = latest
  pub live text: Text? = if @offered == latest { latest } else { none }

  task offer {
    restart on latest

    if @offered == latest { return }
    @offered = none
    if not Window.find("#{id}:hover, #{id}:focus-visible", "id").is_empty() { close_tooltip() }
    for _ in 0..2 { _ = await Window.next_frame() }
    @offered = latest
  }
}

fn close_tooltip() { @times_closed += 1 }
