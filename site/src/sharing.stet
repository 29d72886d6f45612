// Links to games: the one that's in the page's address, and copying one.
import browser
import router
import widgets/toasts
import ./dialogs
import ./rules/ledger { Ledger }
import ./rules/link
import ./session
import ./timeline

// It's read from the address, and never saved.
pub live shared_game: Ledger? = link.read(router.fragment())
pub live is_shared = @shared_game is not none

task follow_address {
  restart on router.fragment()

  arrive()
}

fn arrive() {
  claim never uses Storage.set

  timeline.back_to_today()
  if @is_shared or router.fragment().is_empty() { return }
  toasts.show("That link doesn’t hold a game", kind: :warning, duration: 0s)
  leave()
}

// The link goes from the address, so that a reload shows the player's own game.
pub fn leave() {
  if not router.fragment().is_empty() { router.replace("/") }
}

pub action copy_link() {
  skip if running

  address = "{window.origin}/#{link.write(session.record)}"
  if await Clipboard.write(address) {
    toasts.show("Link copied. It holds the whole game.", kind: :success)
  } else {
    dialogs.show(:link(address))
  }
}
