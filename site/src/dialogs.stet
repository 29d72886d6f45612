// Which dialog is open. There's never more than one, apart from a question that it asks.

pub type Dialog = help | new_town | my_towns | gazette(index: Int) | report | link(address: Text)

pub var showing: Dialog? = none
pub live is_news_on_its_way = announce.running

pub fn show(dialog: Dialog) {
  announce.stop()
  @showing = dialog
}

// Gives the wards a moment to finish wriggling before the dialog covers them.
pub action announce(dialog: Dialog) {
  restart if running

  await sleep(900ms)
  @showing = dialog
}

pub fn close() {
  announce.stop()
  @showing = none
}
