// Which dialog is open. There's never more than one.

pub type Dialog = | new_town

pub var showing: Dialog? = none

pub fn show(dialog: Dialog) { @showing = dialog }

pub fn close() { @showing = none }
