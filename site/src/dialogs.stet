// Which dialog is open. There's only ever one, apart from a question on top of it.
import widgets/dialog
import ./entry_form { EntryForm }

pub type Dialog = new_entry

var current: Dialog? = none

pub fn open(wanted: Dialog) { @current = wanted }

fn close() { @current = none }

pub view Dialogs() {
  if @current is some(current) {
    match current {
      :new_entry => <EntryForm on.close={close()}/>
    }
  }
  <dialog.ConfirmDialog/>
}
