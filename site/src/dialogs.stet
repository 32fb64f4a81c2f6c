// Which dialog is open. There's only ever one, apart from a question on top of it.
import widgets/dialog
import ./accept_form { AcceptForm }
import ./calendar
import ./entry_form { EntryForm }
import ./entry_sheet { EntrySheet }
import ./files_sheet { FilesSheet }
import ./keep_form { KeepForm, Offer }
import ./lab
import ./maintenance_form { MaintenanceForm }
import ./rules/entry { Entry, Maintenance }

pub type Dialog =
  | new_entry
  | entry(number: Int)
  | correct(Entry)
  | maintenance
  | files
  | accept(cause: Maintenance?)  // Another tab may renumber the baseline that this started.
  | keep(Offer)

var current: Dialog? = none

pub fn open(wanted: Dialog) {
  // The computer may have just woken, and no timer runs while it sleeps.
  calendar.check_the_date()
  @current = wanted
}

fn close() { @current = none }

pub view Dialogs() {
  if @current is some(current) {
    match current {
      :new_entry => <EntryForm on.close={close()}/>
      :entry(number) => if lab.log.entry(number) is some(entry) {
        <EntrySheet
          key={number}
          entry={entry}
          on.correct={open(:correct(entry))}
          on.close={close()}
        />
      }
      :correct(entry) => <EntryForm
        key={entry.number}
        corrected={entry}
        on.close={open(:entry(entry.number))}
      />
      :maintenance => <MaintenanceForm on.close={close()}/>
      :files => <FilesSheet on.close={close()}/>
      :accept(cause) => if lab.periods.first_where(it => it.baseline.cause == cause)
          is some(period) {
        <AcceptForm key={cause?.id else 0} period={period} on.close={close()}/>
      }
      :keep(offer) => <KeepForm offer={offer} on.close={close()}/>
    }
  }
  <dialog.ConfirmDialog/>
}
