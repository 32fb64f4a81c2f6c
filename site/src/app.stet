// A lab log that turns daily film thickness checks into control charts.
import icons { Icon }
import locale
import messages { translate }
import site
import widgets/dialog
import widgets/menus { Menu, MenuItem }
import widgets/toasts
import widgets/tooltips
import ./board { Board }
import ./dialogs { Dialogs }
import ./files_sheet
import ./first_visit
import ./history { History }
import ./lab
import ./refusals
import ./saved_log
import ./status { Status }
import ./warnings { Warnings }

const config = site.Config { base: "./" }

// Erasing or restoring the whole log is the one way to lose accepted limits, so it needs a yes,
// and one to its own question.
claim before saved_log.replace(_) { dialog.confirm(is_destructive: true) returned true }
claim never uses saved_log.replace except [files_sheet.replace_if_sure]

// Any other change would replace a saved log that can't be read, so it has to look for one first.
claim before saved_log.write_change(_) { saved_log.find_unreadable_text returned none }

// Nothing else writes to the browser. The last is in a module that can't reach the saved log.
claim never uses Storage.set except [
  saved_log.write_change,
  saved_log.replace,
  first_visit.leave_example,
]

view Page() {
  <div class="page">
    <Masthead/>
    <main>
      <Notices/>
      <Status/>
      <div class="workbench"><Board/><Warnings/></div>
      <History/>
    </main>
    <Dialogs/>
    <toasts.ToastList/>
    <tooltips.Tooltips/>
  </div>
}

view Masthead() {
  <header class="masthead">
    <span class="logo" aria-hidden="true"></span>
    <h1>{translate("Daily Test Wafer Chart")}</h1>
    <OtherLanguage/>
    <div class="actions">
      <button on.click={dialogs.open(:maintenance)}>
        <Icon name={icons.sparkles}/>{translate("Log maintenance")}
      </button>
      <button class="primary" on.click={dialogs.open(:new_entry)}>
        <Icon name={icons.plus}/>{translate("Log a wafer")}
      </button>
    </div>
    <MoreMenu/>
  </header>
}

// The build writes a document for each language. A plain host goes by its name, and Stet's own by
// `lang`.
view OtherLanguage() {
  if locale.language() == "ko" {
    <a class="button ghost" href="index.html?lang=en" lang="en" data-tip="English">
      <Icon name={icons.globe}/>"EN"
    </a>
  } else {
    <a class="button ghost" href="index.ko.html?lang=ko" lang="ko" data-tip="한국어">
      <Icon name={icons.globe}/>"KO"
    </a>
  }
}

view MoreMenu() {
  <Menu class="icon more" aria-label={translate("More")}>
    view label() { <Icon name={icons.ellipsis}/> }
    <MenuItem on.click={dialogs.open(:files)}>{translate("Backup and spreadsheets")}</MenuItem>
    if not lab.is_example {
      <MenuItem on.click={lab.show_example()}>{translate("See the example")}</MenuItem>
      <MenuItem on.click={files_sheet.erase_log()}>{translate("Erase the log…")}</MenuItem>
    }
  </Menu>
}

view Notices() {
  if lab.is_example {
    <p class="example">
      <span>
        {translate(
          "This is an example, and isn't saved. Its machine is drifting: try a cleaning, and then more wafers."
        )}
      </span>
      <button class="link" on.click={lab.extend_example()}>{translate("Simulate a wafer")}</button>
      <button class="link" on.click={lab.show_own_log()}>
        if saved_log.held is :nothing {
          {translate("Start your own log")}
        } else {
          {translate("Back to your log")}
        }
      </button>
    </p>
  } else if saved_log.trouble is :unsaved_change {
    <p class="alert danger" role="alert">
      {translate("This browser couldn't save the latest change.")}
    </p>
  } else if saved_log.trouble is :unreadable {
    <p class="alert danger" role="alert">{refusals.unreadable()}</p>
  }
}
