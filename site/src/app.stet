// The frame around the screens. The address names the screen, so Back and reloading both work.
import calls { CallError }
import icons { Icon }
import widgets/dialog
import widgets/toasts
import ./rules/model
import ./rules/study
import ./screens/bookings_screen { BookingsScreen }
import ./screens/house_screen { HouseScreen, StartScreen }
import ./screens/ledger_screen { LedgerScreen }
import ./screens/log_screen { LogScreen }
import ./screens/outlook_screen { OutlookScreen }
import ./store

// Erasing the log or restoring a backup over it takes a yes from the owner.
claim before store.replace_book(_) { dialog.confirm returned true }

// So does starting a log, unless nothing of the owner's is saved.
claim before store.start_log(_, _) {
  dialog.confirm returned true or store.has_nothing_to_lose() returned true
}

// No edit is saved without checking that the log it would be saved over can be read.
claim before store.write(_) { store.is_readable() returned true }
claim before store.write_rain(_) { store.is_readable() returned true }
claim never uses store.write except [store.save]

// There's no other way to what's saved.
claim never uses Storage.set except [
  store.write,
  store.write_rain,
  store.start_log,
  store.replace_book,
]

// A toast of success has to go through the store, which knows whether the change was saved.
claim never uses toasts.show except [store.report_success, store.report_error, store.refuse]
claim never uses toasts.show_with_button except [store.wants_undo]

// No screen judges a leak by the learned loss alone, which may not have seen the latest weeks.
claim never uses model.Model.leak except [study.Study.leak_report]

table Screen | label: Str {
  outlook    | "Outlook"
  log        | "Log"
  bookings   | "Bookings"
  ledger     | "Ledger"
  house      | "Cistern"
  start      | "Start"
}

view Home(screen: Screen = :outlook) at "/" {
  <title>"{screen.label} · Island Cistern Log"</title>
  <div class="shell">
    <header>
      <a class="brand" href="?screen=outlook"><Icon name={icons.droplet}/>"Island Cistern Log"</a>
      <nav>
        for other in Screen.all if other != :start {
          <a href="?screen={other.name}" aria-current={if other == screen { "page" }}>
            <ScreenIcon screen={other}/>{other.label}
          </a>
        }
      </nav>
    </header>
    <main class="flow">
      if store.is_unsaved { <UnsavedBanner/> }
      if store.book.is_sample and screen != :start { <SampleBanner/> }
      match screen {
        :outlook => <OutlookScreen/>
        :log => <LogScreen/>
        :bookings => <BookingsScreen/>
        :ledger => <LedgerScreen/>
        :start if store.book.is_sample => <StartScreen/>
        :house | :start => <HouseScreen/>
      }
    </main>
    <toasts.ToastList/>
    <dialog.ConfirmDialog/>
  </div>
}

// The slot's own notice doesn't come back once it's dismissed, however many more saves fail.
view UnsavedBanner() {
  <p class="alert danger unsaved" role="alert">
    "This tab has changes that couldn't be saved, and closing or reloading it will lose them. To keep them, download a backup from the Cistern screen."
  </p>
}

view SampleBanner() {
  if store.is_unreadable {
    <p class="alert danger" role="alert">
      "The log that's saved in this browser couldn't be read. Nothing is saved over it until you start a new log, or erase it or restore a backup from the Cistern screen."
    </p>
  }
  <aside class="sample">
    <p>
      <strong>"This is an invented guesthouse."</strong>
      " See how its dips, rain and bookings time the next tanker."
    </p>
    <a class="button small" href="?screen=start">"Start my own log"</a>
  </aside>
}

view ScreenIcon(screen: Screen) {
  match screen {
    :outlook => <Icon name={icons.sun}/>
    :log => <Icon name={icons.notebook_pen}/>
    :bookings => <Icon name={icons.bed_double}/>
    :ledger => <Icon name={icons.scale}/>
    :house | :start => <Icon name={icons.cylinder}/>
  }
}

view NotFound(error: CallError) at else {
  <title>"Island Cistern Log"</title>
  <main class="flow narrow">
    <h1>{error.message}</h1>
    <p><a href="/">"Go to the outlook"</a></p>
  </main>
}
