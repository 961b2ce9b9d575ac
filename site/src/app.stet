// The frame around the screens. The address names the screen, so Back and reloading both work.
import calls { CallError }
import icons { Icon }
import site
import widgets/toasts
import ./screens/bookings_screen { BookingsScreen }
import ./screens/ledger_screen { LedgerScreen }
import ./screens/log_screen { LogScreen }
import ./screens/outlook_screen { OutlookScreen }

const config = site.Config { base: "./" }

table Screen | label: Str {
  outlook    | "Outlook"
  log        | "Log"
  bookings   | "Bookings"
  ledger     | "Ledger"
}

view Home(screen: Screen = :outlook) at "/" {
  <title>"{screen.label} · Island Cistern Log"</title>
  <div class="shell">
    <header>
      <a class="brand" href="?screen=outlook"><Icon name={icons.droplet}/>"Island Cistern Log"</a>
      <nav>
        for other in Screen.all {
          <a href="?screen={other.name}" aria-current={if other == screen { "page" }}>
            <ScreenIcon screen={other}/>{other.label}
          </a>
        }
      </nav>
    </header>
    <main class="flow">
      match screen {
        :outlook => <OutlookScreen/>
        :log => <LogScreen/>
        :bookings => <BookingsScreen/>
        :ledger => <LedgerScreen/>
      }
    </main>
    <toasts.ToastList/>
  </div>
}

view ScreenIcon(screen: Screen) {
  match screen {
    :outlook => <Icon name={icons.sun}/>
    :log => <Icon name={icons.notebook_pen}/>
    :bookings => <Icon name={icons.bed_double}/>
    :ledger => <Icon name={icons.scale}/>
  }
}

view NotFound(error: CallError) at else {
  <title>"Island Cistern Log"</title>
  <main class="flow narrow">
    <h1>{error.message}</h1>
    <p><a href="/">"Go to the outlook"</a></p>
  </main>
}
