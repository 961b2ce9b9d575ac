// The buttons that order a whole load or a part load, each with the day to call by.
import icons { Icon }
import ../rules/logbook { Load, LogDate }
import ../rules/outlook { Outlook }
import ../store
import ../words { day_and_month, liters, relative, spelled_out }
import ./once_button { OnceButton }

pub view MarkAsOrdered(ahead: Outlook, day: Size) {
  fn mark_as_ordered() {
    date = LogDate.of(ahead.date(day)) else return
    if not store.order(date) { return }
    store.report_success("The load for {day_and_month(date)} is in the log as ordered.")
  }

  <div class="row">
    <OnceButton class="primary" on.press={mark_as_ordered()}>
      <Icon name={icons.truck}/>"Mark as ordered"
    </OnceButton>
    <CallBy ahead={ahead} day={day}/>
  </div>
}

pub view OrderPartLoad(ahead: Outlook, day: Size, amount: Load) {
  <div class="row">
    <OnceButton
      class="primary wraps"
      on.press={store.order_part(LogDate.of(ahead.date(day)) else return, amount)}
    >
      <Icon name={icons.truck}/>"Order {liters(amount)} for {spelled_out(ahead.date(day))}"
    </OnceButton>
    <CallBy ahead={ahead} day={day}/>
  </div>
}

view CallBy(ahead: Outlook, day: Size) {
  live call_by = ahead.date(day - store.book.house.notice_days)

  <span class="muted call-by">
    "Call by {day_and_month(@call_by)}, {relative(@call_by, ahead.today)}"
  </span>
}
