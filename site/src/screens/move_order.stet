// Offers to move an order to a sooner day.
import ../rules/logbook { LogDate }
import ../rules/moving { Offer }
import ../rules/outlook { Outlook }
import ../store
import ../words { spelled_out }
import ./once_button { OnceButton }

// With `is_urgent`, the order has to come by the low day.
pub view MoveOrder(ahead: Outlook, offer: Offer, is_urgent: Bool = false) {
  fn move_to(day: Size) {
    from = LogDate.of(ahead.date(offer.order_day)) else return
    store.move_order(from, LogDate.of(ahead.date(day)) else return)
  }

  <div class="row move">
    if offer.new_day is some(day) {
      <OnceButton class={if is_urgent { "primary" } else { "small" }} on.press={move_to(day)}>
        "Move the order to {spelled_out(ahead.date(day))}"
      </OnceButton>
    } else {
      <p>
        "There's no day to move it to. The tanker has no free one "
        if is_urgent { "in time " } else { "before then " }
        "on which it would fit and spare your other orders."
      </p>
    }
  </div>
}
