// Offers to move an order to a sooner day, and warns of those on days that aren't open.
import ../rules/logbook { LogDate }
import ../rules/moving { Offer }
import ../rules/outlook { Outlook }
import ../store
import ../words { spelled_out }
import ./once_button { OnceButton }

pub view ClosedOrders(ahead: Outlook) {
  for offer in ahead.closed_orders {
    <div class="alert warning closed-order">
      <div class="stack" style.--gap="0.5rem">
        <p>
          "A load is ordered for {spelled_out(ahead.date(offer.order_day))}, when the tanker doesn't "
          "come. It's still counted."
        </p>
        if not is_offered_by_headline(ahead, offer.order_day) {
          <MoveOrder ahead={ahead} offer={offer}/>
        }
      </div>
    </div>
  }
}

// The headline's day is in time, so a second button could only offer the same or a worse one.
fn is_offered_by_headline(ahead: Outlook, order_day: Size) -> Bool {
  ahead.advice is :order_too_late(_, _, urgent)
    and urgent.order_day == order_day
    and urgent.new_day is not none
}

// With `is_urgent`, the order has to come by the low day.
pub view MoveOrder(ahead: Outlook, offer: Offer, is_urgent: Bool = false) {
  fn move_to(day: Size) {
    from = LogDate.of(ahead.date(offer.order_day)) else return
    store.move_order(from, LogDate.of(ahead.date(day)) else return)
  }

  <div class="row move">
    if offer.new_day is some(day) {
      <OnceButton class={if is_urgent { "primary" } else { "small" }} on.press={move_to(day)}>
        "Move the order to {spelled_out(ahead.date(day))}"
      </OnceButton>
    } else {
      <p>
        "There's no day to move it to. The tanker has no free one "
        if is_urgent { "in time " } else { "before then " }
        "on which it would fit and spare your other orders."
      </p>
    }
  </div>
}
