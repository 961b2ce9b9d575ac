// Every warning that goes with the headline, in the order that they're shown.
import icons { Icon }
import ../rules/moving { Offer }
import ../rules/outlook { Outlook }
import ../rules/rain_years { LostYear }
import ../rules/warnings
import ../store
import ../words { day_and_month, full_date, liters, spelled_out }
import ./move_order { MoveOrder }

pub view WarningList(ahead: Outlook) {
  live leak = store.findings.leak_report()

  if warnings.low_day_before_notice(ahead) is some(day) {
    <Warning>
      "You may be below the reserve on {day_and_month(ahead.date(day))}, before a new order could come."
    </Warning>
  }
  for order in warnings.orders_that_may_spill(ahead) key order.day {
    date = day_and_month(ahead.date(order.day))
    <Warning>
      "The load that's ordered for {date} may not fit. Up to {liters(order.spill)} could spill."
    </Warning>
  }
  if warnings.is_dip_stale(ahead) {
    <Warning>"The last dip is over three weeks old. Take a new one before you order."</Warning>
  }
  if not ahead.has_history {
    <Warning>
      "There isn't a whole year of rain in the log yet, so this assumes none. Real rain would leave less room."
    </Warning>
  }
  if @leak is :missing(amount) { <Warning>{water_is_missing(amount)}</Warning> }
  match warnings.still_guessed(store.findings.learned, ahead) {
    :all_rates => <Warning>
      "There are few dips to learn from so far, so the rates are still largely guesses."
    </Warning>
    :roof => <Warning>
      "No rainy interval has been learned from yet, so the roof's yield is still a guess."
    </Warning>
    :nothing => {}
  }
  for offer in ahead.closed_orders { <ClosedOrder ahead={ahead} offer={offer}/> }
  <WhatTheLogLacks/>
  if @leak == :likely { <Leak/> }
}

// These need no outlook, so they're also shown before the first dip.
pub view WhatTheLogLacks() {
  live lost = rain_years.lost_to_winter(store.book, store.today)

  if warnings.lacks_headcount(store.book) {
    <Warning>
      <span>
        "The log has no headcount, so only booked guests are counted. Log one under “People staying” on "
        <a href="?screen=log">"the Log screen"</a> ", even if it's 0."
      </span>
    </Warning>
  }
  if not @lost.is_empty() { <LostYears lost={@lost}/> }
}

view Warning(children: view()) {
  <p class="alert warning">children()</p>
}

// The Ledger gives this warning too.
pub fn water_is_missing(amount: Int) -> Text {
  "{liters(amount)} is missing in the last three intervals. Check the log, and look for a leak."
}

view ClosedOrder(ahead: Outlook, offer: Offer) {
  <div class="alert warning closed-order">
    <div class="stack" style.--gap="0.5rem">
      <p>
        "A load is ordered for {spelled_out(ahead.date(offer.order_day))}, when the tanker doesn't "
        "come. It's still counted."
      </p>
      if not warnings.is_moved_by_headline(ahead, offer.order_day) {
        <MoveOrder ahead={ahead} offer={offer}/>
      }
    </div>
  </div>
}

view LostYears(lost: [LostYear]) {
  <div class="alert warning lost-years">
    <div class="stack" style.--gap="0.25rem">
      for year in lost { <p>{why_left_out(year)}</p> }
      <p>
        <a href="?screen=house">"Add a rain file"</a> ", or "
        <a href="?screen=log">"log 0 mm"</a> " once a month if it really was dry."
      </p>
    </div>
  </div>
}

fn why_left_out(year: LostYear) -> Text {
  spans =
    year.silences.map(it => "from {full_date(it.first_date())} to {full_date(it.last_date())}")
  "{year.label} is left out, since no rain is logged {spans.join(", or ")}."
}

view Leak() {
  <p class="leak">
    <Icon name={icons.droplets}/>
    <span>
      "A steady loss of {liters(store.findings.rates.loss)} a day suggests a leak. "
      <a href="?screen=ledger">"See the evidence"</a>
    </span>
  </p>
}
