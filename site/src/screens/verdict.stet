// The answer that the owner came for: when the next tanker should come.
import icons { Icon }
import time
import ../drawing/section { Section }
import ../rules/advice { Suggestion }
import ../rules/logbook { LogDate }
import ../rules/outlook { Outlook }
import ../store
import ../words { day_and_month, liters, relative, spelled_out }
import ./gaps { Gaps }
import ./once_button { OnceButton }

// After this long, the level is more of a guess than a measurement.
const stale_dip_days = 21

pub view Verdict(ahead: Outlook) {
  <section class="panel verdict">
    <div class="stack">
      <p class="eyebrow">"{store.book.house.name} · {spelled_out(ahead.today)}"</p>
      match ahead.advice {
        :order(suggestion) => <OrderAdvice ahead={ahead} suggestion={suggestion}/>
        :no_room(low_day, room) => <NoRoomAdvice ahead={ahead} low_day={low_day} room={room}/>
        :order_too_late(low_day, order_day) => <SoonerAdvice
          ahead={ahead}
          low_day={low_day}
          order_day={order_day}
        />
        :enough => <EnoughAdvice ahead={ahead}/>
      }
      for caution in cautions(ahead) { <p class="alert warning">{caution}</p> }
      <Gaps/>
      if store.findings.learned.model.leak() == :likely {
        <p class="leak">
          <Icon name={icons.droplets}/>
          <span>
            "A steady loss of {liters(store.findings.rates.loss)} a day suggests a leak. "
            <a href="?screen=ledger">"See the evidence"</a>
          </span>
        </p>
      }
      <Today ahead={ahead}/>
    </div>
    <Section house={store.book.house} level={ahead.level}/>
  </section>
}

view OrderAdvice(ahead: Outlook, suggestion: Suggestion) {
  live date = ahead.date(suggestion.day)
  live call_by = ahead.date(suggestion.day - store.book.house.notice_days)
  live which = if has_order_before(ahead, suggestion.day) { "another" } else { "the" }

  fn mark_as_ordered() {
    day = LogDate.of(@date) else return
    if not store.order(day) { return }
    store.report_success("The load for {day_and_month(day)} is in the log as ordered.")
  }

  <h1>"Have {@which} tanker come on " <em>{spelled_out(@date)}</em></h1>
  <p class="reason">
    "{driest(ahead)}, you'd be below the reserve on {day_and_month(ahead.date(suggestion.low_day))}. "
    "The whole " <b>{liters(ahead.terms.load)}</b>
    " should fit from {day_and_month(ahead.date(suggestion.earliest))}, "
    "and on the day there'd be at least " <b>{liters(suggestion.spare_room)}</b>
    " of room to spare."
  </p>
  <div class="row">
    <OnceButton class="primary" on.press={mark_as_ordered()}>
      <Icon name={icons.truck}/>"Mark as ordered"
    </OnceButton>
    <span class="muted call-by">
      "Call by {day_and_month(@call_by)}, {relative(@call_by, ahead.today)}"
    </span>
  </div>
}

view NoRoomAdvice(ahead: Outlook, low_day: Size, room: Int) {
  <h1>"You may need water by " <em>{spelled_out(ahead.date(low_day))}</em></h1>
  <p class="reason">
    "{driest(ahead)}, you'd be below the reserve that day. But there may be room for only "
    "{liters(room)} of the {liters(ahead.terms.load)} load, so no delivery is suggested. "
    "Dip again nearer the time, or ask for a smaller load."
  </p>
}

view SoonerAdvice(ahead: Outlook, low_day: Size, order_day: Size) {
  <h1>"You may need water by " <em>{spelled_out(ahead.date(low_day))}</em></h1>
  <p class="reason">
    "{driest(ahead)}, you'd be below the reserve that day. You have a load ordered for "
    "{spelled_out(ahead.date(order_day))}, and there isn't room for both that and another. "
    "Ask for that one to come sooner."
  </p>
}

view EnoughAdvice(ahead: Outlook) {
  live has_orders = has_order_before(ahead, ahead.days.size)

  <h1>
    if @has_orders { "No more tankers are needed" } else { "No tanker is needed" }
  </h1>
  <p class="reason">
    "{driest(ahead)}, the water should last the next twelve months with the bookings that you have."
  </p>
}

view Today(ahead: Outlook) {
  live capacity = ahead.terms.capacity

  <dl class="today">
    <div>
      <dt>"In the cistern"</dt>
      <dd>{liters(ahead.level)}</dd>
      <dd>"{ahead.level * 100 / max(@capacity, 1)}% of {liters(@capacity)}"</dd>
    </div>
    <div>
      <dt>"Room today"</dt>
      <dd>{liters(@capacity - ahead.level)}</dd>
      <dd>
        if @capacity - ahead.level >= ahead.terms.load {
          "A load would fit"
        } else {
          "Less than a load"
        }
      </dd>
    </div>
    <div>
      <dt>"Last dip"</dt>
      <dd>{liters(ahead.last_dip.volume)}</dd>
      <dd>"Taken {relative(ahead.last_dip.date, ahead.today)}"</dd>
    </div>
  </dl>
}

fn has_order_before(ahead: Outlook, day: Size) -> Bool {
  ahead.days[..day].any(facts => facts.delivery > 0)
}

fn driest(ahead: Outlook) -> Text {
  if not ahead.has_history { return "With no rain at all" }
  match ahead.replays.size {
    1 => "With the rain of {ahead.replays[0].label}"
    count => "In the hardest of {count} past years"
  }
}

fn cautions(ahead: Outlook) -> List<Text> {
  var found = List<Text>()
  if ahead.first_shortfall() is some(day) and day < ahead.terms.first_day {
    found.push(
      "You may be below the reserve on {day_and_month(ahead.date(day))}, before a new order could come."
    )
  }

  for arrival in ahead.arrivals() {
    if arrival.is_ordered and arrival.spill > 0 {
      date = day_and_month(ahead.date(arrival.day))
      found.push(
        "The load that's ordered for {date} may not fit. Up to {liters(arrival.spill)} could spill."
      )
    }
  }

  if time.days_between(ahead.last_dip.date, ahead.today) > stale_dip_days {
    found.push("The last dip is over three weeks old. Take a new one before you order.")
  }

  if not ahead.has_history {
    found.push(
      "There isn't a whole year of rain in the log yet, so this assumes none. Real rain would leave less room."
    )
  }

  if store.findings.learned.taught_by.size < 4 {
    found.push("There are few dips to learn from so far, so the rates are still largely guesses.")
  }

  found
}
