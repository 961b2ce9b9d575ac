// Words each kind of advice as a headline and its reason.
import time
import ../rules/advice { Suggestion }
import ../rules/moving { Offer }
import ../rules/outlook { Outlook }
import ../rules/part_load { PartLoad }
import ../rules/schedule
import ../words { day_and_month, liters, spelled_out }
import ./move_order { MoveOrder }
import ./order_buttons { MarkAsOrdered, OrderPartLoad }

pub view Headline(ahead: Outlook) {
  match ahead.advice {
    :order(suggestion) => <OrderAdvice ahead={ahead} suggestion={suggestion}/>
    :no_room(low_day, room, part) => <NoRoomAdvice
      ahead={ahead}
      low_day={low_day}
      room={room}
      part={part}
    />
    :order_too_late(low_day, last_chance, offer) => <SoonerAdvice
      ahead={ahead}
      low_day={low_day}
      last_chance={last_chance}
      offer={offer}
    />
    :cannot_come(low_day, first_usable) => <CannotComeAdvice
      ahead={ahead}
      low_day={low_day}
      first_usable={first_usable}
    />
    :enough => <EnoughAdvice ahead={ahead}/>
  }
}

view OrderAdvice(ahead: Outlook, suggestion: Suggestion) {
  live which = if has_order_before(ahead, suggestion.day) { "another" } else { "the" }

  <h1>"Have {@which} tanker come on " <em>{spelled_out(ahead.date(suggestion.day))}</em></h1>
  <p class="reason">
    "{driest(ahead)}, you'd be below the reserve on {day_and_month(ahead.date(suggestion.low_day))}. "
    "The whole " <b>{liters(ahead.terms.load)}</b>
    " should fit from {day_and_month(ahead.date(suggestion.earliest))}, "
    "and on the day there'd be at least " <b>{liters(suggestion.spare_room)}</b>
    " of room to spare."
    if suggestion.order_at_risk is some(order_day) {
      " If it came before your order for {day_and_month(ahead.date(order_day))}, that one might spill."
    }
    if suggestion.low_day - suggestion.day > schedule.days_in_hand {
      " It's this early because later loads wouldn't be in time, or wouldn't be enough."
    }
  </p>
  <MarkAsOrdered ahead={ahead} day={suggestion.day}/>
}

view NoRoomAdvice(ahead: Outlook, low_day: Size, room: Int, part: PartLoad) {
  <NeedWaterBy date={ahead.date(low_day)}/>
  <p class="reason">
    "{driest(ahead)}, you'd be below the reserve that day. "
    if part.day < low_day {
      "The tanker's last day before that is {spelled_out(ahead.date(part.day))}, when "
    } else {
      "But "
    }
    "there may be room for only "
    "{liters(room)} of the {liters(ahead.terms.load)} load, so no whole load is suggested. "
    "{about_part_load(ahead, part)} Dip again nearer the time."
  </p>
  if part.liters is some(amount) {
    <OrderPartLoad ahead={ahead} day={part.day} amount={amount}/>
  }
}

fn about_part_load(ahead: Outlook, part: PartLoad) -> Text {
  order = part.order_in_the_way.map(day => "your order for {spelled_out(ahead.date(day))}")
  match (part.liters, order) {
    (some(amount), none) => "A part load of {liters(amount)} should fit."
    (some(amount), some(spilled)) =>
      "A part load of {liters(amount)} should fit, but a larger one might make {spilled} spill."
    (none, none) =>
      "Not even {liters(part_load.unit)} more is sure to fit, so no part load can be suggested."
    (none, some(spilled)) =>
      "Even {liters(part_load.unit)} might make {spilled} spill, so no part load can be suggested."
  }
}

view SoonerAdvice(ahead: Outlook, low_day: Size, last_chance: Size, offer: Offer) {
  <NeedWaterBy date={ahead.date(low_day)}/>
  <p class="reason">
    "{driest(ahead)}, you'd be below the reserve that day. You have a load ordered for "
    "{spelled_out(ahead.date(offer.order_day))}, and there isn't room for both that and another"
    if last_chance < low_day {
      " on {spelled_out(ahead.date(last_chance))}, the tanker's last day before you'd be low"
    }
    ". Ask for that one to come sooner."
  </p>
  <MoveOrder ahead={ahead} offer={offer} is_urgent={true}/>
}

view CannotComeAdvice(ahead: Outlook, low_day: Size, first_usable: Size?) {
  <NeedWaterBy date={ahead.date(low_day)}/>
  <p class="reason">
    "{driest(ahead)}, you'd be below the reserve that day, and the tanker can't come in time. "
    if first_usable is some(day) {
      "The first day that it can is {spelled_out(ahead.date(day))}."
      if ahead.days[day].delivery > 0 { " You have a load ordered for then." }
      if ahead.has_load[day] {
        " A load of {liters(ahead.terms.load)} is suggested for that day."
      }
    } else {
      "There's no day that it can come within twelve months."
    }
  </p>
  if first_usable is some(day) and ahead.has_load[day] { <MarkAsOrdered ahead={ahead} day={day}/> }
}

view EnoughAdvice(ahead: Outlook) {
  live has_orders = has_order_before(ahead, ahead.days.size)

  <h1>
    if @has_orders { "No more tankers are needed" } else { "No tanker is needed" }
  </h1>
  <p class="reason">
    "{driest(ahead)}, the water should last the next twelve months with the bookings that you have."
  </p>
}

view NeedWaterBy(date: time.Date) {
  <h1>"You may need water by " <em>{spelled_out(date)}</em></h1>
}

fn has_order_before(ahead: Outlook, day: Size) -> Bool {
  ahead.days[..day].any(facts => facts.delivery > 0)
}

fn driest(ahead: Outlook) -> Text {
  if not ahead.has_history { return "With no rain at all" }
  match ahead.replays.size {
    1 => "With the rain of {ahead.replays[0].label}"
    count => "In the hardest of {count} past years"
  }
}
