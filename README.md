# Island Cistern Log

This page is for a guesthouse that lives on winter rain and summer tankers. You log dipstick depths,
rainfall, deliveries and the people staying. The page learns what the roof really collects, what
each person uses, and whether something leaks. Then it runs your bookings through each past year's
rain, and names the day when a whole tanker load will both fit and be needed.

It has no server, and the log stays in your browser. It's written in Stet, whose pages are
experimental.

    stet run --watch    # serves it at http://127.0.0.1:8080
    stet test           # runs the tests, some of them in Chromium
    stet prove          # proves the claims
    stet release        # writes site/dist, to serve at the top of a site

## An example: from a new log to the tanker's day

This works on any date. A *dip* is the wet length of a stick that's lowered to the cistern's floor.

1. Run `stet run --watch`, and open the page. A first visit shows an invented guesthouse, so press
   **Start my own log**.
2. Enter 500 for **Length**, 200 for **Width**, 300 for **Floor to overflow** and 125 for the
   **Roof**. The page says "It holds 30,000 L". The form already has a load of 10,000 L, 3 days'
   notice, a reserve of 2,000 L and 2 people. Press **Start the log**.
3. Press **Log a dip**, enter 60 for **Dipstick**, and press **Add to the log**. That's 6,000 L.
4. Open **Outlook**. It says "Have the tanker come on" the day that's 11 days from today, and to
   call "in 8 days". Until it has learned better, it assumes 150 L a person each day and no rain,
   and warns you of both. So you'd be below the reserve in 14 days, and it keeps three days in hand.
5. Press **Mark as ordered**. The headline moves on to another tanker, 44 days from today.

If you come back on the first tanker's day, the Outlook counts its load and shows 12,700 L in the
cistern.

From then on, use the five screens like this:

- On **Log**, enter a dip about once a week, and each rainfall and delivery on its own day.
- On **Bookings**, enter your guests. Past ones teach the use per person, and coming ones drive the
  forecast.
- **Outlook** says when the tanker should come, and draws the year ahead once for each past year's
  rain.
- **Ledger** shows the learned rates, and accounts for every liter in each *interval* between two
  dips.
- **Cistern** has the measures, the tanker's timetable, the backup, and a way to add a station's
  past rain.

## What is proved, and what is only tested

Stet's prover has shown that these hold for every log:

- Rain that the page reckons to have overflowed is never counted as stored or used.
- Each interval adds up exactly, to the liter.
- A load is suggested only if all of it fits in every replayed year, the tanker can come that day,
  and it makes none of your orders spill more.
- The advice names the first day, from when the notice allows, on which any replayed year runs low.
- The saved log is never replaced without a yes, unless the page has found nothing of yours to lose.

**The proofs take the learned rates as given.** Learning them and finding a leak are only tested, on
simulated houses and never on a real one. If the rates are wrong, or the rain is unlike any year on
record, water can run low sooner than the page says, or a load may not fit.

It's also only tested that a depth is turned into the right liters, and that today's level and each
past year's rain are worked out rightly. So is all that the screens do: their wording, dates, charts
and warnings, and what their buttons and forms hand over. No proof rules out a panic, which would
stop a calculation before it gave an answer.

## Limits

**In learning the rates**

- Two forgotten loads in neighboring weeks can bend the rates, if the level didn't rise.
- A single forgotten load takes several good intervals to stand out from, unless the level rose with
  nothing logged. So does the fall after a dip that was read too high, which until then makes use
  seem higher.
- A leak after a mended one may not be named.
- The loss can change only three times in three years, so a leak after two mended ones can pass for
  use.
- The Outlook doesn't mention a last week that's marked "Check this", and the Ledger can still say
  that there's no sign of a leak, since the warning of missing water takes three short intervals.
- A wrong rate or log can bring on that warning too, and the forecast doesn't allow for the missing
  water.
- A poor roof can't always be told from overflow. It stays at its guess if every storm leaves the
  water within a few days' use of the top, or if no interval next to one was learned from. And while
  little or no rain has been learned from, a large leak or a running tap that starts with a storm
  can pass for a poor roof, and then that storm's overflow bends the rates.
- Rain that's logged late is only allowed for if it's all on an interval's last day. Its row still
  has the rain as it was logged, so what overflowed can show as unexplained.

**In the log**

- A gap that's too short to be unlogged counts as dry, even if you were only away. Its interval can
  be learned from, and so can one that a rain file has filled.
- A real drought looks unlogged, so in a dry winter, log 0 mm about once a month.
- Rain that falls after a dip is missing from the level unless you log it on the next day.
- If you replace a morning's dip with one from after the tanker, the load counts twice until you
  also change your answer about which came first.
- An order that never came still counts as delivered, and nothing asks you whether it came.
- A tanker that's five days late can count twice, since the form only warns of a load within four
  days.
- A wrong rain file can't be undone, except from a backup or a day at a time.
- A station's 999.9 for "missing" is taken as rain.
- A storm can count twice if a station dates it just outside your own rain, or just inside an
  unlogged silence.

**In the Outlook**

- The headline can say that the water will last, above a warning of a low day before the notice
  allows.
- A load that's down for today isn't checked for room, even if it's still to come.
- An order that's over 365 days off gets no warning until it's nearer.
- The season names only its first shortfall, so a slight one can hide a worse one.
- The headline asks for an order in the way to come sooner, even if that alone won't bring enough
  water.
- Just after midnight, "Mark as ordered" can order a day that the notice no longer allows.

**In the browser**

- In a tab that hasn't heard of another's save, "Mark as ordered" can double an order, and Undo can
  remove the other's entry.
- If another tab saves after this one's save failed, this one may never save again.
- Two tabs that save within a few milliseconds can lose a change, since a browser has no lock on its
  storage.
- The page has only been tried in Chromium, and not across a change of time zone.

## The rules in detail

A rule is only tested unless it's listed as proved.

### A day in the log

- The tanker comes first, then the use and the loss, then the rain, and last the dip, unless you
  chose that the tanker came after the dip.
- A day with no rain logged was dry, as far as the ledger and today's level go.
- The people on a day are the last logged headcount plus the booked guests, who don't count on the
  day that they leave. The first headcount also stands for the days before it. With none, not even a
  0, the Outlook warns that only booked guests are counted.
- A delivery that's logged for a coming day is an *order*, and counts as delivered once that day
  comes.
- In the dipstick and rain fields, a comma before a single last digit is a decimal point in any
  language. It's read as one when you leave the field or press Enter.

It's proved that the page never guesses whether a load came before or after its day's dip. An edit
with no choice made is refused for that just when it would newly give a day both. After any edit,
the day's answer is the one that was chosen, or else the one that it had.

### The ledger

These are proved:

- Each liter of a day's rain is either stored or overflows, and it overflows only a full cistern.
  More rain on such a day changes nothing but the overflow.
- There's an account from each dip up to today to the next. Its opening volume, plus the rain stored
  and the deliveries, less the use and the steady loss, plus the unexplained remainder, is its
  closing volume.
- Those flows are the sums of each day's logged rain, deliveries and people, at the rates for the
  interval's first date. They alone never leave a level above full or below empty.

Nobody measures overflow, so it's an estimate. The remainder is whatever is left over, so an
interval adds up even when the rates or the log are wrong. An old one can shift, since the rates are
learned afresh as the log grows.

### Gaps in the log, and rain files

A *gap* is the days strictly between two dates. It's *unlogged* if it has over 45 days in November
to March, or if the dates are over 240 days apart. A *silence* is a gap from one rainfall to the
next, or to today. An *absence* is an unlogged gap from one dip or rainfall to the next of either. A
logged 0 is a rainfall here, and so is one from a file.

These are proved:

- Each of the last 30 years is replayed just if the rain log had begun by its first day, and it has
  no day of an unlogged silence.
- A rain file leaves out a day that already has rain or is still to come. It also leaves out a day
  after the first dip that's in a silence between two rainfalls, unless that silence was unlogged
  before the file.
- Each of the file's other days gets an amount that the file gives for it, and nothing else changes.
  The count of added days is right.

When only the 45 days leave a year out, the Outlook names the year and the silence. With no year to
replay, it assumes no rain, and says so.

A file's first row is a heading only if it has neither a date nor a rainfall. Any other row that
can't be read, or that's from before 1950, refuses the file. So do two rows that give one day
different amounts, to the tenth of a millimeter. Equal rows count as one, and a row with no amount
is skipped.

### Learning the rates

The rates start as guesses: 80% of the roof's rain, 150 L a person, and no loss. They're learned
from the last three years, leaving out intervals that were near full, may have run dry, or stand far
out from their neighbors. That's first judged from the dips, and not by the guessed use.

It's proved that these intervals are never among those learned from, though not that the rates are
fitted to just the others:

- An interval that shows any overflow is left out. So is one whose only rain is on its last day, if
  it would show some with that rain on its first.
- An interval with an absence is left out.
- An interval that rose by over 2 cm, with no load and no rain above 0 mm, is left out. It's marked
  "Check this", or "Old" after three years.

Coming near the top is enough for "Near full", even if only with that last day's rain on the first.
The statement names an absence's dates. Its note is "Not logged", unless the level rose as above or
ended at 0.

A poor roof makes every storm seem to overflow. So a rainy interval that seems near full is judged
again, if it's next to one that was learned from. It shows a poorer roof if its closing dip is too
low for it to have overflowed, even with half as much again drawn and another 100 L a day. The rates
are learned afresh if two show that, if the only one that can be judged does, or if a rainy interval
that was left out is clear at the learned rates. The new rates are kept if more intervals teach
them.

With fewer than four intervals learned from, the Outlook says that the rates are largely guesses.
Otherwise it says so of the roof's yield, if it replays past rain and no rainy interval was learned
from.

The steady loss is called a leak from 20 L a day, if that's also three standard errors. It's proved
that if no leak is named, the missing liters are given just when each of the last three intervals is
over 100 L a day short, whatever its note. The Ledger and the Outlook both show that, and the
compiler checks that no screen judges a leak in another way.

### The season's loads

The Outlook covers the 365 days from tomorrow, and it's proved that their orders and people are the
log's. A year is *low* when it's below the reserve, or dry.

The tanker's timetable has its weekdays and its closed spells, which include both ends and may
overlap. An *open* day is a ticked weekday in no spell, and every day is open until you set a
timetable. A *usable* day is an open one that the notice allows, in calendar days. A load *fits* if
there's room for all of it beside any order on its own day, in every replayed year.

To see if a load is *needed*, each year is played on from that day without it, but with a load
arriving three days after every later open day. That stops before the first of those that wouldn't
go in whole, or at the year's end. The load is needed if some year is low by then.

These are proved:

- A whole load is suggested on just the usable days when it fits, is needed, and makes no order
  spill more in any year. A day is judged with the loads suggested before it, and none after it.
- With all of those loads, each goes in whole, and no order spills more than with none.
- Each year's count of more loads follows the same rule, for that year's rain alone.
- The season's list has each order and each suggested load, and no other.
- The season's shortfall is the first day, from when the notice allows, that's low even with those
  loads.

A low day before the notice allows gets a warning of its own. The season says that its loads would
see you through only if no day at all is low with them. Its warning of a shortfall says if that day
isn't open. It names an order that kept a load out on the day, on one of the three before it, or on
the last usable day up to it.

### The headline

The *low day* is the first that the notice allows, open or not, on which any year is low with only
what's ordered. The *last chance* is the last usable day up to it. It's proved that the timetable
never changes the low day, and that the advice is one of these five:

1. **No tanker is needed** only if there's no low day.
2. **It says to order the first suggested load,** if that's by the low day. "Should fit from" is the
   earliest usable day from which the load fits on every open day up to its own. The room to spare
   is the least that any year leaves.
3. **There's too little room** if a whole load doesn't fit on the last chance. The room that it
   gives is the least that any year has.
4. **An order should come sooner** if a load would fit on the last chance, but would make an order
   spill more. It names the earliest such order.
5. **The tanker can't come in time** if there's no last chance. It names the first usable day, if
   there is one.

The last three read "You may need water by" the low day. The advice to order says why if its load is
over three days early, and warns if an order on a closed day might spill were the load to come
first.

### Part loads

Only the headline about too little room suggests a part load, which is for the last chance. These
are proved:

- It's the most thousands of liters that fit, make no order spill more with no suggested loads, and
  keep the day within the 1,000,000 L that the log can hold. It's less than a whole load, and is
  left out only if not even 1,000 L would do.
- An order that's named as being in its way is the first that another 1,000 L would spill.
- Ordering it adds exactly its liters to its day and changes nothing else, or else is refused.

It's only tested that such an order always gets named. Until you order a part load, it counts for
nothing in the season's list, the chart and each year's count.

### Moving an order

An order on a day that isn't open still counts, and gets a warning. That warning offers to move it,
and so does the headline that asks for an order to come sooner. When the headline has a day to
offer, the warning of that order has no button. The page never moves or cancels an order unless you
press its button. These are proved:

- The orders that are listed for that warning are just those on days that aren't open.
- The new day is the latest usable one before the order's own that has no order, and on which it
  fits and makes no other spill more, with no suggested loads. The headline's is also no later than
  the low day. None is offered only if none would do.
- A move takes all of one day's liters to a day that had none and changes nothing else, or else is
  refused.

### Saving

Erasing the log and restoring a backup always ask. Starting a log asks unless nothing is saved, or
just the untouched sample. While the saved log can't be read, the sample is shown in its place, and
every edit is refused.

The compiler checks that only four functions write to storage. These are proved:

- The two that replace the log are only called after a yes, or for a new log, after finding nothing
  to lose. Starting a log never replaces a real one.
- The other two are only called after finding that the saved log can be read.
- An edit changes only the days, booking, house, weekdays or spell that it names.
- An edit that's made from a copy of a day or a booking is refused as out of date just when the log
  no longer holds that copy. An Undo of a day's entry, a move or a booking is such an edit.

The checks for a readable log and for nothing to lose are only tested. So is that the four functions
save just what the proved rules give them, and that a dialog or an Undo hands over the copy which
this tab last saw. That doesn't cover every clash between two tabs, as the limits above say.

- A move or a part load is refused if the log or the date has changed since its button was drawn.
- Moving an order, ordering a part load and removing a spell each have Undo.
- The weekdays are saved by their own button, and adding a spell that's already there changes
  nothing.
- A button that orders, moves or removes a load acts once for a double click, a held key, or presses
  of Enter or Space that are up to half a second apart.
- If storage is full, a notice says so, and there's no "Logged", "Saved" or Undo. The compiler
  checks that every toast goes through the store, which holds those back. The change still shows in
  that tab, and goes in with its next save that works, if one does. Until then a reload loses it,
  and a banner says so.

## The code

In site/src, `store.stet` is the saved state, `screens/` has the views, and `drawing/` has the
charts and the cross-section. `rules/` has no vars or views, and its lemmas are in `rules/proofs/`.
Begin with `water.stet`, and then with `study.stet`, which leads to the rest:

- `ledger.stet` makes the intervals, and `learning.stet` learns from them, with the help of
  `edges.stet`, `outliers.stet` and `poor_roof.stet`. `standing.stet` says why an interval was left
  out.
- `outlook.stet` replays the years, `schedule.stet` picks the loads, and `advice.stet` picks the
  headline. `moving.stet` and `part_load.stet` both go by `spilling.stet`, and `warnings.stet` has
  the warnings' rules.

The page uses Stet's look, data tables, dialogs, toasts, icons and file buttons. It leaves out tabs,
since each screen has an address; tooltips, since a chart's readout has to work by touch and by
keys; extra/zoomable, which would enlarge a chart's lettering with it; and extra/undo, since Undo
here takes back one day or booking and not the whole log. There's no part for charts, so those are
drawn here.
