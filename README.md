# Island Cistern Log

A page for a guesthouse that lives on winter rain and summer tankers. From dipstick depths, rainfall,
deliveries and the people staying, it learns what the roof really collects, what each person uses, and
whether something leaks. Then it runs the coming bookings through each past year's rain, and names
the day when a whole tanker load will both fit and be needed. If there's no room for one in time, it
suggests a part load.

It's written in Stet, whose pages are experimental and have been tried mostly in Chromium. There's no
server, and the log stays in the browser.

    stet run --watch    # serves it at http://127.0.0.1:8080
    stet test           # runs the tests, some of them in Chromium
    stet prove          # proves the claims
    stet release        # writes site/dist, to serve at the top of a site

## Using it

The first visit shows an invented guesthouse. Press **Start my own log**, and describe your cistern.

- **Log** a dip about once a week, and each rainfall and delivery on its own day. Rain that falls after a
  dip goes on the next day.
- **Bookings** takes the guests. Past ones teach the use per person, and coming ones drive the forecast.
- **Outlook** says when the tanker should come, and draws the year ahead once for each past year's rain.
- **Ledger** has the learned rates with their evidence, and accounts for every liter between two dips.
- **Cistern** has the measures, the tanker's timetable, the backup, and a way to add a weather
  station's past rain.

## The tanker's timetable

The timetable has the tanker's weekdays, and its closed spells, which include both ends and may overlap.
An *open* day is a ticked weekday in no spell. A *usable* day is an open one that the notice allows, in
calendar days. New logs, old logs and old backups have every day open.

**When a load is needed.** Each year is played on from the day without it, with the orders, and with a
load arriving three days after every later open day. That stops before the first of those that wouldn't
fit whole, or at the year's end. The load is needed if some year is low by then.

**The headline** goes by the low day, which is the first that the notice allows, open or not.

- If a load is suggested by then, it says to order the first. If that's over three days early, it says why.
- Otherwise it's "You may need water by", with the room or the order in the way on the last usable day
  up to the low day.
- With no such day, it names the first usable one, or says that there's none within twelve months.

**Moving an order.** An order on a day that isn't open still counts, and gets a warning. That warning,
and the headline that asks for an order to come sooner, each offer to move it. Its new day is the latest
usable one before its own which has no order, and on which it fits whole and makes no other order spill
more, in every year and with no suggested loads. The headline's is also no later than the low day, and
when it has a day to offer, the warning of that order has no button.

**Part loads.** The headline that says there may be too little room for a whole load suggests a part
load, for the day on which it judges the room. The amount is the largest, in whole thousands of liters,
that fits in every year and makes no order spill more in any, with no suggested loads. If not even
1,000 L would do, it says so. Its button adds the amount to the day's order, and has Undo. Until then
the part load counts for nothing: the season's list, the chart and each year's count suggest whole loads.

## The rules that it keeps

Each rule says how much of it is proved. These gaps are shared:

- **The proofs take the learned rates as given.** Learning them, and finding a leak, are only tested. The
  proofs say which intervals can't be among those learned from, but not that the rates are fitted to just
  those. If the rates are wrong, or the rain is unlike any year on record, water can run low sooner than
  the page says, or a load may not fit.
- **The Outlook's proofs start from today's level and each replayed year's rain.** Working those out is
  only tested. The coming days' orders and people are proved to be what the log says.
- **The Outlook covers the 365 days from tomorrow.** A load that's down for today counts as delivered, and
  isn't checked for room.
- **What the screens show is only tested.** That includes the wording, the dates, which warnings appear,
  the "A load fits up to" depth, and that a button hands over the day and the liters which it names.
- **Turning a depth into liters is only tested,** and so is the cistern's capacity.
- **No proof rules out a panic,** which would stop a calculation before it gave an answer.

**Rain that overflowed is never counted as stored or consumed.** It's proved that each liter of a
day's runoff is either stored or overflows, that it overflows only a full cistern, that more rain on
such a day changes nothing but the overflow, and that each total is the sum of its days. It's also
proved that no interval which the ledger marks as learned from shows any overflow. If its only rain is
on its last day, it's proved that it would show none with that rain on its first, either. Nobody measures
overflow, so it's an estimate from the learned rates. That real storms are recognized and don't bend
the rates, that coming near the top is enough to be "Near full", and that the other intervals are learned
from, is only tested.

**A delivery is suggested only when the whole load should fit.** It's proved that a whole load is scheduled
on just those of the next 365 days when the day is usable, it fits in every replayed year, it makes no
ordered load spill more in any of them, and it's needed as said above. Low means below the house's
reserve, or dry. A day is judged with the loads suggested before it, and none after it.
Every suggested load is proved to go in whole in every year that's drawn. The season's list is proved to
have each order and each suggested load, and no other.

**A part load is for a usable day, fits whole, and makes no order spill more.** These are proved:

- Only the headline about too little room suggests one. It's for the day on which that headline judges
  the room, and that day is usable.
- In every replayed year it goes in whole, along with the day's own order, and no order spills more.
- It's less than a whole load, and is the most thousands of liters that would do. It's left out only if
  not even 1,000 L would do.
- If the headline names an order as being in the way, it's the first that another 1,000 L would spill.
  It's only tested that such an order always gets named.

**The part load's button orders just what it names.** It's proved that the edit adds exactly its liters
to its day and changes nothing else, or else is refused and changes nothing. That the button acts once
and has Undo is only tested.

**You're told when water will run low.** It's proved that the headline's advice names the first day,
from when the notice allows, on which any replayed year is below the reserve or runs dry with only
what's ordered. It says that no tanker is needed only if there's no such day. Water can still run out
before the notice allows a load, even under that headline. The warning of that is only tested.

These are proved too:

- The load that it says to order is the schedule's first, on the low day or before it.
- There's room for it on each open day from the "should fit from" date to its own, and that date is the
  earliest such that's usable. The room to spare is the least that any year leaves.
- It says that there's too little room only if, in some year, a whole load wouldn't fit on the last
  usable day up to the low one. The room that it gives is the least that any year has.
- It says that the tanker can't come in time only if no day up to the low one is usable. The day that
  it names then is the first usable one, and it names none only if the next 365 have none.
- The season's shortfall is the first day, from when the notice allows, on which some year is low even
  with the suggested loads.

**A suggested load never makes an ordered one spill more.** It's proved that in every year that's
drawn, no order in the next 365 days spills more with the suggested loads than in the same year with
none. The same is proved of the loads behind each year's count of more loads, which follow the same rule
for that year's rain alone. An order that's named as being in the way is proved to be the earliest that
the load would make spill more.

**No load is suggested for, and no order is moved to, a day that isn't usable.** That's proved from the
log's timetable and notice, for the season's loads, each year's own loads and every day that an order is
offered. It's also proved that the orders listed for a warning are just those of the next 365 days that
aren't on open days.

**A move loses or doubles no liters.** It's proved that a move takes all of one day's liters to a day
that had none and changes nothing else, or else is refused and changes nothing. It's also proved that
the day offered is the latest that meets the rule above, and that none is offered only if none does.
When any replayed year is played again with the order moved there, it's proved to go in whole, and no
other spills more. The button refuses if the log or the date has changed since it was drawn, and so does
a part load's. That check is only tested, and "Mark as ordered" doesn't make it.

**The timetable never hides a low day.** It's proved that from the same level, rain and orders, the
headline's low day is the same as with every day open. That the timetable leaves today's level, the
rates and the ledger alone is only tested. So is the simplest case: if every day is open, and a load
covers any day's use and loss, then one is needed just when some year would be low within three more days.

**Each interval adds up exactly.** It's proved that the ledger has an account from each of the log's
dips up to today to the next. In each, the opening volume, plus the rain stored and the deliveries,
less the use and the steady loss, plus the unexplained remainder, is the closing volume in whole
liters. It's also proved that the flows come from each day's logged rain, deliveries, headcount and
bookings, at the rates that were learned for the interval's first date, and that they alone never
leave a level above full or below empty. The remainder is whatever the flows leave over, so an interval
adds up even when the rates or the log are wrong.

**It never guesses whether a day's load came before or after its dip.** When saving would give a day
both, and it didn't have both before, you have to choose. A day that has both keeps its answer, even
from an old log or a backup. It's proved that after any edit, the day's answer is the one that was
chosen or else the one that it had, and that an edit is refused for want of a choice only in that case.
That the forms start with nothing chosen, and hand over what you chose, is only tested.

**No replayed year overlaps a silence in which nobody was logging.** A silence is the days strictly
between one logged rainfall and the next, or today. A logged 0 is a rainfall, and so is one from a file.
Nobody was logging if either of these is true:

- The silence has more than 45 days in November to March.
- The dates on either side of it are over 240 days apart.

No year that has any of its days is replayed, and a rain file may fill it. It's proved that each of the
last 30 years is replayed just if the rain log had begun by its first day, and it has no day of such a
silence. When only the 45-day rule leaves a year out, the Outlook names the year and the silence.
That notice is only tested.

**Nothing is learned from a time when nobody was logging.** That's a stretch with neither a dip nor a
rainfall, which is long enough by the same rule. It's proved that no interval with such a stretch is
learned from, or marked as if it were. That the Ledger names the stretch, and that weekly dips through a
dry spell still teach, is only tested. The note is "Not logged", unless the level rose or ended at 0.

**A rise that nothing accounts for is never learned from.** It's proved that an interval which rose by over
2 cm, with no rain or load logged, is left out and marked "Check this", or "Old" after three years. Here a
logged 0 mm is no rain.

**You're never told that there's no sign of a leak while water keeps going missing.** It's proved that if
each of the last three intervals is over 100 L a day short, whatever its note, then either a leak is named
or the liters missing in those three are given, and that they're given in no other case. The compiler
checks that no screen judges a leak in another way. The warning changes no rate, so the forecast doesn't
allow for that water. That the Ledger and the Outlook both show it is only tested.

**A rain file never changes a logged rainfall, or, after your first dip, any other silence between
two.** A file's day is left out if it already has rain or is still to come. It's also left out when both
of these are true, as the log stood before the file:

- The day is after the first dip.
- It lies in a silence between two rainfalls, in which somebody was logging.

It's proved that adding a file's days changes no day that has rain or meets both conditions, and that
each of its other days up to today has rain afterwards. It's also proved that nothing but rain changes,
that a day only gets an amount that the file gives for it, that no day still to come gets any, and that
the count of added days is right. Reading the file's text, refusing one that gives a day two amounts,
and the count of days left out are only tested.

**Nothing replaces the saved log without a yes.** Erasing it and restoring a backup always ask. Starting
a log asks unless nothing is saved, or just the untouched sample. While the saved log can't be read, the
sample is shown in its place, and every edit is refused.

The compiler checks that only four functions write to storage. It's proved that those which replace
the log are only called after a yes, or for a new log, after finding that there's nothing to lose.
It's proved that the other two are only called after finding that the saved log can be read. It's also
proved that an edit changes only the days, booking, house, weekdays or spell that it names, and that starting a log
leaves a real one as it was. Whether the log can be read, and whether there's anything to lose, are
checked at run time. Those two checks are only tested, and so is that the four functions save just what
the proved rules give them.

**An old copy is never saved over newer work.** If a day or a booking has changed since its dialog was
opened, as in another tab, saving it is refused and you're told. So is an Undo of something that has
changed again. It's proved that such an edit is refused as out of date just when the log no longer holds
the copy that it was made from. That the screens hand over the copy which they showed is only tested.

**No message reports success for a change that wasn't saved.** If the browser's storage is full, a
notice says so, and there's no "Logged", "Saved" or Undo. The change still shows in that tab, and goes
in with the next save that works. Until then a reload loses it, and a banner says so. The compiler checks
that every toast goes through the store. That the messages are held back is only tested.

Everything else is only tested. Page tests read the figures and the charts back, and compare them with
answers worked out by hand. The learning has been tried on simulated houses whose true rates are known,
but not on a real one. Bugs 1, 2 and 4 in REVIEWS.md are cases that the page still gets wrong.

## Limits

- **A shorter gap in the rain log counts as dry,** even if you were only away. That's one with up to 45
  days in November to March, between dates that are up to 240 days apart. Its interval can be learned
  from, and so can one that a rain file has filled.
- **A real drought needs a 0.** Without one it looks like an absence, and its year is left out. So in a
  dry winter, log 0 mm about once a month.
- **A storm that a station dates just outside your own rain can count twice.** That's just before the
  first logged rainfall, just after the last, or at either end of a silence in which nobody was logging.
- **A poor roof can't always be told from overflow.** It stays at its guess if every storm leaves the water
  within a few days' use of the top, or if no interval next to one was learned from. And while little or no rain
  has been learned from, a large leak or a running tap that starts with a storm can pass for a poor roof,
  and then that storm's overflow bends the rates.
- **A forgotten load shows by itself only if the level rose.** If it came with rain or another load, or was
  used up by the next dip, it takes several good intervals to stand out from. So does the fall after a dip
  that was read too high, which until then makes the use seem higher.
- **Rain that's logged late is only allowed for if it's all on an interval's last day.** That interval is
  "Near full" if it would have been with the rain on its first, even if the rain really fell on the last.
  Its row still has the rain as it was logged, so what overflowed can show as unexplained, and bring on the
  warning of missing water.
- **The warning of missing water takes three short intervals in a row.** It goes by the unexplained
  remainder, so a wrong rate or log can bring it on too.
- **The season names only its first shortfall,** so a slight one can hide a worse one.
- **An order that's over 365 days off** isn't in the Outlook, so it gets no warning until it's nearer.
- **An order in the way may itself be due by the low day,** as when it's a small one on a closed day.
  The headline still asks for it to come sooner, though that alone may not bring enough water.
- **Two tabs that save within a few milliseconds can lose a change,** since a browser has no lock on its
  storage.

## What it decides where the brief is silent

- Within a day, the tanker comes first, then the use and the loss, then the rain, and last the dip,
  unless you chose that the tanker came after the dip. That choice stays until you change it, so change
  it if you replace a morning's dip with one from after the tanker.
- A day with no rain logged was dry, as far as the ledger and today's level go. With no year to replay,
  the page assumes no rain, and says so.
- In the dipstick and rain fields, a comma before a single last digit is a decimal point in any language.
  It's read as one when you leave the field or press Enter.
- A rain file's first row is a heading only if it has neither a date nor a rainfall. Any other row that
  can't be read, or that's from before 1950, refuses the file. So do two rows that give one day different
  amounts, to the tenth of a millimeter. Equal rows count as one, and a row with no amount is skipped.
- The people on a day are the last logged headcount plus the booked guests, who don't count on the day
  that they leave. The first headcount also stands for the days before it. While the log has none, not
  even a 0, the Outlook warns that only booked guests are counted.
- A delivery that's logged for a coming day is an order, and counts as delivered once that day comes.
- A button that orders, moves or removes a load acts once for a double click, a held key, or presses of Enter
  or Space that are up to half a second apart.
- If water will be needed before a whole load is sure to fit, the page says so, and suggests at most a
  part load for then.
- A part load can be smaller than the room, since no suggested load may make an order spill more. The
  headline then names the earliest order that another 1,000 L would. Nor does a part load take its day
  past the 1,000,000 L that the log can hold.
- The season says that its loads would see you through only if no year is low with them on any day, even
  one before the notice allows.
- If a load would fit on the last usable day up to the low day, and only an order stands in its way,
  the headline names the earliest order that would spill more, and says to ask for that one to come
  sooner. The page never moves or cancels an order unless you press its button. A load fits only if
  there's also room for any order on its own day.
- "Should fit from" goes by open days alone. If an order on a closed day after it would leave no room
  for the load, the headline says that the order might spill if the load came first.
- The weekdays are saved by their own button. Adding a spell that's already there changes nothing, and
  removing one has Undo. Undo of a move or a part load is refused if a day of it has changed since.
- The headline and the season's warning of a shortfall each name the first low day that the notice
  allows. A low day before that gets a warning of its own. The season's warning says if its day isn't
  open. It names an order that kept a load out on the day, on one of the three before it, or on the last
  usable day up to it.
- The rates start as guesses: 80% of the roof's rain, 150 liters a person, and no loss. They're learned
  from the last three years, leaving out intervals that were near full, may have run dry, or stand far
  out from their neighbors. That's first judged from the dips, and not by the guessed use.
- A roof that gives far less than the guess makes every storm seem to overflow. So a rainy interval that
  seems near full is judged again, if it's next to one that was learned from. It shows a poorer roof if
  its closing dip is too low for it to have overflowed, even with half as much again drawn and another
  100 L a day. If two show that, or the only one that can be judged does, the rates are learned afresh.
  So they are if a rainy interval that was left out is clear at the learned rates. The new rates are kept
  if more intervals teach them.
- If past rain is replayed and no rainy interval has been learned from, the Outlook says that the roof's
  yield is a guess, unless it says so of all the rates.
- The steady loss may change up to three times, as when a leak starts or is mended. It's called a leak
  from 20 liters a day, if that's also three standard errors.
- The ledger always uses the newest rates, so an old interval's remainder can shift as the log grows.

## The code

In site/src, `rules/` has no vars or views, and holds all the arithmetic that's proved. Begin with
`water.stet`, `ledger.stet` and `schedule.stet`. The lemmas are in `rules/proofs/`. `store.stet` is
the saved state, `screens/` has the views, and `drawing/` has the charts and the cross-section.

The page uses Stet's look, data tables, dialogs, toasts, icons and file buttons. It leaves out tabs,
since each screen has an address; tooltips, since a chart's readout has to work by touch and by keys;
extra/zoomable, which would enlarge a chart's lettering with it; and extra/undo, since Undo here takes
back one day or booking and not the whole log. There's no part for charts, so those are drawn here.
