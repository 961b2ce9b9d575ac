# Reviews

## 9 January 2027, of 0455a36

I found five bugs. The worst three are in learning the rates, which isn't proved. I saw no proved rule
broken. Every case below was seen on the page, in Chromium.

Unless a case says otherwise, today is Monday 1 March 2027. The cistern is a box of 500 by 200 cm that
overflows at 300 cm, so a centimeter is 100 L. The roof is 125 m², a load is 10,000 L, the reserve is
3,000 L, and the notice is 2 days.

### Bugs, worst first

**1. Two unlogged loads in neighboring weeks bend the rates, with no warning.**

- *Input:* the sample, without its deliveries of 28 June and 11 July 2026.
- *Right:* both intervals are marked "Check this" and left out, as happens when the two loads are further
  apart. README.md says that intervals which stand far out aren't learned from. The advice would stay
  near the whole sample's: 109 L a person, a leak of 126 L a day, and the tanker on 17 June, for a low
  day of 20 June.
- *Seen:* both are learned from, and neither is marked. Use falls to 86 L, the leak's warning goes, and
  the season has 8 loads and not 11. The headline is "Have the tanker come on Saturday 3 July", which is
  13 days after the water is really low.
- *A smaller input:* a load is 7,000 L. Log 10 people on 7 December 2026, a dip of 80 cm on that Monday
  and each one since, and 7,000 L on each Thursday but 14 and 21 January. Use is 82 L, and nothing is
  marked. Leaving out 14 and 28 January instead gives the true 100 L, with both marked.

**2. After one leak has been mended, a second can be missed, and the page says that there's none.**

- *Input:* an exact log of 150 weeks, with 80 L a millimeter and 100 L a person. Day 0 is 15 April 2024,
  with a dip of 150 cm and 2 people. From day 1 the headcount goes 2, 4, 6, 8, a week each, over and over.
  There's 30 mm on days 2, 23, 44 and so on. A load comes on any day but a Monday that opens below
  6,000 L. Each Monday has a dip, rounded down to the centimeter. A leak takes 500 L a day from
  11 November 2025 to 16 February 2026, and another takes 300 L a day from 5 January 2027.
- *Right:* a leak of about 300 L a day. That's three changes in the loss, which README.md allows, and
  the same log without the first leak gets just that answer.
- *Seen:* the loss is 28 L a day, and the Ledger says "There's no sign of a leak since about 16 Feb 2026."
  Each of the last eight weeks has about −1,800 L unexplained, and none is marked. The Outlook has no
  warning, and its season has 12 loads where the log without the first leak has 22.
- *How often:* I ran the rules on 52 choices of dates for the first leak. A second of 300 L a day wasn't
  called a leak in 3 of them, one of 200 L in 6, and one of 100 L in 23. With no first leak, all three
  sizes were found.

**3. In a new log, one unlogged load gives "No tanker is needed".**

- *Input:* 130 cm and 2 people on 15 February, 109 cm on 22 February, and 188 cm today. A load came last
  week and wasn't logged.
- *Right:* a rise with no rain or load says nothing about use, so that week should be questioned. At the
  300 L a day of both the first guess and the first week, the water is low in April.
- *Seen:* each person uses "0 L a day", and the week isn't marked. The headline is "No tanker is needed",
  and says that with no rain at all the water should last twelve months. It warns that the rates are
  "still largely guesses", but not that anything is wrong with the log. The same happens with just two
  dips. With four, the week is marked and the advice is right.

**4. The headline says that the water should last the year when it runs out tomorrow.**

- *Input:* the notice is 7 days. Today has a dip of 5 cm and 0 people. Four guests stay from 1 to 6 March,
  and 10,000 L is ordered for 7 March.
- *Right:* the cistern is dry from 2 March until the order comes, so nothing should say that it lasts.
  The owner had the season's sentence left out for the same reason.
- *Seen:* "No more tankers are needed. With no rain at all, the water should last the next twelve months
  with the bookings that you have." Just below is "You may be below the reserve on 2 Mar".

**5. Adding a booking turns its emptied date fields red.**

- *Input:* add a booking from 1 to 8 July.
- *Right:* the empty form isn't marked as wrong. The owner reported the same thing of closed spells.
- *Seen:* the booking is saved, and "Arrives" and "Leaves" are both outlined in red.

### For the owner to decide

These may be deliberate, but each could cost water or money.

- **A load that's still to come today is never checked for room.** The overflow is at 160 cm, and
  10,000 L is down for today. I log a dip of 120 cm, and choose "After the dip, or still to come". 6,000 L
  would spill, but the Outlook just shows a full cistern. An order for any later day would get a warning.
- **A tanker that's five days late counts twice.** With an order on 24 February, logging its arrival
  today gets no warning, and the level is 23,900 L and not 13,900. Up to four days late, there's a warning.
- **A doubtful last week isn't mentioned on the Outlook.** A week after a leak of 500 L a day begins, the
  Ledger marks that week "Check this", but says "There's no sign of a leak". The Outlook says nothing.
- **The loss can change only three times in three years.** With two mended leaks and a third of 300 L a day
  for the last eight weeks, none was found. Use was put at 115 L, for a true 100.
- **"Mark as ordered" doesn't check that it's up to date,** as the other two buttons do. Just after
  midnight, it ordered a day that the notice no longer allowed. In a tab that hadn't yet heard of
  another's order, it made that day 20,000 L, and then warned that 10,000 L could spill.

I also tried these limits, which the owner has already accepted. They behave as README.md says.

- **Only the first shortfall is named.** With the overflow at 129 cm, being 300 L under the reserve on
  12 March hid nearly eight dry weeks in a summer when the tanker was closed. Only the chart showed them.
- **A storm can count twice.** My 40 mm on 25 February and a station's on the 26th put the tanker off from
  15 to 28 March.
- **A short gap counts as dry.** Leaving out one past storm moved the tanker from 11 April to 9 March.
- **Moving a small order that's in the way may not help.** Moving 500 L left the low day where it was.

### What else I tried

None of these went wrong: numbers typed in English, Greek and German; rain files with semicolons, tabs,
decimal commas, a byte order mark, a repeated heading or missing values; a file with every day since 1950,
and then editing, erasing and restoring that log; Enter pressed twice on buttons that change the headline;
ordering all of the sample's loads in turn; adding up the ledger's rows as they're shown; and a single
unlogged load, or a first leak that's three weeks old, in logs of 20 weeks or more. I didn't try two tabs
saving in the same instant, or any browser but Chromium.

## 9 January 2027, a second look, of db7c29b

The code hasn't changed, so the five bugs above stand. I looked mainly at the weeks that are near full,
empty or unlogged, and at storage and Undo. I found four more bugs, all in choosing the intervals to learn
from, and saw no proved rule broken. Every case was seen on the page, in Chromium. Today and the house
are as above, except that the roof is 340 m².

Bugs 7 to 9 start from this exact log, *the year*. The roof gives 250 L a millimeter, and a person uses 100 L.

- Monday 4 May 2026 has a dip of 150 cm and 2 people. Every Monday since has a dip, rounded down.
- From 5 May to 2 November, the headcount goes 2, 4, 6, 8, a week each, over and over. A load comes on
  each Thursday that opens below 8,000 L. There's no rain.
- From 3 November there are 2 people, no loads, and 30 mm each Tuesday. It overflows from late November.

### Bugs, worst first

**6. A roof that gives less than the first guess may never be learned, and then "No tanker is needed".**

- *Input:* the overflow is at 150 cm. The roof really gives 140 L a millimeter, as when only half of it
  drains to the cistern. There's 30 mm on every other Tuesday from 17 February 2026. The Monday dips, from
  12 October, go 80, 108, 80, 101 cm over and over, and the headcount from 13 October goes 2, 4, 3, 3, a
  week each. Two guests are booked from 1 June to 1 September.
- *Right:* 140 L a millimeter, and "Have the tanker come on Tuesday 29 June", for a low day of 2 July.
  The same log gets just that if the roof is entered as 175 m². The water was never above 120 cm, and
  README.md says that the dips are judged first so that a wrong guess can be put right.
- *Seen:* all ten rainy weeks are "Near full", each with about 900 L of overflow that never happened and
  −3,000 L unexplained. The roof stays at the guess of 272 L, under "Learned from 10 intervals". The
  headline is "No tanker is needed", with no warning at all.

**7. A winter away can erase a known leak.**

- *Input:* the year, with a leak of 200 L a day throughout. The dip of 23 November is read 1 cm high, as
  246. After the dip of 276 cm on 30 November, I log 0 people for 1 December and leave. The next entry is
  today's, with 286 cm and 2 people.
- *Right:* the winter isn't learned from, since by the page's own rule nobody was logging, and the level
  rose with no rain or load. With 245 cm on 23 November, it's marked "Check this", the leak is 197 L a day,
  and the tanker is suggested for 2 May, for a low day of 5 May.
- *Seen:* the winter is learned from, and isn't marked. The loss is 0 L, "give or take 5", and "There's no
  sign of a leak since about 2 Nov 2026". The tanker is suggested for 14 July, ten weeks after the low day.
- *How often:* I ran the rules on 100 simulated years with a leak of 150 L a day, and nothing logged
  between 21 December and today. In 22, they found no sign of a leak.

**8. If the gauge is read once a week, overflow is counted as stored, and then as a leak.**

- *Input:* the year, with 4 people from 3 November. Each Tuesday's 30 mm is logged with the next Monday's
  dip. README.md asks for each rainfall, but the form's only hint is "Fallen before the dip".
- *Right:* SPEC.md says that overflow is never counted as stored or consumed. With the rain on its
  Tuesdays, each winter week is "Near full", with 2,800 L stored and 4,700 L overflowed. There's no leak,
  and the season has 13 loads.
- *Seen:* those weeks are learned from, with 7,500 L stored, 4,704 L lost and no overflow. The Outlook says
  "A steady loss of 672 L a day suggests a leak". It suggests 37 loads, most of which would have no room.

**9. The page says "There's no sign of a leak" while thousands of liters go missing each week.**

- *Input:* the year, with a leak of 500 L a day from 5 January. The dips drop from 288 to 258 cm.
- *Right:* a leak, or at least a doubt. Overflow can't explain it, since the water goes after each storm
  has filled the cistern. With no more rain, the low day is 3 April.
- *Seen:* each of the last eight weeks has −3,000 L unexplained, and is marked only "Near full". The loss
  is 0 L, "give or take 22". The Outlook doesn't mention it, and suggests the tanker for 21 June.
- *At the floor too:* keep the year's summer going until today, with its loads on Tuesdays, and let
  2,000 L a day leak from 26 January. The last five dips are 0 in spite of four loads, and 36,600 L is
  unexplained. Those weeks are marked "Ran dry", and there's still "no sign of a leak".

### For the owner to decide

The first four are in a log with a dip of 60 cm, 2 people and a roof of 125 m².

- **A wrong rain file can't be taken back.** A file in tenths of a millimeter added 730 days, with no
  question and no Undo. The corrected file then added none. Without a backup, each day has to be changed
  by hand. A station's 999.9 for "missing" is also taken as rain.
- **A second dip keeps the morning's answer about the tanker,** as README.md says. With 10,000 L "still to
  come", I replaced the dip with 160 cm once it had come. The level was 26,000 L and not 16,000.
- **Rain after the day's dip is lost.** With the overflow at 150 cm, I added an evening's 60 mm to the
  day of the dip. The level stayed at 6,000 L and not 12,000, and the load suggested for 9 March wouldn't
  fit. The form says "Fallen before the dip", but not to log later rain on the next day.
- **An order that never came is counted without a word.** With the dip on 22 February and an order for
  yesterday, the level is 13,900 L and not 3,900, and the next tanker is 4 April. Nothing asks if it came.
- **After a failed save, a tab may never save again.** Storage was full for one entry, and then another
  tab saved. With room again, the first tab still saved neither of its next two entries, and a reload lost
  all three. The banner does warn, but that tab's log lacks the other's entry, so neither has everything.
- **Undo can remove another tab's entry.** In a tab that hadn't yet heard of 20 mm logged for today, I
  logged a headcount and pressed Undo. The 20 mm went too. I had to hold the news back to see this.

### What else I tried

On 1,200 simulated logs that were kept properly and had no leak, with small cisterns, spilled loads and
poor roofs among them, the rules found no false leak, and no yield or use that was out by a fifth. They
also worked on the sample for 29 February and New Year. On the page, none of these went wrong: ten years
of daily dips with thirty of rain; a double click on Undo among several notices, and on Delete; sorting
the log and searching the bookings; "NaN" and "inf" in a rain file; full storage in a single tab; and the
Outlook on a phone. I didn't try a change of time zone, or any browser but Chromium.
