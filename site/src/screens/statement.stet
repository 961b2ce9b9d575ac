// One interval's balance, as a waterfall from its opening volume to its closing one.
import ../rules/standing { Standing }
import ../rules/study { Account }
import ../words { days, full_date, liters, signed, tenths }

// A bar runs from `from` to `to`, in liters.
data Line { key name: Text, detail: Text, figure: Text, tone: HtmlName, from: Int, to: Int }

pub view Statement(account: Account) {
  live lines = lines_of(account)
  live ends = @lines.map(line => line.to)
  live highest = max(@ends.max() else 0, 1)

  // A week moves little of a cistern, so the scale leaves out the water that lay still.
  live lowest = max(2 * (@ends.min() else 0) - @highest - 1, 0)

  <ol class="statement" class.zoomed={@lowest > 0}>
    for line in @lines {
      left = max(min(line.from, line.to), @lowest)
      <li class="tone-{line.tone}">
        <div><strong>{line.name}</strong><small>{line.detail}</small></div>
        <div class="track" aria-hidden="true">
          <div
            style.left="{percent(left - @lowest, @highest - @lowest)}%"
            style.width="{percent(max(line.from, line.to) - left, @highest - @lowest)}%"
          ></div>
        </div>
        <span class="amount">{line.figure}</span>
      </li>
    }
  </ol>
  <p class="remarks muted">{remarks(account).join(" ")}</p>
}

fn percent(part: Int, whole: Int) -> F64 { F64(part * 1000 / whole) / 10.0 }

fn lines_of(account: Account) -> List<Line> {
  (interval, balance, rates) = (account.interval, account.balance, account.rates)
  flow = balance.flow
  var lines: List<Line> = [volume("Opening", full_date(interval.from.date), balance.opening)]
  add(
    edit lines,
    "Rain stored",
    "{tenths(interval.rain())} mm at {liters(rates.roof_yield)}",
    "rain",
    flow.rain_stored,
  )
  add(edit lines, "Delivered", "By tanker", "tanker", flow.delivery_stored)
  nights = interval.nights().with_noun("night", "nights")
  add(edit lines, "Used", "{nights} at {liters(rates.use_per_person)}", "people", -flow.used)
  add(
    edit lines,
    "Steady loss",
    "{days(interval.days.size)} at {liters(rates.loss)}",
    "loss",
    -flow.lost,
  )
  add(edit lines, "Unexplained", "What's left over", "plain", balance.unexplained)
  lines.push(volume("Closing", full_date(interval.to.date), balance.closing))
  lines
}

fn volume(name: Str, date: Str, amount: Int) -> Line {
  Line {
    name,
    detail: "Dipped on {date}",
    figure: liters(amount),
    tone: "water",
    from: 0,
    to: amount,
  }
}

fn add(edit lines: List<Line>, name: Str, detail: Str, tone: HtmlName, change: Int) {
  from = lines[lines.size - 1].to
  lines.push(Line { name, detail, figure: "{signed(change)} L", tone, from, to: from + change })
}

fn remarks(account: Account) -> List<Text> {
  flow = account.balance.flow
  var all = List<Text>()
  if flow.rain_overflowed > 0 {
    all.push("Another {liters(flow.rain_overflowed)} of rain overflowed, and isn't counted.")
  }

  if flow.delivery_spilled > 0 {
    all.push(
      "There seems to have been no room for {liters(flow.delivery_spilled)} of what was delivered."
    )
  }

  if flow.unmet > 0 {
    all.push("By these rates, the water fell {liters(flow.unmet)} short.")
  }

  for absence in account.interval.absences {
    (first, last) = (full_date(absence.first_date()), full_date(absence.last_date()))
    all.push("No dip or rainfall is logged from {first} to {last}.")
  }

  if account.interval.rose_by_itself() { all.push("The level rose with no rain or load logged.") }

  all.push(explanation(account.standing))
  all
}

table explanation(standing: Standing) -> Str {
  :taught                  => "The rates were learned in part from this interval."
  :brimming                => "The water was at or near the overflow, so nothing was learned from this interval."
  :brimming_with_late_rain => "Its only rain is logged on its last day, but may have fallen sooner and overflowed, so nothing was learned from this interval."
  :dry                     => "The cistern may have been empty, so nothing was learned from this interval."
  :odd                     => "This is too far out to learn from. Was a dip misread, a load not logged, or a tap left on?"
  :unlogged                => "Nobody seems to have been logging, so nothing was learned from this interval."
  :forgotten               => "This interval is over three years old, so it's no longer learned from."
}
