// Warnings about what the log is missing, each with the way to mend it.
import ../rules/rain_years { LostYear }
import ../store
import ../words { full_date }

pub view Gaps() {
  live lost = rain_years.lost_to_winter(store.book, store.today)
  live has_headcount = store.book.entries.any((_, entry) => entry.household is not none)

  if not @has_headcount {
    <p class="alert warning">
      <span>
        "The log has no headcount, so only booked guests are counted. Log one under “People staying” on "
        <a href="?screen=log">"the Log screen"</a> ", even if it's 0."
      </span>
    </p>
  }
  if not @lost.is_empty() {
    <div class="alert warning lost-years">
      <div class="stack" style.--gap="0.25rem">
        for year in @lost { <p>{why_left_out(year)}</p> }
        <p>
          <a href="?screen=house">"Add a rain file"</a> ", or "
          <a href="?screen=log">"log 0 mm"</a> " once a month if it really was dry."
        </p>
      </div>
    </div>
  }
}

fn why_left_out(year: LostYear) -> Text {
  spans =
    year.silences.map(it => "from {full_date(it.first_date())} to {full_date(it.last_date())}")
  "{year.label} is left out, since no rain is logged {spans.join(", or ")}."
}
