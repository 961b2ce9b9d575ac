// The three rates that the log has taught, each with the points that it was learned from.
import time
import ../drawing/axes { Axes, Tick, month_ticks, round_ticks }
import ../drawing/plot { Plot }
import ../rules/evidence
import ../rules/model { Model, doubt, whole }
import ../rules/regression { Estimate }
import ../rules/study { Study }
import ../store
import ../words { full_date, liters }
import ./warning_list { water_is_missing }

pub view Findings() {
  live count = store.findings.learned.taught_by.size

  <hgroup>
    <h1>"What the log has taught"</h1>
    <p class="taught-by">
      if @count == 0 {
        "These are first guesses. They'll be replaced as you log dips."
      } else {
        "Learned from {@count.with_noun("interval", "intervals")} between dips. Each dot is one of them."
      }
    </p>
  </hgroup>
  <div class="findings">
    <Roof/>
    <Use/>
    <Loss/>
  </div>
}

view Roof() {
  live rate = store.findings.rates.roof_yield
  live area = store.book.house.roof_area
  live points = evidence.of_roof(store.findings.accounts)
  live axes = around(@points)

  <section class="panel roof tone-rain">
    <Rate
      title="The roof collects"
      estimate={store.findings.learned.model.roof_yield}
      unit="a millimeter"
    />
    <p class="meaning">
      "That's {(@rate * 100 + @area / 2) / @area}% of the rain that falls on {@area} m²."
      if @rate > @area { " Check the roof's area, and where the gauge stands." }
    </p>
    <Scatter
      caption="Liters collected, by millimeters of rain"
      axes={@axes}
      x_ticks={round_ticks(0, @axes.width / 10, most: 5)
        .map(tick => Tick { ..tick, at: tick.at * 10 })}
      points={@points}
      line={[(0, 0), (@axes.width, @axes.width * @rate / 10)]}
    />
  </section>
}

view Use() {
  live rate = store.findings.rates.use_per_person
  live points = evidence.of_use(store.findings.accounts)
  live axes = around(@points)

  <section class="panel use tone-people">
    <Rate
      title="Each person uses"
      estimate={store.findings.learned.model.use_per_person}
      unit="a day"
    />
    <p class="meaning">
      if @rate > 0 {
        "A tanker load covers about {(store.book.house.load / @rate).with_commas()} nights' stay."
      } else {
        "The level hasn't been seen to depend on who's staying."
      }
    </p>
    <Scatter
      caption="Liters used, by nights stayed"
      axes={@axes}
      x_ticks={round_ticks(0, @axes.width, most: 5)}
      points={@points}
      line={[(0, 0), (@axes.width, @axes.width * @rate)]}
    />
  </section>
}

view Loss() {
  live learned = store.findings.learned
  live first = @learned.taught_by.first()?.from.date else store.today
  live points = evidence.of_loss(store.findings.accounts, @first)
  live axes = Axes { ..around(@points), width: time.days_between(@first, store.today) }

  <section class="panel loss tone-loss">
    <Rate title="The steady loss is" estimate={@learned.model.latest_loss()} unit="a day"/>
    <p class="meaning">{about_leaks(store.findings)}</p>
    <Scatter
      caption="Liters lost a day, over time"
      axes={@axes}
      x_ticks={month_ticks(@first, @axes.width, most: 5)}
      points={@points}
      line={loss_line(@learned.model, @first, @axes.width)}
    />
  </section>
}

view Rate(title: Str, estimate: Estimate, unit: Str) {
  <div>
    <h2 class="eyebrow">{title}</h2>
    <p class="rate">
      <strong>{liters(whole(estimate))}</strong>
      " {unit}, give or take {doubt(estimate).with_commas()}"
    </p>
  </div>
}

view Scatter(caption: Str, axes: Axes, x_ticks: [Tick], points: [(Int, Int)], line: [(Int, Int)]) {
  live fitted = Axes { ..axes, high: max(axes.high, line.map(point => point.1).max() else 0) }

  if not points.is_empty() {
    <figure>
      <Plot
        label={caption}
        axes={@fitted}
        x_ticks={x_ticks}
        y_ticks={round_ticks(@fitted.low, @fitted.high, most: 5)}
      >
        <path class="dots" d={@fitted.dots(points)}/>
        <path class="trace" d={@fitted.line(line)}/>
      </Plot>
      <figcaption>{caption}</figcaption>
    </figure>
  }
}

fn around(points: [(Int, Int)]) -> Axes {
  heights = points.map(point => point.1)
  Axes {
    width: points.map(point => point.0).max() else 0,
    low: min(heights.min() else 0, 0),
    high: max(heights.max() else 0, 10),
  }
}

fn loss_line(learned: Model, first: time.Date, width: Int) -> List<(Int, Int)> {
  edges = [0] + learned.changes.map(date => max(time.days_between(first, date), 0)) + [width]
  var corners = List<(Int, Int)>()
  for period, loss in learned.losses {
    corners.push((edges[period], whole(loss)))
    corners.push((edges[period + 1], whole(loss)))
  }

  corners
}

fn about_leaks(found: Study) -> Text {
  learned = found.learned.model
  since = learned.changes.last().map(date => " since about {full_date(date)}") else ""
  match found.leak_report() {
    :likely => {
      loads = F64(365 * whole(learned.latest_loss())) / F64(store.book.house.load)
      "That suggests a leak{since}. In a year it comes to {loads.to_fixed(1)} tanker loads."
    }
    :missing(amount) => water_is_missing(amount)
    :unlikely => "There's no sign of a leak{since}."
    :unclear => "It's too soon to tell a leak from use. Dips in dry weeks, with few people here, will settle it."
  }
}
