// The house, with its cistern cut open to scale.
import ../rules/cistern { Cistern, Liters }
import ../rules/logbook { House }

const center = 150.0
const floor = 372.0
const tallest = 184.0
const widest = 236.0
const labels_x = 300.0
const label_height = 33.0

// `level` is none while there's no dip to go by.
pub view Section(house: House, level: Liters?) {
  live frame = Frame.of(house.cistern)
  live depth = house.cistern.depth_holding(level else 0)

  <svg class="section" viewBox="0 0 440 400" role="img" aria-label="The cistern in cross-section">
    <Scenery/>
    <path class="pipe" d="M206 96h8v72H{center + 6.0}V{@frame.y(F64(house.cistern.height))}"/>
    <path class="wall" d={@frame.outline(house.cistern.height)}/>
    <path class="hollow" d={@frame.outline(house.cistern.height)}/>
    if @depth > 0 {
      <path class="water" d={@frame.outline(@depth)}/>
      <path
        class="deep"
        d={@frame.outline(min(@depth, house.cistern.depth_holding(house.reserve)))}
      />
    }
    <path class="dipstick" d="M{center - 6.0} {floor}V146"/>
    for mark in marks(house, level, @frame) key mark.name {
      <g class="mark tone-{mark.tone}">
        <path d={@frame.leader(mark)}/>
        <text x={labels_x + 4.0} y={mark.label_y - 3.0}>"{mark.name} "</text>
        <text class="figure" x={labels_x + 4.0} y={mark.label_y + 12.0}>"{mark.depth} cm"</text>
      </g>
    }
  </svg>
}

view Scenery() {
  <rect class="sky" width="440" height="160"/>
  <circle class="sun" cx="376" cy="46" r="20"/>
  <path class="far-island" d="M300 124q26-22 46-13t34-6 44 19z"/>
  <rect class="sea" y="123" width="440" height="40"/>
  <path class="ripple" d="M340 134h22m14 8h30m-58 6h14"/>
  <path class="rock" d="M0 146q30 8 60 8h210q40 0 70 5t100 3v238H0z"/>
  <path class="shade" d="M70 156V62q0-5 5-5h58q5 0 5 5v94z"/>
  <path class="house" d="M62 156V62q0-5 5-5h54q5 0 5 5v28h76q5 0 5 5v61z"/>
  <path class="house" d="M76 57V42q0-3 3-3h6q3 0 3 3v15z"/>
  <path class="paint" d="M84 156v-28a11 11 0 0 1 22 0v28zM85 74h20v22H85zM164 110h24v22h-24z"/>
  <path class="glazing" d="M95 74v22M176 110v22M95 118v38"/>
  <path class="stem" d="M56 156q-5-30 5-58"/>
  <path class="blossom" d="M58 98h0m9-7h0m-16 18h0m13 1h0m-8 12h0m17-21h0"/>
  <path class="cypress" d="M244 156q-13-30 0-76 13 46 0 76z"/>
}

// Maps centimeters to the drawing. A very flat or narrow cistern is stretched so that it can be
// read.
data Frame { cistern: Cistern, across: F64, up: F64 }

fn Frame.of(cistern: Cistern) -> Frame {
  height = F64(cistern.height)
  width = max(cistern.width_at(0.0), max(cistern.width_at(height / 2.0), cistern.width_at(height)))
  scale = min(widest / width, tallest / height)
  Frame { cistern, across: max(scale, 60.0 / width), up: max(scale, 110.0 / height) }
}

fn Frame.y(self, level: F64) -> F64 { floor - level * @up }
fn Frame.half_width(self, level: F64) -> F64 { @cistern.width_at(level) * @across / 2.0 }

// Returns the outline of all that's below this depth.
fn Frame.outline(self, depth: Int) -> Text {
  levels = List.filled_by(65, i => F64(depth) * F64(i) / 64.0)
  right = levels.map(level => point(center + @half_width(level), @y(level)))
  left = levels.reversed().map(level => point(center - @half_width(level), @y(level)))
  "M{(right + left).join("L")}z"
}

fn Frame.leader(self, mark: Mark) -> Text {
  level = F64(mark.depth)
  start = point(center - @half_width(level), @y(level))
  "M{start}H{labels_x - 22.0}L{point(labels_x - 2.0, mark.label_y)}"
}

fn point(x: F64, y: F64) -> Text { "{x.to_fixed(1)} {y.to_fixed(1)}" }

data Mark { name: Text, tone: HtmlName, depth: Int, label_y: F64 = 0.0 }

fn marks(house: House, level: Liters?, frame: Frame) -> List<Mark> {
  cistern = house.cistern
  var all: List<Mark> = [
    Mark { name: "Overflow", tone: "plain", depth: cistern.height },
    Mark { name: "Reserve", tone: "loss", depth: cistern.depth_holding(house.reserve) },
  ]

  if Liters.of(cistern.capacity() - house.load) is some(highest) {
    all.push(Mark {
      name: "A load fits up to",
      tone: "tanker",
      depth: cistern.depth_holding(highest),
    })
  }

  if level is some(liters) {
    all.push(Mark { name: "Today, about", tone: "water", depth: cistern.depth_holding(liters) })
  }

  all.sort_by(mark => mark.depth)
  spread_labels(edit all, frame)
  all
}

// Each label sits by its line, unless its neighbors or the ground leave no room there.
fn spread_labels(edit all: List<Mark>, frame: Frame) {
  var lowest = floor + 6.0
  for i in 0..all.size {
    highest = 186.0 + label_height * F64(all.size - 1 - i)
    all[i].label_y = max(min(frame.y(F64(all[i].depth)), lowest), highest)
    lowest = all[i].label_y - label_height
  }
}
