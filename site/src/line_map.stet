// A map of the line, like a railway's, with each wire colored by how full it is in one hour.
import icons { Icon }
import extra/zoomable { Zoomable }
import ../../share/hours { hour_text }
import ../../share/stretches { Stretch }
import ../../share/watts { watts_text }
import ./labels { HoursText }

const column_width = 150
const row_height = 76

data Point { x: Int, y: Int }

table Strain | label: Str {
  easy       | "Under 80%"
  tight      | "80% to full"
  over       | "Overloaded"
}

table strain_of(percent: Int) -> Strain {
  0..=79   => :easy
  80..=100 => :tight
  else     => :over
}

pub view LineMap(line: [Stretch]) {
  var chosen_hour: Int? = none
  live hour = @chosen_hour else line[0].busiest_hour()
  live points = lay_out(line)
  live width = (@points.values().map(point => point.x).max() else 0) + column_width / 2
  live height = (@points.values().map(point => point.y).max() else 0) + row_height / 2

  <div class="row controls">
    <label>
      <strong><HoursText hours={[@hour]}/></strong>
      <input
        type="range"
        aria-label="Hour"
        aria-valuetext={hour_text(@hour)}
        min="0"
        max="23"
        value={@hour}
        on.input={@chosen_hour = value}
      />
    </label>
    for strain in Strain.all { <span class="key {strain.name}">{strain.label}</span> }
  </div>
  <Zoomable label="Map of the line" class="map" most={max(3.0, F64(max(@width, @height)) / 200.0)}>
    <svg class="drawing" viewBox="0 0 {@width} {@height}" style.max-width="{@width * 6 / 5}px">
      // Every wire is drawn before any pole, so that none covers one.
      for stretch in line.reversed() {
        from = @points.get(stretch.fed_from() else continue) else continue
        to = @points.get(stretch.id) else continue
        <path class="wire {strain_of(stretch.percent_used(@hour)).name}" d={wire(from, to)}/>
      }
      for stretch in line {
        at = @points.get(stretch.id) else continue
        <Stop stretch={stretch} at={at} hour={@hour}/>
      }
    </svg>
  </Zoomable>
}

view Stop(stretch: Stretch, at: Point, hour: Int) {
  live usage = "{stretch.load[hour].with_commas()} of {watts_text(stretch.limit)}"

  <g class="stop {strain_of(stretch.percent_used(hour)).name}" transform="translate({at.x} {at.y})">
    <a href="/line?pole={stretch.id}" aria-label="{stretch.name}: {@usage}">
      if stretch.is_turbine() {
        <circle r="14"/>
        <Icon name={icons.fan} x="-9" y="-9" width="18" height="18"/>
      } else {
        <circle r="7"/>
      }
      <text class="name" y="-20">{shortened(stretch.name)}</text>
      <text class="usage" y="28">{@usage}</text>
    </a>
  </g>
}

// A pole is one column after its feed. The first branch goes straight on, and each other one starts
// a new row, which works because `line` lists a whole branch before the next.
fn lay_out(line: [Stretch]) -> Map<Int, Point> {
  var points = Map<Int, Point>(), row = 0
  for i, stretch in line {
    if i > 0 and stretch.fed_from() != line[i - 1].id { row += 1 }
    points[stretch.id] = Point {
      x: stretch.route.size * column_width - column_width / 2,
      y: row * row_height + row_height / 2,
    }
  }

  points
}

// A branch leaves between two columns, clear of their labels.
fn wire(from: Point, to: Point) -> Text {
  if from.y == to.y { return "M{from.x} {from.y}H{to.x}" }
  bend = from.x + column_width / 2 - 10
  "M{from.x} {from.y}H{bend}q10 0 10 10V{to.y - 10}q0 10 10 10H{to.x}"
}

fn shortened(name: Str) -> Text {
  if name.char_count() <= 18 { return name }
  var start = ""
  for letter in name.chars {
    if start.char_count() < 17 { start.push_char(letter) }
  }

  "{start}…"
}
