// A stretch's load in each hour of the day, against its limit.
import widgets/list_keys
import ../../share/hours { clock_text, hour_text, whole_day }
import ../../share/stretches { Footprint, Stretch }
import ../../share/watts { watts_text }

// A load that isn't promised yet, to draw on top. `fitting` has those of its hours that the whole
// way to its pole can carry, and `replaces` is the connection that it would replace.
pub data Proposal {
  watts: Int = 0,
  hours: List<Int> = [],
  fitting: List<Int> = [],
  replaces: Footprint = Footprint {},
}

// What it would add to a stretch's load.
fn Proposal.added(self, stretch: Stretch, hour: Int) -> Int {
  if @hours.has(hour) { max(0, @watts - @replaces.on(stretch.id, hour)) } else { 0 }
}

// How one of a proposal's hours fares on the stretch that's charted.
table Fit   | class: Literal | sentence: Str {
  fits      | "fits"         | "It fits."
  too_much  | "too-much"     | "It doesn't fit."
  elsewhere | "elsewhere"    | "It's blocked elsewhere."
}

fn Proposal.fit(self, stretch: Stretch, hour: Int) -> Fit {
  if @fitting.has(hour) { return :fits }
  if stretch.blocked_hours(@watts, [hour], @replaces).is_empty() { :elsewhere } else { :too_much }
}

pub view LoadChart(stretch: Stretch, proposal: Proposal = Proposal {}) {
  // Tab stops at this hour's bar, and the arrow keys go to the others.
  var current: Size = 0
  live tallest =
    whole_day.map(hour => stretch.load[hour] + proposal.added(stretch, hour)).max() else 0
  live ticks = scale(max(@tallest, stretch.limit))
  live top = @ticks[@ticks.size - 1]

  fn go(move: list_keys.Move) {
    @current = list_keys.item_after(move, @current, 24, :stop, _ => true) else never
    Window.focus("bar-{@current}")
  }

  <figure class="chart" aria-label="Load on {stretch.phrase()}, hour by hour">
    <div
      class="plot"
      on.keydown={
        move = list_keys.move_for(event.key, :row) else return
        event.prevent_default()
        go(move)
      }
    >
      for tick in @ticks {
        <div class="tick" style.bottom="{percent(tick, @top)}%">
          <span>{tick.with_commas()}</span>
        </div>
      }
      for hour in whole_day {
        <Bar
          stretch={stretch}
          proposal={proposal}
          hour={hour}
          top={@top}
          id="bar-{hour}"
          tabindex={if hour == @current { 0 } else { -1 }}
          on.focus={@current = hour}
        />
      }
      <div class="limit" style.bottom="{percent(stretch.limit, @top)}%">
        <span>"Limit {watts_text(stretch.limit)}"</span>
      </div>
    </div>
    <HourLabels/>
    <Legend stretch={stretch} proposal={proposal}/>
  </figure>
}

pub view HourLabels() {
  <div class="hours" aria-hidden="true">
    for hour in whole_day if hour % 3 == 0 { <span>{clock_text(hour)}</span> }
  </div>
}

view Bar(stretch: Stretch, proposal: Proposal, hour: Int, top: Int, ...div) {
  live offered = stretch.offered[hour]
  live description = describe(stretch, proposal, hour)

  <div
    class="bar"
    data-hour={hour}
    role="img"
    aria-label={@description}
    data-tip={@description}
    ...
  >
    <i
      class={if stretch.spare(hour) < 0 { "overloaded" } else { "connected" }}
      style.height="{percent(stretch.load[hour] - @offered, top)}%"
    ></i>
    if @offered > 0 {
      <i class="offered" style.height="{percent(@offered, top)}%"></i>
    }
    if proposal.hours.has(hour) {
      <i
        class.adds-nothing={proposal.added(stretch, hour) == 0}
        class={proposal.fit(stretch, hour).class}
        style.height="{percent(proposal.added(stretch, hour), top)}%"
      ></i>
    }
  </div>
}

view Legend(stretch: Stretch, proposal: Proposal) {
  <figcaption>
    <span><i class="connected"></i>"Connected"</span>
    <span><i class="offered"></i>"Held for open offers"</span>
    if not stretch.overloaded_hours().is_empty() {
      <span><i class="overloaded"></i>"Overloaded"</span>
    }
    if proposal.watts > 0 {
      <span><i class="fits"></i>"New load fits"</span>
      <span><i class="too-much"></i>"Doesn't fit"</span>
    }
    if proposal.hours.any(hour => proposal.fit(stretch, hour) is :elsewhere) {
      <span><i class="elsewhere"></i>"Blocked elsewhere"</span>
    }
  </figcaption>
}

fn describe(stretch: Stretch, proposal: Proposal, hour: Int) -> Text {
  (offered, spare) = (stretch.offered[hour], stretch.spare(hour))
  var text = "{hour_text(hour)}: {watts_text(stretch.load[hour] - offered)} connected"
  if offered > 0 { text.add(", {watts_text(offered)} held") }
  text.add(if spare < 0 { ", {watts_text(-spare)} over" } else { ", {watts_text(spare)} spare" })
  if proposal.hours.has(hour) { text.add(". {proposal.fit(stretch, hour).sentence}") }

  text
}

// Round numbers from 0 to just above `most`.
fn scale(most: Int) -> List<Int> {
  var unit = 10
  while unit * 30 <= most { unit *= 10 }
  step = [unit, 2 * unit, 5 * unit].first_where(it => it * 6 > most) else never
  List.filled_by(most / step + 2, i => i * step)
}

fn percent(watts: Int, top: Int) -> F64 { F64(watts * 10_000 / top) / 100.0 }

expect scale(0) == [0, 10]
expect scale(4_000) == [0, 1_000, 2_000, 3_000, 4_000, 5_000]
expect scale(29_999) == [0, 5_000, 10_000, 15_000, 20_000, 25_000, 30_000]
