// Shows which hours of a new load fit, and what's in the way of the rest.
import icons { Icon }
import ../../share/hours { hour_text, whole_day }
import ../../share/stretches { Footprint, Stretch, bottleneck, fitting_hours }
import ../../share/watts { watts_text }
import ./labels { HoursText }
import ./load_chart { LoadChart, Proposal }

// A longer way than this shows only its tightest stretches, until someone asks for the rest.
const usual_rows = 6

// `path` goes from the turbine to the pole. `watts` is 0 until it's known. `replaces` is the
// connection that the load would replace.
pub view FitPanel(path: [Stretch], watts: Int, hours: [Int], replaces: Footprint) {
  var chosen_id: Int? = none
  var shows_all = false
  live proposal = propose(path, watts, hours, replaces)
  live tightest =
    path.sorted_by(stretch => stretch.least_room(hours, replaces)).map(stretch => stretch.id)
  live rows = path.filter(stretch => @shows_all or (@tightest.find(stretch.id) else 0) < usual_rows)

  shown = path.first_where(stretch => stretch.id == @chosen_id)
    else bottleneck(path, hours, replaces: replaces)
    else return

  if @proposal.watts > 0 { <Verdict path={path} proposal={@proposal}/> }
  <h3>"Load on {shown.phrase()}"</h3>
  <LoadChart stretch={shown} proposal={@proposal}/>
  if replaces.watts > 0 {
    <p class="muted">
      "The chart adds only what's above the present connection. What's spare below includes its power."
    </p>
  }
  <h3>"On the way to {path[path.size - 1].name}"</h3>
  <div class="way">
    for stretch in @rows {
      <button
        type="button"
        class="plain"
        aria-label="Chart {stretch.phrase()}"
        aria-pressed={stretch.id == shown.id}
        on.click={@chosen_id = stretch.id}
      >
        <Strip stretch={stretch} proposal={@proposal}/>
      </button>
    }
    if @rows.size < path.size {
      <button type="button" class="link" on.click={@shows_all = true}>
        "Show all {path.size} stretches"
      </button>
    }
  </div>
}

fn propose(path: [Stretch], watts: Int, hours: [Int], replaces: Footprint) -> Proposal {
  if watts < 1 or hours.is_empty() { return Proposal { replaces } }
  Proposal {
    watts,
    hours,
    fitting: fitting_hours(path, watts, hours, replaces: replaces),
    replaces,
  }
}

view Verdict(path: [Stretch], proposal: Proposal) {
  live refused = proposal.hours.filter(hour => not proposal.fitting.has(hour))
  live others = fitting_hours(path, proposal.watts, whole_day, replaces: proposal.replaces)
    .filter(hour => not proposal.hours.has(hour))

  if @refused.is_empty() {
    <div class="verdict alert success" role="status">
      <Icon name={icons.circle_check}/>
      <p><strong>"Every hour fits: "<HoursText hours={proposal.fitting}/>"."</strong></p>
    </div>
  } else {
    <div
      class="verdict alert"
      class.danger={proposal.fitting.is_empty()}
      class.warning={not proposal.fitting.is_empty()}
      role="status"
    >
      <Icon name={icons.clock_alert}/>
      <div>
        <p><strong><Headline proposal={proposal}/></strong></p>
        for stretch in path {
          blocked = stretch.blocked_hours(proposal.watts, proposal.hours, proposal.replaces)
          if blocked.is_empty() { continue }
          <p>
            if stretch.is_turbine() { "The turbine" } else { "The wire to {stretch.name}" }
            " blocks "<HoursText hours={blocked}/>"."
          </p>
        }
        if not @others.is_empty() {
          <p>"There's also room: "<HoursText hours={@others}/>"."</p>
        }
      </div>
    </div>
  }
}

view Headline(proposal: Proposal) {
  live count = proposal.fitting.size

  if @count == 0 {
    "None of these hours fit."
  } else {
    "{@count} of {proposal.hours.size} hours {if @count == 1 { "fits" } else { "fit" }}: "
    <HoursText hours={proposal.fitting}/>
    "."
  }
}

// Marks the hours in which this one stretch could or couldn't carry the load.
view Strip(stretch: Stretch, proposal: Proposal) {
  live least = stretch.least_room(
    if proposal.watts > 0 { proposal.hours } else { whole_day },
    proposal.replaces,
  )

  <span class="label">
    <strong>
      if stretch.is_turbine() { "Turbine" } else { "Wire to {stretch.name}" }
    </strong>
    <span class="muted">"{watts_text(max(0, @least))} spare at worst"</span>
  </span>
  <span class="day-strip">
    for hour in whole_day {
      (is_needed, room) = (proposal.hours.has(hour), stretch.room(hour, proposal.replaces))
      <i
        class.fits={is_needed and proposal.watts <= room}
        class.too-much={is_needed and proposal.watts > room}
        data-tip="{hour_text(hour)}: {watts_text(max(0, room))} spare"
      ></i>
    }
  </span>
}
