// A box to tick for each hour of the day, which shows what's spare in it.
import ../../share/hours { clock_text, hour_text, whole_day }
import ../../share/stretches { Footprint, Stretch, spare_along }

// Only the `allowed` hours can be ticked. Until there's a `path`, nothing is known about what's
// spare. The children are the buttons that choose several hours at once.
pub view HourPicker(
  legend: Str,
  chosen: [Int],
  allowed: [Int],
  path: [Stretch],
  watts: Int,
  replaces: Footprint,
  children: view(),
  on.change: List<Int>,
) {
  <fieldset name="hours" class="picker">
    <legend>{legend}</legend>
    <div class="row shortcuts">children()</div>
    <div class="tiles">
      for hour in whole_day {
        spare = spare_along(path, hour, replaces: replaces)
        <label class="tile" class.full={not path.is_empty() and spare < max(1, watts)}>
          <input
            type="checkbox"
            aria-label={hour_text(hour)}
            checked={chosen.has(hour)}
            disabled={not allowed.has(hour)}
            on.change={on.change(whole_day.filter(it => if it == hour {
              checked
            } else {
              chosen.has(it)
            }))}
          />
          <strong>{clock_text(hour)}</strong>
          if not path.is_empty() { <small>{spare.with_commas()}</small> }
        </label>
      }
    </div>
    <small class="muted">
      "Each box is one hour, from the time that's on it."
      if not path.is_empty() {
        " The number is the watts to spare, in red if that's too few."
        if replaces.watts > 0 { " It includes the present connection's power." }
      }
    </small>
  </fieldset>
}
