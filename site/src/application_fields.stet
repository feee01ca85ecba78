// The fields of an application, beside a chart that follows them as they're filled in.
import editing { Draft }
import ../../share/connection { Connection }
import ../../share/hours { between, whole_day }
import ../../share/purpose { Purpose }
import ../../share/stretches { Stretch, fitting_hours, path_to, shown_footprint }
import ../../share/watts { Watts, watts_text }
import ../../src/applying { Application, Title }
import ./fit_panel { FitPanel }
import ./hour_picker { HourPicker }
import ./labels { PurposeIcon }
import ./layout { Field }

// Few people know their watts, so these give them somewhere to start.
data Example { purpose: Purpose, title: Title, watts: Watts, hours: List<Int> }

const examples: List<Example> = [
  Example {
    purpose: :home,
    title: "House lights",
    watts: 100,
    hours: between(5, 7) + between(17, 22),
  },
  Example {
    purpose: :home,
    title: "Rice cooker",
    watts: 700,
    hours: between(8, 9) + between(18, 19),
  },
  Example { purpose: :mill, title: "Rice huller", watts: 2_200, hours: between(9, 16) },
  Example { purpose: :mill, title: "Flour mill", watts: 3_700, hours: between(9, 16) },
  Example { purpose: :welding, title: "Arc welder", watts: 3_000, hours: between(10, 17) },
  Example { purpose: :shop, title: "Shop fridge", watts: 200, hours: whole_day },
  Example { purpose: :other, title: "Water pump", watts: 750, hours: between(13, 15) },
]

// Goes above the form. The children say what it's for.
pub view FormHeading(title: Str, children: view()) {
  <title>{title}</title>
  <header><hgroup><h1>{title}</h1><p>children()</p></hgroup></header>
}

// `replaces` is the connection that this would change. The children are the form's buttons.
pub view ApplicationFields(
  edit draft: Draft<Application>,
  line: [Stretch],
  replaces: Connection? = none,
  children: view(),
) {
  live path = if @draft.pole.value() is some(pole) { path_to(line, pole) } else { [] }
  live watts: Int = @draft.watts.value() else 0
  live hours = @draft.hours.value() else []
  live footprint = shown_footprint(line, replaces)
  live fitting = if @watts > 0 {
    fitting_hours(@path, @watts, @hours, replaces: @footprint)
  } else {
    []
  }

  <div class="application">
    <div class="stack">
      <PurposeFields draft={edit @draft}/>
      <div class="pair">
        <div>
          <label>
            "Pole"
            <select value={edit @draft.pole} required>
              <option value="">"Choose the nearest"</option>
              for pole in line.sorted_by(it => it.name.lower_ascii()) if not pole.is_turbine() {
                <option value={pole.id}>{pole.name}</option>
              }
            </select>
          </label>
        </div>
        <Field label="Power in watts" inputmode="numeric" value={edit @draft.watts} required/>
      </div>
      <HourPicker
        legend="Hours of use"
        chosen={@hours}
        allowed={whole_day}
        path={@path}
        watts={@watts}
        replaces={@footprint}
        on.change={@draft.hours.set(value)}
      >
        for (label, span) in [
          ("All day", whole_day),
          ("Daytime", between(9, 17)),
          ("Evening", between(17, 22)),
          ("Clear", []),
        ]
            key label {
          <button type="button" class="small" on.click={@draft.hours.set(span)}>{label}</button>
        }
        <button
          type="button"
          class="small"
          disabled={not (0 < @fitting.size < @hours.size)}
          on.click={@draft.hours.set(@fitting)}
        >
          "Keep those that fit"
        </button>
      </HourPicker>
    </div>
    <aside class="stack">
      if @path.is_empty() {
        <p class="empty">"Choose a pole to see which hours have room."</p>
      } else {
        <FitPanel path={@path} watts={@watts} hours={@hours} replaces={@footprint}/>
      }
    </aside>
    <div class="stack">
      <Field label="Phone (optional)" type="tel" value={edit @draft.phone}/>
      <div><label>"Note (optional)" <textarea value={edit @draft.note}></textarea></label></div>
      <footer class="row">children()</footer>
    </div>
  </div>
}

view PurposeFields(edit draft: Draft<Application>) {
  fn fill_in(example: Example) {
    @draft.title.set(example.title)
    @draft.watts.set(example.watts)
    @draft.hours.set(example.hours)
  }

  <fieldset class="purposes">
    <legend>"What is the power for?"</legend>
    for purpose in Purpose.all {
      <label>
        <input type="radio" name="purpose" value={purpose} checked={edit @draft.purpose}/>
        <PurposeIcon purpose={purpose}/>
        {purpose.label}
      </label>
    }
  </fieldset>
  <div>
    <Field label="Short description" value={edit @draft.title} required autocomplete="off"/>
    <p class="row examples">
      <span class="muted">"Or start from:"</span>
      for example in examples if @draft.purpose.value() == example.purpose key example.title {
        <button type="button" class="link" on.click={fill_in(example)}>
          "{example.title}, {watts_text(example.watts)}"
        </button>
      }
    </p>
  </div>
}
