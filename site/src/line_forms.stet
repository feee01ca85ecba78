// The dialogs in which an operator enters the turbine's output and the poles.
import calls { CallError }
import editing { Draft }
import widgets/dialog { Dialog }
import ../../share/stretches { Stretch, turbine }
import ../../share/watts { Output, watts_text }
import ../../src/poles { Overload, Wiring }
import ./agreeing
import ./layout { Field }

pub fn wiring_of(pole: Stretch) -> Wiring {
  Wiring { name: pole.name, fed_from: pole.fed_from() else turbine, wire_watts: pole.limit }
}

pub view OutputDialog(source: Stretch, on.close) {
  var draft = Draft.of(Output(source.limit))

  <Dialog aria-label="Turbine output" on.close={on.close()}>
    <form
      edits={edit @draft}
      key={source.id}
      on.submit={
        await Server.poles.set_output(form)
        on.close()
      }
    >
      <h2>"Turbine output"</h2>
      <p class="muted">"Enter what it can give steadily, and change it when the river does."</p>
      <Field label="Output in watts" inputmode="numeric" value={edit @draft} required autofocus/>
      <Shortfall stretch={source} limit={@draft.value() else source.limit}/>
      <Buttons label="Save" on.close={on.close()}/>
    </form>
  </Dialog>
}

pub view NewPoleDialog(feed: Stretch, on.add: Int, on.close) {
  <Dialog aria-label="Add a pole" on.close={on.close()}>
    // allow(unchecked-edit): It only adds a pole, and the feed's id is all that it's given.
    <form
      on.submit={
        id = await Server.poles.add(form)
        on.add(id)
      }
    >
      <h2>"Add a pole after {feed.name}"</h2>
      <input type="hidden" name="fed_from" value="{feed.id}"/>
      <Field label="Pole name" name="name" required autocomplete="off" autofocus/>
      <Field label="Watts that its wire can carry" name="wire_watts" inputmode="numeric" required/>
      <Buttons label="Add" on.close={on.close()}/>
    </form>
  </Dialog>
}

pub view EditPoleDialog(line: [Stretch], pole: Stretch, on.close) {
  var draft = Draft.of(wiring_of(pole))

  <Dialog aria-label="Edit pole" on.close={on.close()}>
    <form
      edits={edit @draft}
      key={pole.id}
      on.submit={
        var agreed = List<Overload>()
        loop {
          await Server.poles.change(pole.id, form, agreed: agreed) catch refusal {
            wiring = @draft.value() else fail refusal
            agreed = await ask_to_move(refusal, pole.id, wiring) else return
            continue
          }

          break
        }

        on.close()
      }
    >
      <h2>"Edit {pole.name}"</h2>
      <Field label="Pole name" value={edit @draft.name} required autofocus/>
      <label>
        "Fed from"
        <select value={edit @draft.fed_from}>
          for feed in line if not feed.route.has(pole.id) {
            <option value={feed.id}>{feed.name}</option>
          }
        </select>
      </label>
      <Field
        label="Watts that its wire can carry"
        inputmode="numeric"
        value={edit @draft.wire_watts}
        required
      />
      <Shortfall stretch={pole} limit={@draft.wire_watts.value() else pole.limit}/>
      <Buttons label="Save" on.close={on.close()}/>
    </form>
  </Dialog>
}

fn ask_to_move(refusal: CallError, id: Int, wiring: Wiring) -> List<Overload>? {
  await agreeing.ask(
    refusal,
    () => await Server.poles.overloads_after(id, wiring),
    overloads => await dialog.confirm(
      "Moving {wiring.name} overloads the line.",
      detail: overloads.map(overload_text).join(" "),
      accept: "Move it",
      decline: "Go back",
      is_destructive: true,
    ),
  )
}

fn overload_text(overload: Overload) -> Text {
  (limit, peak) = (watts_text(overload.limit), watts_text(overload.peak))
  "The wire to {overload.pole_name} has a limit of {limit}, and would carry {peak} in its busiest hour."
}

// Warns of a limit that's below what's promised, before it's saved.
view Shortfall(stretch: Stretch, limit: Int) {
  live peak = stretch.load[stretch.busiest_hour()]

  if limit < @peak {
    <p class="alert warning">
      "That's less than the {watts_text(@peak)} that's promised at the busiest hour."
    </p>
  }
}

view Buttons(label: Str, on.close) {
  <footer>
    <button class="primary">{label}</button>
    <button type="button" on.click={on.close()}>"Cancel"</button>
  </footer>
}
