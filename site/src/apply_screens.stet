// The screens on which someone fills in an application.
import drafts
import editing { Draft }
import router
import widgets/dialog
import widgets/toasts
import ../../share/hours { spans, unbroken }
import ../../share/stretches { Stretch, fitting_hours, path_to }
import ../../src/account
import ../../src/applying { Application }
import ../../src/connections
import ../../src/requests
import ../../src/supply
import ./application_fields { ApplicationFields }
import ./layout { Shell }

view ApplyScreen() at "/apply" in Shell {
  live line = await Server.supply.stretches()

  <ApplyForm line={@line} earlier={none}/>
}

// Starts from a request that has been closed.
view ApplyAgainScreen(id: Text) at "/requests/{id}/again" in Shell {
  live line = await Server.supply.stretches()
  live detail = await Server.requests.one(id)

  <ApplyForm line={@line} earlier={@detail.listed.case.application}/>
}

view ApplyForm(line: [Stretch], earlier: Application?) {
  var draft = Draft<Application>.blank().preset((edit new) => {
    if earlier is some(application) { new.set(application) }
  })

  <title>"Apply for power"</title>
  <header>
    <hgroup>
      <h1>"Apply for power"</h1>
      <p>
        "Ask for all the hours that you want. If some don't fit, the operator can offer you the rest."
      </p>
    </hgroup>
  </header>
  if line.size == 1 {
    <p class="empty">
      "The operator hasn't entered any poles yet, so there's nowhere to apply for."
    </p>
    return
  }
  <form
    class="whole-width"
    edits={edit @draft}
    key={1}
    on.submit={
      id = await Server.applying.apply(form)
      form.reset()
      router.push("/requests/{id}")
    }
  >
    <ApplicationFields draft={edit @draft} line={line}>
      <button class="primary">"Send request"</button>
    </ApplicationFields>
    <drafts.Autosave name="application"/>
  </form>
}

view ChangeScreen(id: Text) at "/requests/{id}/change" in Shell {
  live line = await Server.supply.stretches()
  live detail = await Server.requests.one(id)
  var draft = Draft.of(@detail.listed.case.application)

  <title>"Change your request"</title>
  <header>
    <hgroup>
      <h1>"Change your request"</h1><p>"It keeps its place among those that are waiting."</p>
    </hgroup>
  </header>
  <form
    class="whole-width"
    edits={edit @draft}
    key={id}
    on.submit={
      await Server.applying.change(id, form)
      router.push("/requests/{id}")
    }
  >
    <ApplicationFields draft={edit @draft} line={@line}>
      <button class="primary">"Save"</button>
      <button
        type="button"
        on.click={
          form.reset()
          router.push("/requests/{id}")
        }
      >
        "Cancel"
      </button>
    </ApplicationFields>
    <drafts.Autosave name="application"/>
  </form>
}

// The form stays open, since an operator who is starting out has a whole village to enter.
view RecordScreen() at "/desk/record" in Shell {
  live line = await Server.supply.stretches()
  live is_operator = await Server.account.is_operator()
  var draft = Draft<Application>.blank()

  <title>"Record a connection"</title>
  <header>
    <hgroup>
      <h1>"Record a connection"</h1>
      <p>"For a home or a machine that's already on the line. It counts as load at once."</p>
    </hgroup>
  </header>
  if not @is_operator {
    <p class="empty">"Only an operator can record a connection."</p>
    return
  }
  <form
    class="whole-width"
    edits={edit @draft}
    key={1}
    on.submit={
      if @draft.value() is some(entered) and not await is_meant(entered, @line) { return }
      _ = await Server.connections.record(form)
      form.reset()
      toasts.show("The connection has been recorded.", kind: :success)
    }
  >
    <ApplicationFields draft={edit @draft} line={@line}>
      <button class="primary">"Record"</button>
      <button type="button" on.click={router.push("/desk?tray=connected")}>
        "Back to the desk"
      </button>
    </ApplicationFields>
    <drafts.Autosave name="application"/>
  </form>
}

// A connection that doesn't fit is recorded too, but it may be a slip, so this asks first.
fn is_meant(entered: Application, line: [Stretch]) -> Bool {
  fitting = fitting_hours(path_to(line, entered.pole), entered.watts, entered.hours)
  overloaded = entered.hours.filter(hour => not fitting.has(hour))
  overloaded.is_empty()
    or await dialog.confirm(
      "This overloads the line: {spans(overloaded).map(span => unbroken(span)).join(", ")}.",
      detail: "If it's really connected, record it, so that its power isn't offered to anyone else.",
      accept: "Record it",
      decline: "Go back",
    )
}
