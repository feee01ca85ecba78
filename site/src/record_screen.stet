// Where an operator records a connection that was there before the app.
import calls { CallError }
import drafts
import editing { Draft }
import router
import widgets/dialog
import widgets/toasts
import ../../share/hours { spans, unbroken }
import ../../src/account
import ../../src/applying { Application }
import ../../src/connections
import ../../src/supply
import ./agreeing
import ./application_fields { ApplicationFields, FormHeading }
import ./layout { Shell }

// The form stays open, since an operator who is starting out has a whole village to enter.
view RecordScreen() at "/desk/record" in Shell {
  live line = await Server.supply.stretches()
  live is_operator = await Server.account.is_operator()
  var draft = Draft<Application>.blank()

  <FormHeading title="Record a connection">
    "For a home or a machine that's already on the line. It counts as load at once."
  </FormHeading>
  if not @is_operator {
    <p class="empty">"Only an operator can record a connection."</p>
    return
  }
  <form
    class="whole-width"
    edits={edit @draft}
    key={1}
    on.submit={
      var agreed = List<Int>()
      loop {
        _ = await Server.connections.record(form, agreed: agreed) catch refusal {
          application = @draft.value() else fail refusal
          agreed = await ask_to_record(refusal, application) else return
          continue
        }

        break
      }

      form.reset()
      toasts.show("The connection has been recorded.", kind: :success)
    }
  >
    <ApplicationFields draft={edit @draft} line={@line}>
      <button class="primary">"Record"</button>
      <button type="button" on.click={router.push("/desk?tray=connected")}>
        "Back to the desk"
      </button>
    </ApplicationFields>
    <drafts.Autosave name="application"/>
  </form>
}

// A connection that doesn't fit is recorded too, but it may be a slip, so this asks first.
fn ask_to_record(refusal: CallError, application: Application) -> List<Int>? {
  await agreeing.ask(
    refusal,
    () => await Server.connections.overloaded_hours(application),
    hours => await dialog.confirm(
      "This overloads the line: {spans(hours).map(span => unbroken(span)).join(", ")}.",
      detail: "If it's really connected, record it, so that its power isn't offered to anyone else.",
      accept: "Record it",
      decline: "Go back",
    ),
  )
}
