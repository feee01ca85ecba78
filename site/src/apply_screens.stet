// The screens on which someone fills in an application.
import drafts
import editing { Draft }
import router
import widgets/dialog
import widgets/toasts
import ../../share/connection { Connection }
import ../../share/hours { spans, unbroken }
import ../../share/overloads { not_agreed }
import ../../share/stretches { Stretch }
import ../../src/account
import ../../src/applying { Application }
import ../../src/connections
import ../../src/requests
import ../../src/supply
import ./application_fields { ApplicationFields }
import ./labels { TermsAt }
import ./layout { Shell }

view ApplyScreen() at "/apply" in Shell {
  live line = await Server.supply.stretches()

  <ApplyForm line={@line} start={none}/>
}

// Starts from a request that has been closed.
view ApplyAgainScreen(id: Text) at "/requests/{id}/again" in Shell {
  live line = await Server.supply.stretches()
  live detail = await Server.requests.one(id)

  <ApplyForm line={@line} start={@detail.listed.case.application}/>
}

// `start` is what the form is filled in with at first.
view ApplyForm(line: [Stretch], start: Application?) {
  var draft = Draft<Application>.blank().preset((edit new) => {
    if start is some(application) { new.set(application) }
  })

  <title>"Apply for power"</title>
  <header>
    <hgroup>
      <h1>"Apply for power"</h1>
      <p>
        "Ask for all the hours that you want. If some don't fit, the operator can offer you the rest."
      </p>
    </hgroup>
  </header>
  if line.size == 1 {
    <p class="empty">
      "The operator hasn't entered any poles yet, so there's nowhere to apply for."
    </p>
    return
  }
  <form
    class="whole-width"
    edits={edit @draft}
    key={1}
    on.submit={
      id = await Server.applying.apply(form)
      form.reset()
      router.push("/requests/{id}")
    }
  >
    <ApplicationFields draft={edit @draft} line={line}>
      <button class="primary">"Send request"</button>
    </ApplicationFields>
    <drafts.Autosave name="application"/>
  </form>
}

view EditRequestScreen(id: Text) at "/requests/{id}/change" in Shell {
  live line = await Server.supply.stretches()
  live detail = await Server.requests.one(id)
  var draft = Draft.of(@detail.listed.case.application)

  <title>"Change your request"</title>
  <header>
    <hgroup>
      <h1>"Change your request"</h1><p>"It keeps its place among those that are waiting."</p>
    </hgroup>
  </header>
  <form
    class="whole-width"
    edits={edit @draft}
    key={id}
    on.submit={
      await Server.applying.change(id, form)
      router.push("/requests/{id}")
    }
  >
    <ApplicationFields draft={edit @draft} line={@line} replaces={@detail.listed.earlier?.terms}>
      <button class="primary">"Save"</button>
      <button
        type="button"
        on.click={
          form.reset()
          router.push("/requests/{id}")
        }
      >
        "Cancel"
      </button>
    </ApplicationFields>
    <drafts.Autosave name="application"/>
  </form>
}

view AskForChangeScreen(id: Text) at "/requests/{id}/new-terms" in Shell {
  live line = await Server.supply.stretches()
  live detail = await Server.requests.one(id)
  live case = @detail.listed.case

  <title>"Ask for a change"</title>
  <header>
    <hgroup>
      <h1>"Ask for a change"</h1>
      <p>"A connection goes on as it is, unless its holder accepts an offer of other terms."</p>
    </hgroup>
  </header>
  if @detail.is_mine and @case.status is :connected(hours) {
    replaces = Connection {
      id,
      pole: @case.application.pole,
      watts: @case.application.watts,
      hours,
    }
    <p>
      "You now have "
      <TermsAt watts={replaces.watts} pole_name={@detail.listed.pole_name} hours={hours}/>"."
    </p>
    if @detail.open_change is some(change_id) {
      <p class="alert warning">
        <span>
          "It can have only one change waiting or offered. "
          <a href="/requests/{change_id}">"See the change"</a>
        </span>
      </p>
    }
    <AskForChangeForm line={@line} replaces={replaces} asked={@case.application}/>
  } else {
    <p class="empty">
      if @detail.is_mine {
        {@case.status.sentence()}
      } else {
        "Only its holder can ask to change a connection."
      }
      <a href="/requests/{id}">"See where it stands"</a>
    </p>
  }
}

// It starts from the hours that are connected, which may be fewer than were `asked` for.
view AskForChangeForm(line: [Stretch], replaces: Connection, asked: Application) {
  var draft = Draft<Application>.blank()
    .preset((edit new) => { new.set(Application { ..asked, hours: replaces.hours }) })

  <form
    class="whole-width"
    edits={edit @draft}
    key={replaces.id}
    on.submit={
      id = await Server.applying.ask_for_change(replaces.id, form)
      form.reset()
      router.push("/requests/{id}")
    }
  >
    <ApplicationFields draft={edit @draft} line={line} replaces={copy replaces}>
      <button class="primary">"Send request"</button>
      <button
        type="button"
        on.click={
          form.reset()
          router.push("/requests/{replaces.id}")
        }
      >
        "Cancel"
      </button>
    </ApplicationFields>
    <drafts.Autosave name="application"/>
  </form>
}

// The form stays open, since an operator who is starting out has a whole village to enter.
view RecordScreen() at "/desk/record" in Shell {
  live line = await Server.supply.stretches()
  live is_operator = await Server.account.is_operator()
  var draft = Draft<Application>.blank()

  <title>"Record a connection"</title>
  <header>
    <hgroup>
      <h1>"Record a connection"</h1>
      <p>"For a home or a machine that's already on the line. It counts as load at once."</p>
    </hgroup>
  </header>
  if not @is_operator {
    <p class="empty">"Only an operator can record a connection."</p>
    return
  }
  <form
    class="whole-width"
    edits={edit @draft}
    key={1}
    on.submit={
      var agreed = List<Int>()
      loop {
        _ = await Server.connections.record(form, agreed: agreed) catch refusal {
          if refusal.code != not_agreed { fail refusal }
          agreed = await Server.connections.overloaded_hours(form)
          if await is_meant(agreed) { continue } else { return }
        }

        break
      }

      form.reset()
      toasts.show("The connection has been recorded.", kind: :success)
    }
  >
    <ApplicationFields draft={edit @draft} line={@line}>
      <button class="primary">"Record"</button>
      <button type="button" on.click={router.push("/desk?tray=connected")}>
        "Back to the desk"
      </button>
    </ApplicationFields>
    <drafts.Autosave name="application"/>
  </form>
}

// A connection that doesn't fit is recorded too, but it may be a slip, so this asks first.
fn is_meant(overloaded: [Int]) -> Bool {
  overloaded.is_empty()
    or await dialog.confirm(
      "This overloads the line: {spans(overloaded).map(span => unbroken(span)).join(", ")}.",
      detail: "If it's really connected, record it, so that its power isn't offered to anyone else.",
      accept: "Record it",
      decline: "Go back",
    )
}
