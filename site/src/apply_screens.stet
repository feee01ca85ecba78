// The screens on which a villager applies, asks for a change, or edits a request that's waiting.
import drafts
import editing { Draft }
import router
import ../../share/connection { Connection }
import ../../share/stretches { Stretch }
import ../../src/applying { Application }
import ../../src/requests
import ../../src/supply
import ./application_fields { ApplicationFields, FormHeading }
import ./labels { TermsAt }
import ./layout { Shell }

view ApplyScreen() at "/apply" in Shell {
  live line = await Server.supply.stretches()

  <ApplyPage line={@line} start={none}/>
}

// Starts from a request that has been closed.
view ApplyAgainScreen(id: Text) at "/requests/{id}/again" in Shell {
  live line = await Server.supply.stretches()
  live detail = await Server.requests.one(id)

  <ApplyPage line={@line} start={@detail.listed.case.application}/>
}

view ApplyPage(line: [Stretch], start: Application?) {
  <FormHeading title="Apply for power">
    "Ask for all the hours that you want. If some don't fit, the operator can offer you the rest."
  </FormHeading>
  if line.size == 1 {
    <p class="empty">
      "The operator hasn't entered any poles yet, so there's nowhere to apply for."
    </p>
  } else {
    <NewRequestForm line={line} start={start} replaces={none}/>
  }
}

view AskForChangeScreen(id: Text) at "/requests/{id}/new-terms" in Shell {
  live line = await Server.supply.stretches()
  live detail = await Server.requests.one(id)
  live case = @detail.listed.case

  <FormHeading title="Ask for a change">
    "A connection goes on as it is, unless its holder accepts an offer of other terms."
  </FormHeading>
  if @detail.is_mine and @case.status is :connected(hours) {
    replaces = Connection {
      id,
      pole: @case.application.pole,
      watts: @case.application.watts,
      hours,
    }
    <p>
      "You now have "
      <TermsAt watts={replaces.watts} pole_name={@detail.listed.pole_name} hours={hours}/>"."
    </p>
    if @detail.open_change is some(change_id) {
      <p class="alert warning">
        <span>
          "It can have only one change waiting or offered. "
          <a href="/requests/{change_id}">"See the change"</a>
        </span>
      </p>
    }
    // The hours that are connected may be fewer than were once asked for.
    <NewRequestForm
      line={@line}
      start={Application { ..@case.application, hours }}
      replaces={replaces}
    />
  } else {
    <p class="empty">
      if @detail.is_mine {
        {@case.status.sentence()}
      } else {
        "Only its holder can ask to change a connection."
      }
      <a href="/requests/{id}">"See where it stands"</a>
    </p>
  }
}

// Applies for power, or asks for a change if there's a connection that it `replaces`. `start` is
// what it's filled in with at first.
view NewRequestForm(line: [Stretch], start: Application?, replaces: Connection?) {
  var draft = Draft<Application>.blank().preset((edit new) => {
    if start is some(application) { new.set(application) }
  })

  <form
    class="whole-width"
    edits={edit @draft}
    key={replaces?.id else "1"}
    on.submit={
      check_fields(form)
      id = match replaces {
        some(connection) => await Server.applying.ask_for_change(connection.id, form)
        none => await Server.applying.apply(form)
      }

      form.reset()
      router.push("/requests/{id}")
    }
  >
    <ApplicationFields draft={edit @draft} line={line} replaces={replaces}>
      <button class="primary">"Send request"</button>
      if replaces is some(connection) { <CancelButton request_id={connection.id}/> }
    </ApplicationFields>
    <drafts.Autosave name="application"/>
  </form>
}

// Passing `form` here checks its fields before a call is chosen. If it were only read in a branch,
// a pole that has been removed would get "This is required." and not "Choose one of the options."
fn check_fields(_application: Application) {}

// This has a form of its own, since its draft has to follow what's saved.
view EditRequestScreen(id: Text) at "/requests/{id}/change" in Shell {
  live line = await Server.supply.stretches()
  live detail = await Server.requests.one(id)
  var draft = Draft.of(@detail.listed.case.application)

  <FormHeading title="Change your request">
    "It keeps its place among those that are waiting."
  </FormHeading>
  <form
    class="whole-width"
    edits={edit @draft}
    key={id}
    on.submit={
      await Server.applying.change(id, form)
      router.push("/requests/{id}")
    }
  >
    <ApplicationFields draft={edit @draft} line={@line} replaces={@detail.listed.earlier?.terms}>
      <button class="primary">"Save"</button>
      <CancelButton request_id={id}/>
    </ApplicationFields>
    <drafts.Autosave name="application"/>
  </form>
}

// Throws away the draft of the form that it's in, and goes back to the request.
view CancelButton(request_id: Str) {
  <button
    type="button"
    on.click={
      form.reset()
      router.push("/requests/{request_id}")
    }
  >
    "Cancel"
  </button>
}
