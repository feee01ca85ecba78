// What the server saves, and the rules that it follows. Rows are held in memory, and each change is
// synced to a log on disk before the reply is sent.
import server/members
import server/private_rows { Private }
import server/saved_state { Tx }
import server/store
import ../share/status { Ending }
import ../share/watts { Output }
import ./line { Line, Pole }
import ./loads
import ./request { Deed, Event, Message, Particulars, Request }
import ./roles { Role }
import ./steps

// A form shows the message that follows each `where`.
pub type UserName = Text
  where not it.is_blank() and it.char_count() <= 100, "Enter a name of up to 100 characters."

pub type State {
  // By user id. Show these to others, and not email addresses.
  pub names: store.Table<Text, UserName> = store.Table(),
  pub output: Output = 0,
  pub poles: store.Table<Int, Pole> = store.Table(),
  pub last_pole_id: Int = 0,

  // These three go by a request's id.
  pub requests: Requests = store.Table(),
  pub particulars: store.Table<Text, Private<Particulars>> = store.Table(),
  pub history: store.Table<(Text, Text), Private<Event>> = store.Table(),
}

pub type Requests = store.Table<Text, Request, store.InMemory, RequestIndexes>

pub data RequestIndexes { applicant: store.Index<Text>, expires: store.Due }

pub RequestIndexes is store.Indexes<Text, Request> {
  fn add_keys(edit self, _id: Text, saved: Request) {
    if saved.applicant_id is some(applicant_id) { @applicant.add(applicant_id) }
    if saved.status is :offered(offer) { @expires.add(offer.expires) }
  }
}

pub fn State.line(self) -> Line { Line { output: @output, poles: @poles.all().to_map() } }

pub fn State.is_pole_in_use(self, id: Int) -> Bool {
  @requests.all().values().any(saved => saved.pole == id and saved.is_open())
}

pub fn State.add_request(edit self, edit tx: Tx, id: Str, take added: Request, deed: Deed) {
  @add_to_history(edit tx, id, added, deed, "")
  @requests.insert(id, added)
}

pub fn State.save_request(
  edit self,
  edit tx: Tx,
  id: Str,
  take edited: Request,
  deed: Deed,
  message: Message = "",
) {
  @add_to_history(edit tx, id, edited, deed, message)
  @requests.put(id, edited)
}

// Saves a request that's to count as load, or refuses if there's no room for it.
pub fn State.hold_power(
  edit self,
  edit tx: Tx,
  id: Str,
  holder: Request,
  deed: Deed,
  message: Message = "",
) {
  whole = @line()
  loads.hold(edit @requests, whole, id, holder)
  @add_to_history(edit tx, id, holder, deed, message)
  prove identical(@line(), whole)
  prove loads.has_room(@requests, @line(), holder.pole, 0, holder.status.held_hours())
}

pub fn State.close_request(
  edit self,
  edit tx: Tx,
  id: Str,
  saved: Request,
  ending: Ending,
  message: Message = "",
) {
  @save_request(edit tx, id, Request { ..saved, status: :closed(ending) }, :closed, message)
}

fn State.add_to_history(
  edit self,
  edit tx: Tx,
  id: Str,
  saved: Request,
  deed: Deed,
  message: Message,
) {
  event = Event { at: tx.now, by_id: tx.user_id, deed, status: saved.status, message }
  @history.insert((id, tx.new_id()), Private(saved.owner(), event))
}

pub State is store.Tables

pub const database = saved_state.Database<State>.new()

// Users sign in with an email address that they've shown is theirs. Their session is in a cookie.
pub const store_options: saved_state.Options = saved_state.Options {
  members: members.Options {
    token_transport: :cookie,
    names: :confirmed_emails,
    // So that an admin who leaves can be removed by another. Any admin can then demote or disable
    // the rest, so say that in your README.
    top_role: Role.admin.rank(),
  },
}

pub State is saved_state.Stored {
  keeps_members = true
  keeps_jobs = true
  staff_role = Role.operator.rank()  // The lowest rank for an export that takes `Staff`.

  // This runs after every change, whichever mutation, job or sign-up made it. If a rule is broken,
  // nothing is saved.
  fn rules(before: State, after: State, edit tx: Tx) {
    State { names, output, poles, last_pole_id: _, requests, particulars, history } = after
    is_operator = tx.role >= Role.operator.rank()

    only_own_name = names.all_changes(before.names, (member_id, _, _) => member_id == tx.user_id)
    tx.guard_rule("only an operator can set someone else's name", only_own_name or is_operator)

    is_same_line = output == before.output and poles.all_changes(before.poles, (_, _, _) => false)
    kept_line =
      tx.keeps_rule("only an operator changes the turbine or the line", is_operator or is_same_line)
    proved require kept_line

    actor = steps.Actor { id: tx.user_id, is_operator, now: tx.now }
    is_asked = requests.all_changes(
      before.requests,
      (_, was, new) => steps.is_asked_by_applicant(was, new, actor),
    )
    kept_asking = tx.keeps_rule("only the applicant says what they ask for", is_asked)
    proved require kept_asking

    is_offered = requests.all_changes(
      before.requests,
      (_, was, new) => steps.is_offered_by_operator(was, new, actor),
    )
    kept_offering =
      tx.keeps_rule("only an operator offers, and only what was asked for", is_offered)
    proved require kept_offering

    is_accepted = requests.all_changes(
      before.requests,
      (_, was, new) => steps.is_accepted_by_applicant(was, new, actor),
    )
    kept_accepting = tx.keeps_rule("only the applicant accepts an offer, in time", is_accepted)
    proved require kept_accepting

    is_fair =
      requests.all_changes(before.requests, (_, was, new) => steps.is_ended_fairly(was, new, actor))
    kept_fairness = tx.keeps_rule("nobody else ends a request or its offer", is_fair)
    proved require kept_fairness

    has_room = requests.all_changes(before.requests, (_, was, new) => {
      added = new else return true
      not steps.adds_load(was, added) or loads.is_carried(requests, after.line(), added)
    })

    kept_room = tx.keeps_rule("no new load overloads the turbine or a wire", has_room)
    proved require kept_room

    only_own_particulars =
      particulars.all_old_rows(before.particulars, row => row.owner == tx.user_id)
    tx.guard_rule("only the applicant can reword a request", only_own_particulars)

    history_is_fixed = history.all_old_rows(before.history, _ => false)
    kept_history = tx.keeps_rule("a request's history is never changed", history_is_fixed)
    proved require kept_history
  }

  // These run after every change too, and a new release tests them on all the rows that it finds.
  fn invariants(before: State, after: State, edit checks: saved_state.Checks) {
    has_same_poles = after.poles.all_changes(before.poles, (_, _, _) => false)
    checks.guard_rule(
      "every pole has a way back to the turbine",
      has_same_poles or after.line().is_joined_up(),
    )

    is_on_a_pole = after.requests.all_changes(before.requests, (_, _, new) => {
      if new is some(saved) and saved.is_open() { after.poles.has(saved.pole) } else { true }
    })

    keeps_used_poles = after.poles.all_changes(before.poles, (id, _, new) => {
      new is not none or not after.is_pole_in_use(id)
    })

    checks.guard_rule("an open request's pole is on the line", is_on_a_pole and keeps_used_poles)

    adds_no_strain = has_same_poles
      and after.output == before.output
      and after.requests.all_changes(
        before.requests,
        (_, _, new) => new?.status is not some(:offered(_) | :connected(_)),
      )
    checks.guard_rule(
      "every open offer fits",
      adds_no_strain or loads.overloaded_offer(after.requests, after.line()) is none,
    )
  }
}
