// What the server saves, and the rules that it follows. Rows are held in memory, and each
// transaction is synced to a log on disk before the reply is sent.
part saving

import server/members
import server/private_rows { Private }
import server/saved_state { Tx }
import server/store
import ../share/status { Ending, Offer }
import ../share/watts { Output }
import ./entries
import ./line { Line, Pole }
import ./open_offers
import ./quotas
import ./replacing
import ./request { Deed, Event, Message, Particulars, Request }
import ./roles { Role }
import ./room
import ./steps
import ./valid

// A form shows the message that follows each `where`.
pub type UserName = Text
  where not it.is_blank() and it.char_count() <= 100, "Enter a name of up to 100 characters."

pub type State {
  // By user id. Show these to others, and not email addresses.
  pub names: store.Table<Text, UserName> = store.Table(),
  pub output: Output = 0,
  pub poles: store.Table<Int, Pole> = store.Table(),
  pub last_pole_id: Int = 0,

  // These three go by a request's id.
  pub requests: Requests = store.Table(),
  pub particulars: store.Table<Text, Private<Particulars>> = store.Table(),
  pub history: store.Table<(Text, Text), Private<Event>> = store.Table(),
}

pub type Requests = store.Table<Text, Request, store.InMemory, RequestIndexes>

pub data RequestIndexes {
  applicant: store.Index<Text>,
  applied: store.Index<(Text, Int)>,  // by applicant and day
  would_replace: store.Index<Text>,   // the open changes, by their connection
  expires: store.Due,
}

pub RequestIndexes is store.Indexes<Text, Request> {
  fn add_keys(edit self, _id: Text, saved: Request) {
    if saved.applicant_id is some(applicant_id) {
      @applicant.add(applicant_id)
      if not saved.is_assigned { @applied.add((applicant_id, quotas.day_of(saved.made))) }
    }

    if saved.would_replace() is some(replaces) { @would_replace.add(replaces.id) }
    if saved.status is :offered(offer) { @expires.add(offer.expires) }
  }
}

pub fn State.line(self) -> Line {
  claim result.output == @output
  claim every id: Int { result.poles.get(id) == @poles.row(id) }

  Line { output: @output, poles: @poles.all().to_map() }
}

pub fn State.is_pole_in_use(self, id: Int) -> Bool {
  claim result == any key: Text {
    @requests.row(key) is some(saved) and saved.pole == id and saved.status is not :closed(_)
  }

  @requests.all().values().any(saved => saved.pole == id and not saved.is_closed())
}

pub State is store.Tables

pub const database = saved_state.Database<State>.new()

// Users sign in with an email address that they've shown is theirs. Their session is in a cookie.
pub const store_options: saved_state.Options = saved_state.Options {
  members: members.Options {
    token_transport: :cookie,
    names: :confirmed_emails,
    // So that an admin who leaves can be removed by another.
    top_role: Role.admin.rank(),
  },
  // Each save's reply is kept for a day, even if it changed nothing.
  max_idempotency_keys_per_caller: 5_000,
}

pub State is saved_state.Stored {
  keeps_members = true
  keeps_jobs = true
  staff_role = Role.operator.rank()  // The lowest rank for an export that takes `Staff`.

  // This runs after every transaction, whichever mutation, job or sign-up made it. If a rule is
  // broken, nothing is saved. Each `proved require` shows that none can break the rule above it.
  fn rules(before: State, after: State, edit tx: Tx) {
    State { names, output: _, poles: _, last_pole_id: _, requests, particulars, history } = after
    is_operator = tx.role >= Role.operator.rank()

    only_own_name = names.all_changes(before.names, (member_id, _, _) => member_id == tx.user_id)
    kept_names =
      tx.keeps_rule("only an operator can set someone else's name", only_own_name or is_operator)
    proved require kept_names

    may_change_line = is_operator or has_same_line(before, after)
    kept_line = tx.keeps_rule("only an operator changes the turbine or the line", may_change_line)
    proved require kept_line

    actor = steps.Actor { id: tx.user_id, is_operator, now: tx.now }
    is_asked = requests.all_changes(
      before.requests,
      (_, was, new) => steps.is_asked_by_applicant(was, new, actor),
    )
    kept_asking = tx.keeps_rule("only the applicant says what they ask for", is_asked)
    proved require kept_asking

    is_offered = requests.all_changes(
      before.requests,
      (_, was, new) => steps.is_offered_by_operator(was, new, actor),
    )
    kept_offering =
      tx.keeps_rule("only an operator offers, and only what was asked for", is_offered)
    proved require kept_offering

    can_be_accepted = requests.all_changes(before.requests, (_, was, new) => {
      saved = new else return true
      is_new_offer = saved.status is :offered(_) and was?.status != saved.status
      not is_new_offer or tx.members.get(saved.owner())?.disabled != true
    })

    kept_accounts = tx.keeps_rule("no offer is made to a disabled account", can_be_accepted)
    proved require kept_accounts

    has_account = requests.all_changes(before.requests, (_, was, new) => {
      holder_id = new?.applicant_id else return true
      is_new_holder = was is some(saved) and saved.applicant_id != holder_id
      not is_new_holder or tx.members.get(holder_id)?.disabled == false
    })

    kept_holders =
      tx.keeps_rule("a connection is only given to an account that isn't disabled", has_account)
    proved require kept_holders

    is_accepted = requests.all_changes(
      before.requests,
      (_, was, new) => steps.is_accepted_by_applicant(was, new, actor),
    )
    kept_accepting = tx.keeps_rule("only the applicant accepts an offer, in time", is_accepted)
    proved require kept_accepting

    is_fair =
      requests.all_changes(before.requests, (_, was, new) => steps.is_ended_fairly(was, new, actor))
    kept_fairness = tx.keeps_rule("nobody else ends a request or its offer", is_fair)
    proved require kept_fairness

    differs =
      requests.all_changes(before.requests, (_, was, new) => replacing.is_for_other_terms(was, new))
    kept_differing = tx.keeps_rule("a change is for other terms than the present ones", differs)
    proved require kept_differing

    move_together = requests.all_changes(
      before.requests,
      (id, _, _) => replacing.moves_with_its_pair(before.requests, requests, id),
    )
    kept_pairs = tx.keeps_rule("a change and its connection move on together", move_together)
    proved require kept_pairs

    has_room = requests.all_changes(before.requests, (_, was, new) => {
      added = new else return true
      if steps.is_recording(was, new) { return true }
      not steps.adds_load(was, added) or room.is_carried(requests, after.line(), added)
    })

    kept_room = tx.keeps_rule("no offer overloads the turbine or a wire", has_room)
    proved require kept_room

    is_reworded = particulars.all_changes(before.particulars, (id, _, new) => {
      saved = before.requests.get(id) else return true
      new is not none and saved.applicant_id == tx.user_id and saved.status is :waiting
    })

    kept_wording =
      tx.keeps_rule("only the applicant can reword a request, while it's waiting", is_reworded)
    proved require kept_wording

    history_is_fixed = history.all_old_rows(before.history, _ => false)
    kept_history = tx.keeps_rule("a request's history is never changed", history_is_fixed)
    proved require kept_history

    // A private row is opened for its owner, so one with the wrong owner would be a leak.
    have_right_owner = particulars.all_changes(
      before.particulars,
      (id, _, new) => is_applicants(requests.get(id), new?.owner),
    )
      and history.all_changes(
        before.history,
        (key, _, new) => is_applicants(requests.get(key.0), new?.owner),
      )
    kept_owners =
      tx.keeps_rule("a request's private rows belong to its applicant", have_right_owner)
    proved require kept_owners

    is_within_day = requests.all_changes(
      before.requests,
      (_, was, new) => quotas.is_within_day(requests, was, new, tx.now),
    )
    kept_day = tx.keeps_rule("nobody makes too many requests in a day", is_within_day)
    proved require kept_day

    is_history_short = history.all_changes(before.history, (key, _, _) => {
      has_moved_on = before.requests.get(key.0)?.status != requests.get(key.0)?.status
      has_moved_on or history.count_under(key.0) <= quotas.max_history
    })

    kept_length =
      tx.keeps_rule("a long history only grows as its request moves on", is_history_short)
    proved require kept_length

    // These never run. The first shows that no mutation or job would break the invariants below,
    // even if those weren't there to stop it.
    if not tx.skips_proof {
      proved require entries.are_true(before, after, actor)
      proved require entries.repeat_no_step(before, after)
      proved require entries.miss_no_step(before, after)
      proved require entries.reopen_the_last_offer(before, after)
      proved require if valid.is_valid(before) { valid.is_valid(after) }
      proved require valid.adds_no_overload(before.requests, requests, after.poles, after.output)
        or valid.only_records(before.requests, requests)
      proved require if valid.is_valid(before) {
        valid.connects_no_overload(before.requests, requests, after.poles, after.output)
          or valid.only_records(before.requests, requests)
      }

      proved require valid.nobody_loses_power(before.requests, requests, actor)
      proved require if valid.are_never_both_connected(before.requests) {
        valid.are_never_both_connected(requests)
      }

      proved require if valid.is_valid(before) { valid.accepted_offers_fit(before, after) }
    }
  }

  // These run after every transaction too, and a new release tests them on all the rows it finds.
  fn invariants(before: State, after: State, edit checks: saved_state.Checks) {
    is_joined_up = has_same_line(before, after) or after.is_joined_up()
    checks.guard_rule("every pole has a way back to the turbine", is_joined_up)
    have_poles = are_on_poles(before, after)
    checks.guard_rule("unless a request is closed, its pole is on the line", have_poles)
    offers_fit = do_offers_fit(before, after)
    checks.guard_rule("every open offer fits", offers_fit)
    are_paired = after.requests.all_changes(before.requests, (_, _, _) => false)
      or replacing.are_paired(after.requests)
    checks.guard_rule("an open change is the only one for its holder's connection", are_paired)

    // Those checks let no invalid rows through, so a server starts with valid ones.
    proof valid.same_poles(before.poles, after.poles)

    // The proof for a start doesn't find this by itself, though `stet prove` calls it empty.
    prove if valid.is_valid(before) and checks.have_passed() {
      is_joined_up and have_poles and offers_fit
    }

    proved require if valid.is_valid(before) and checks.have_passed() { valid.is_valid(after) }
  }
}

fn State.is_joined_up(self) -> Bool {
  claim result == valid.is_joined_up(@poles)

  whole = @line()
  proof valid.one_line_is_joined_up(whole, @poles)
  whole.is_joined_up()
}

// Nobody owns the rows of a request that has no applicant.
fn is_applicants(saved: Request?, owner: Text?) -> Bool {
  saved is some(found) and owner == (found.applicant_id else "")
}

fn has_same_line(before: State, after: State) -> Bool {
  after.output == before.output and after.poles.all_changes(before.poles, (_, _, _) => false)
}

// This can be broken by saving a request, or by removing a pole.
fn are_on_poles(before: State, after: State) -> Bool {
  have_poles = after.requests.all_changes(before.requests, (_, _, new) => {
    if new is some(saved) and not saved.is_closed() { after.poles.has(saved.pole) } else { true }
  })

  have_poles and after.poles.all_changes(before.poles, (id, _, new) => {
    new is not none or not after.is_pole_in_use(id)
  })
}

// Measuring the whole line takes a while, so it's skipped if nothing can have harmed an offer.
fn do_offers_fit(before: State, after: State) -> Bool {
  holds_nothing = after.requests.all_changes(before.requests, (_, _, new) => {
    new?.status is not some(:offered(_) | :connected(_))
  })

  if holds_nothing and has_same_line(before, after) { return true }
  after.do_offers_fit()
}

fn State.do_offers_fit(self) -> Bool {
  claim result == valid.offers_fit(@requests, @poles, @output)

  whole = @line()
  proof valid.one_line_fits(@requests, whole, @poles)
  open_offers.overloaded_offer(@requests, whole) is none
}
