// What the server saves, and the rules that it follows. Rows are held in memory, and each change is
// synced to a log on disk before the reply is sent.
import server/members
import server/saved_state
import server/store
import ../share/watts { Output }
import ./line { Line, Pole }
import ./roles { Role }

// A form shows the message that follows each `where`.
pub type UserName = Text
  where not it.is_blank() and it.char_count() <= 100, "Enter a name of up to 100 characters."

pub type State {
  // By user id. Show these to others, and not email addresses.
  pub names: store.Table<Text, UserName> = store.Table(),
  pub output: Output = 0,
  pub poles: store.Table<Int, Pole> = store.Table(),
  pub last_pole_id: Int = 0,
}

pub fn State.line(self) -> Line { Line { output: @output, poles: @poles.all().to_map() } }

pub State is store.Tables

pub const database = saved_state.Database<State>.new()

// Users sign in with an email address that they've shown is theirs. Their session is in a cookie.
pub const store_options: saved_state.Options = saved_state.Options {
  members: members.Options {
    token_transport: :cookie,
    names: :confirmed_emails,
    // So that an admin who leaves can be removed by another. Any admin can then demote or disable
    // the rest, so say that in your README.
    top_role: Role.admin.rank(),
  },
}

pub State is saved_state.Stored {
  keeps_members = true
  keeps_jobs = true
  staff_role = Role.operator.rank()  // The lowest rank for an export that takes `Staff`.

  // This runs after every change, whichever mutation, job or sign-up made it. If a rule is broken,
  // nothing is saved.
  fn rules(before: State, after: State, edit tx: saved_state.Tx) {
    State { names, output, poles, last_pole_id: _ } = after
    is_operator = tx.role >= Role.operator.rank()

    only_own_name = names.all_changes(before.names, (member_id, _, _) => member_id == tx.user_id)
    tx.guard_rule("only an operator can set someone else's name", only_own_name or is_operator)

    is_same_line = output == before.output and poles.all_changes(before.poles, (_, _, _) => false)
    kept_line =
      tx.keeps_rule("only an operator changes the turbine or the line", is_operator or is_same_line)
    proved require kept_line
  }

  // These run after every change too, and a new release tests them on all the rows that it finds.
  fn invariants(before: State, after: State, edit checks: saved_state.Checks) {
    has_same_poles = after.poles.all_changes(before.poles, (_, _, _) => false)
    checks.guard_rule(
      "every pole has a way back to the turbine",
      has_same_poles or after.line().is_joined_up(),
    )
  }
}
