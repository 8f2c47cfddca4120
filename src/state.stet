// What the server saves, and the rules that it follows. Rows are held in memory, and each change is
// synced to a log on disk before the reply is sent.
import server/members
import server/private_rows { Private }
import server/saved_state
import server/store
import ../share/figures { Referrals, RuleDetails }
import ./roles { Role }

// A form shows the message that follows each `where`.
pub type UserName = Text
  where not it.is_blank() and it.char_count() <= 100, "Enter a name of up to 100 characters."

// A detection rule. Its row's owner is the engineer who looks after it.
pub data Rule { details: RuleDetails, updated_at: Moment, is_retired: Bool = false }

// The rules would tell a fraudster what gets through, so only access.stet can look inside them.
pub type State {
  // By user id. Show these to others, and not email addresses.
  pub names: store.Table<Text, UserName> = store.Table(),
  pub rules: store.Table<Text, Private<Rule>> = store.Table(),  // by id, so the oldest is first

  // How many referrals the staff can review in a day.
  pub capacity: Referrals? = none,

  // The id of the setting that a manager holds a rule at, by the rule's id.
  pub choices: store.Table<Text, Int> = store.Table(),

  // Whether the rules that aren't held are suggested afresh, around those that are.
  pub refits: Bool = false,
}

pub State is store.Tables

pub const database = saved_state.Database<State>.new()

// Users sign in with an email address that they've shown is theirs. Their session is in a cookie.
pub const store_options: saved_state.Options = saved_state.Options {
  members: members.Options {
    token_transport: :cookie,
    names: :confirmed_emails,
    // So that an admin who leaves can be removed by another. Any admin can then demote or disable
    // the rest, so say that in your README.
    top_role: Role.admin.rank(),
  },
}

pub State is saved_state.Stored {
  keeps_members = true
  keeps_jobs = true
  staff_role = Role.manager.rank()  // The lowest rank for an export that takes `Staff`.

  // This runs after every change, whichever mutation, job or sign-up made it. If a rule is broken,
  // nothing is saved. state.tests breaks each one on purpose.
  fn rules(before: State, after: State, edit tx: saved_state.Tx) {
    // A new table won't compile until it's listed here. Give it a rule, or write `name: _`.
    State { names, rules, capacity, choices, refits } = after
    manages = roles.manages(tx.role)

    only_own_name = names.all_changes(before.names, (member_id, _, _) => member_id == tx.user_id)
    tx.guard_rule("only a manager can set someone else's name", only_own_name or manages)

    only_own_rules = rules.all_changes(before.rules, (_, old_row, new_row) => {
      now = new_row else return false
      was = old_row else return now.owner == tx.user_id and not manages
      if manages {
        inside(now) == inside(was)
      } else {
        was.owner == tx.user_id and now.owner == was.owner
      }
    })

    kept_own_rules = tx.keeps_rule(
      "only its engineer changes a rule, and only a manager hands it over",
      only_own_rules,
    )
    proved require kept_own_rules

    is_same_sheet = capacity == before.capacity
      and refits == before.refits
      and choices.all_changes(before.choices, (_, _, _) => false)
    kept_sheet = tx.keeps_rule("only a manager changes the sheet", manages or is_same_sheet)
    proved require kept_sheet
  }
}

// This is for `State.rules` alone, as the claim in main.stet makes sure.
fn inside<T>(row: Private<T>) -> read T {
  from row

  row.read(private_rows.read_as(row.owner)) else panic("a row's owner can read it")
}
