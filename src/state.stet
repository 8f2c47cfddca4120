// What the server saves, and the rules that it follows. Rows are held in memory, and each change is
// synced to a log on disk before the reply is sent.
import time { Date }
import unicode
import server/members
import server/private_rows { Private }
import server/saved_state { Tx }
import server/store
import ../share/figures { Note, Outcome, Referrals, RuleDetails, Setting, SettingName }
import ../share/plan { Line }
import ./access
import ./account
import ./in_force { History }
import ./roles { Role }

// A form shows the message that follows each `where`.
pub type UserName = Text
  where not it.is_blank() and it.char_count() <= 100, "Enter a name of up to 100 characters."

// A detection rule. Its row's owner is the engineer who looks after it.
pub data Rule {
  details: RuleDetails,
  updated_at: Moment,
  is_retired: Bool = false,
  removed: List<RemovedSetting> = [],
}

// This is kept so that a setting gets its id back if its name returns.
pub data RemovedSetting { id: Int, name: SettingName }

pub type Rules = store.Table<Text, Private<Rule>>

// An adopted plan. `adopted_by` is the name that its manager had at the time.
pub data Plan {
  capacity: Referrals,
  lines: List<Line>,
  note: Note,
  adopted_by: Text,
  adopted_at: Moment,
  back_to: Int? = none,  // The number of the earlier plan that it went back to.
}

// A day that has results. Its row's owner is whoever last changed them.
pub data Day { plan_number: Int, changed_at: Moment }

// One rule's result for one day. It counts toward the setting that was in force all through the
// day, and toward none if there's no such setting.
pub data Result { outcome: Outcome, setting_id: Int? }

// By the rule's id and the setting's, so that the sheet reads only the results that it averages.
pub data ResultIndexes { by_setting: store.Index<(Text, Int)> }

pub ResultIndexes is store.Indexes<(Date, Text), Private<Result>> {
  fn add_keys(edit self, key: (Date, Text), row: Private<Result>) {
    if row.read_for_index(@by_setting).setting_id is some(id) { @by_setting.add((key.1, id)) }
  }
}

// Rules, plans and results would tell a fraudster what gets through, so only access.stet can look
// inside them.
pub type State {
  // By user id. Show these to others, and not email addresses.
  pub names: store.Table<Text, UserName> = store.Table(),
  pub rules: Rules = store.Table(),  // by id, so the oldest is first

  // The id of whoever last sent a pending invitation or set its role, by the invitee's id. One from
  // before this table was added has no row.
  pub senders: store.Table<Text, Text> = store.Table(),

  // How many referrals the staff can review in a day.
  pub capacity: Referrals? = none,

  // The holds: the id of the setting that a manager holds a rule at, by the rule's id. Saved data
  // knows the table by this name.
  pub choices: store.Table<Text, Int> = store.Table(),

  // Whether the rules that aren't held are suggested afresh, around those that are.
  pub refits: Bool = false,

  // By number, from 1. The last is in force, and each one's owner is whoever adopted it.
  pub plans: store.Table<Int, Private<Plan>> = store.Table(),

  pub days: store.Table<Date, Private<Day>> = store.Table(),

  // By the day and the rule's id.
  pub results: store.Table<(Date, Text), Private<Result>, store.InMemory, ResultIndexes> =
    store.Table(),
}

pub State is store.Tables

pub const database = saved_state.Database<State>.new()

// Users sign in with an email address that they've shown is theirs. Their session is in a cookie.
pub const store_options: saved_state.Options = saved_state.Options {
  members: members.Options {
    token_transport: :cookie,
    names: :confirmed_emails,
    // So that an admin who leaves can be removed by another. Any admin can then demote or disable
    // the rest.
    top_role: Role.admin.rank(),
  },
}

pub State is saved_state.Stored {
  keeps_members = true
  keeps_jobs = true
  staff_role = Role.manager.rank()  // The lowest rank for an export that takes `Staff`.

  // This runs after every change, whichever mutation or job made it. If a rule is broken, nothing
  // is saved. Each subject's rules are under its heading below, and state.tests breaks each on
  // purpose.
  fn rules(before: State, after: State, edit tx: Tx) {
    // A new table won't compile until it's listed here, so that it isn't left without a rule.
    State {
      names: _,
      senders: _,
      rules: _,
      capacity: _,
      choices: _,
      refits: _,
      plans: _,
      days: _,
      results: _,
    } = after

    guard_people(before, after, edit tx)
    guard_detection_rules(before, after, edit tx)
    guard_sheet(before, after, edit tx)
    guard_plans(before, after, edit tx)
    guard_results(before, after, edit tx)

    // This rule spans three subjects. One proved rule has to stay here, since a function with no
    // `proved require` of its own doesn't pass its helpers' on to the mutations.
    changes_no_rule_or_plan = after.rules.all_changes(before.rules, (_, _, _) => false)
      and after.plans.all_changes(before.plans, (_, _, _) => false)
    kept_apart = tx.keeps_rule(
      "recording results changes no rule or plan",
      changes_no_rule_or_plan or has_same_results(before, after),
    )
    proved require kept_apart
  }
}

// ## People

fn guard_people(before: State, after: State, edit tx: Tx) {
  only_own_name =
    after.names.all_changes(before.names, (member_id, _, _) => member_id == tx.user_id)
  kept_own_name = tx.keeps_rule(
    "only a manager can set someone else's name",
    only_own_name or roles.manages(tx.role),
  )
  proved require kept_own_name

  // This reads every row, since a change to an account can break it without touching one.
  could_be_sent = after.senders.all().to_list().all(((invitee_id, sender_id)) => {
    (some(invitee), some(sender)) =
      (tx.members.get(invitee_id), tx.members.get(sender_id)) else return false
    invitee.invited and access.could_invite(sender, invitee)
  })

  tx.guard_rule("an invitation is pending only while its sender could send it", could_be_sent)
}

// ## Detection rules

fn guard_detection_rules(before: State, after: State, edit tx: Tx) {
  manages = roles.manages(tx.role)
  only_own_rules = after.rules.all_changes(before.rules, (_, old_row, new_row) => {
    now = new_row else return false
    was = old_row else return now.owner == tx.user_id and not manages
    if manages {
      inside(now) == inside(was)
    } else {
      was.owner == tx.user_id and now.owner == was.owner
    }
  })

  kept_own_rules = tx.keeps_rule(
    "only its engineer changes a rule, and only a manager hands it over",
    only_own_rules,
  )
  proved require kept_own_rules

  has_own_name = after.rules.all_changes(before.rules, (id, old_row, new_row) => {
    now = new_row else return true
    name = inside(now).details.name
    (old_row is some(was) and inside(was).details.name == name)
      or is_name_free(name, id, after.rules)
  })

  kept_names = tx.keeps_rule("no rule is given a name that another has", has_own_name)
  proved require kept_names

  // The sheet takes each setting to be a step up from those before it.
  is_ordered = after.rules.all_new_values(
    before.rules,
    row => inside(row).details.settings,
    settings => settings.is_sorted_by(setting => setting.referrals),
  )

  kept_order = tx.keeps_rule("a rule's settings are in order of referrals", is_ordered)
  proved require kept_order

  // Holds and plans refer to a setting by its id, so an id that left its name would take them
  // along.
  ids_follow_names = after.rules.all_changes(before.rules, (_, old_row, new_row) => {
    (some(was), some(now)) = (old_row, new_row) else return true
    keeps_ids(inside(was).details.settings, inside(now).details.settings)
  })

  kept_ids = tx.keeps_rule("a setting keeps its id while its rule keeps its name", ids_follow_names)
  proved require kept_ids
}

// Whether no rule but the one with this id has the name. Retired rules count, and case doesn't.
fn is_name_free(name: Str, id: Str, rules: Rules) -> Bool {
  claim result == no_other_is_named(name, id, rules)

  wanted = unicode.name_key(name)
  for row in rules.all() {
    if row.key() != id and unicode.name_key(inside(row.value()).details.name) == wanted {
      return false
    }
  }

  true
}

pub spec fn no_other_is_named(name: Str, id: Str, rules: Rules) -> Bool {
  every other: Text {
    if other != id and rules.row(other) is some(row) {
      unicode.name_key(inside(row).details.name) != unicode.name_key(name)
    }
  }
}

// Whether each name that's in both lists has the same id in both.
fn keeps_ids(earlier: [Setting], later: [Setting]) -> Bool {
  later.all(now => {
    name = unicode.name_key(now.name)
    earlier.all(was => unicode.name_key(was.name) != name)
      or earlier.any(was => unicode.name_key(was.name) == name and was.id == now.id)
  })
}

// ## The sheet

fn guard_sheet(before: State, after: State, edit tx: Tx) {
  sheet_unchanged = after.capacity == before.capacity
    and after.refits == before.refits
    and after.choices.all_changes(before.choices, (_, _, _) => false)
  kept_sheet =
    tx.keeps_rule("only a manager changes the sheet", roles.manages(tx.role) or sheet_unchanged)
  proved require kept_sheet
}

// ## Plans

fn guard_plans(before: State, after: State, edit tx: Tx) {
  plans_are_fixed = after.plans.all_old_rows(before.plans, _ => false)
  kept_plans = tx.keeps_rule("an adopted plan is never changed or removed", plans_are_fixed)
  proved require kept_plans

  manages = roles.manages(tx.role)
  by_manager =
    after.plans.all_new_values(before.plans, row => row.owner, id => manages and id == tx.user_id)
  kept_adopters = tx.keeps_rule("only a manager adopts a plan, in their own name", by_manager)
  proved require kept_adopters

  fits = all_new_plans(before, after, (_, plan) => {
    after.capacity is some(limit) and plan.lines.sum(line => Int(line.setting.referrals)) <= limit
  })

  kept_capacity = tx.keeps_rule("no plan is adopted over capacity", fits)
  proved require kept_capacity

  covers_rules = all_new_plans(before, after, (_, plan) => covers(plan.lines, after.rules))
  kept_cover = tx.keeps_rule("a new plan has exactly one setting of each active rule", covers_rules)
  proved require kept_cover

  is_as_held = all_new_plans(before, after, (_, plan) => keeps_holds(plan.lines, after))
  kept_holds = tx.keeps_rule("a new plan has each setting that a manager holds", is_as_held)
  proved require kept_holds

  has_current_details = all_new_plans(before, after, (_, plan) => {
    after.capacity == plan.capacity
      and has_current_names(plan.lines, after)
      and plan.adopted_by == account.name_of(after, tx.user_id)
      and plan.adopted_at == tx.now
  })

  kept_details =
    tx.keeps_rule("a new plan has the current capacity, names and time", has_current_details)
  proved require kept_details

  // The plan in force is found by counting them, so a gap would leave none in force.
  has_next_number = all_new_plans(before, after, (number, _) => number == before.plans.size() + 1)
  kept_numbers = tx.keeps_rule("a new plan has the next number", has_next_number)
  proved require kept_numbers

  is_not_empty_or_repeated = all_new_plans(before, after, (number, plan) => {
    not plan.lines.is_empty()
      and not (after.plans.get(number - 1) is some(last)
        and inside(last).capacity == plan.capacity
        and inside(last).lines == plan.lines)
  })

  kept_no_repeats =
    tx.keeps_rule("a new plan isn't empty, or a repeat of the last", is_not_empty_or_repeated)
  proved require kept_no_repeats

  has_earlier_settings = all_new_plans(before, after, (number, plan) => {
    back_to = plan.back_to else return true
    back_to < number - 1
      and after.plans.get(back_to) is some(earlier)
      and has_settings_of(plan.lines, inside(earlier).lines)
  })

  kept_marks = tx.keeps_rule("a plan that goes back has the earlier settings", has_earlier_settings)
  proved require kept_marks
}

// Whether each plan that a change saves passes this test, which is also given its number.
fn all_new_plans(before: State, after: State, passes: fn(Int, Plan) -> Bool) -> Bool {
  after.plans.all_changes(before.plans, (number, _, new_row) => {
    row = new_row else return true
    passes(number, inside(row))
  })
}

// Whether there's one line for each active rule and no other, with a setting that its rule has now.
pub fn covers(lines: [Line], rules: Rules) -> Bool {
  lines.map(line => line.rule_id) == active_ids(rules)
    and lines.all(
      line => rules.get(line.rule_id) is some(row)
        and inside(row).details.settings.has(line.setting)
    )
}

pub fn active_ids(rules: Rules) -> List<Text> {
  rules.all().keys().filter(id => rules.get(id) is some(row) and not inside(row).is_retired)
}

// Whether each rule that a manager holds is at that setting, unless the setting has been removed.
pub fn keeps_holds(lines: [Line], db: State) -> Bool {
  lines.all(line => {
    held = db.choices.get(line.rule_id) else return true
    row = db.rules.get(line.rule_id) else return true
    line.setting.id == held or inside(row).details.settings.all(setting => setting.id != held)
  })
}

// Whether each line has the names that its rule and that rule's engineer have now.
pub fn has_current_names(lines: [Line], db: State) -> Bool {
  lines.all(
    line => db.rules.get(line.rule_id) is some(row)
      and line.rule_name == inside(row).details.name
      and line.engineer == account.name_of(db, row.owner)
  )
}

// Whether each rule that's in both plans is at the same setting in both, whatever its figures.
pub fn has_settings_of(lines: [Line], earlier: [Line]) -> Bool {
  lines.all(
    line => earlier.all(was => was.rule_id != line.rule_id)
      or earlier.any(was => was.rule_id == line.rule_id and was.setting.id == line.setting.id)
  )
}

// ## Results

fn guard_results(before: State, after: State, edit tx: Tx) {
  results_unchanged = has_same_results(before, after)
  kept_results =
    tx.keeps_rule("only a manager changes results", roles.manages(tx.role) or results_unchanged)
  proved require kept_results

  // The next two rules copy every plan, which a change that records nothing can do without.
  kept_days = tx.keeps_rule(
    "a day has ended, and has its plan, and who changed it and when",
    results_unchanged or days_have_ended_and_are_stamped(before, after, tx.user_id, tx.now),
  )
  proved require kept_days

  kept_counts = tx.keeps_rule(
    "a result counts toward the setting that was in force all day",
    results_unchanged or results_count_toward_setting_in_force(before, after),
  )
  proved require kept_counts

  days_match = after.days.all_changes(before.days, (date, _, _) => day_matches_results(after, date))
  results_match =
    after.results.all_changes(before.results, (key, _, _) => day_matches_results(after, key.0))
  tx.guard_rule("a day is recorded just while it has results", days_match and results_match)
}

fn has_same_results(before: State, after: State) -> Bool {
  after.days.all_changes(before.days, (_, _, _) => false)
    and after.results.all_changes(before.results, (_, _, _) => false)
}

// Whether each day that a change saves has ended, and has its plan, that user and that time.
fn days_have_ended_and_are_stamped(before: State, after: State, user_id: Str, now: Moment) -> Bool {
  history = history_of(after)
  after.days.all_changes(before.days, (date, _, new_row) => {
    row = new_row else return true
    in_force.end_of(date) <= now
      and in_force.plan_on(history, date) == inside(row).plan_number
      and row.owner == user_id
      and inside(row).changed_at == now
  })
}

// Whether each result that a change saves counts toward the setting that was in force all its day.
fn results_count_toward_setting_in_force(before: State, after: State) -> Bool {
  history = history_of(after)
  after.results.all_changes(before.results, (key, _, new_row) => {
    row = new_row else return true
    inside(row).setting_id == in_force.setting_all_day(history, key.0, key.1)
  })
}

// Whether the date has a row in `days` if it has any results, and none otherwise.
fn day_matches_results(db: State, date: Date) -> Bool {
  db.days.has(date) == (db.results.count_under(date) > 0)
}

pub fn history_of(db: State) -> History {
  db.plans.all().to_list().map(it => (it.0, copy inside(it.1)))
}

// ## Looking inside a row

// This is for `State.rules` and for claims alone, as the claim in main.stet makes sure.
pub fn inside<T>(row: Private<T>) -> read T {
  from row

  row.read(private_rows.read_as(row.owner)) else panic("a row's owner can read it")
}
