// The detection rules, which engineers look after.
import calls { Edit, Seen }
import unicode
import server/backend { Tx, User }
import server/private_rows { Private }
import ../share/figures { RuleDetails, Setting, Settings, find_setting }
import ../share/plan { Line, setting_for }
import ./access
import ./account
import ./measuring
import ./setting_ids
import ./state { Rule, State }

pub data ShownRule {
  key id: Text,
  details: RuleDetails,
  owner_id: Text,
  owner: Text,
  updated_at: Moment,
  is_retired: Bool,
  may_edit: Bool,
  in_force: Setting?,  // As the plan in force has it.
}

fn shown(db: State, user: User, id: Str, row: Private<Rule>, in_force: [Line]) -> ShownRule {
  rule = access.open(user, row)
  ShownRule {
    id,
    details: rule.details,
    owner_id: row.owner,
    owner: account.name_of(db, row.owner),
    updated_at: rule.updated_at,
    is_retired: rule.is_retired,
    may_edit: access.may_edit(user, row),
    in_force: setting_for(in_force, id),
  }
}

fn look_up(db: State, user: User, id: Str) -> ShownRule {
  shown(db, user, id, access.rule(db, id), access.lines_in_force(db, user))
}

export query list(user: User, db: State) -> List<ShownRule> {
  in_force = access.lines_in_force(db, user)
  db.rules.all().map(row => shown(db, user, row.key(), row.value(), in_force))
}

export query one(user: User, db: State, id: Text) -> ShownRule { look_up(db, user, id) }

// Returns the new rule's id.
export mutation add(user: User, edit db: State, edit tx: Tx, details: RuleDetails) -> Text {
  access.check_is_engineer(user)
  id = tx.new_id()
  check_name_is_free(db, user, id, details.name)
  db.rules.insert(id, Private(user.id, Rule { details: details.ordered(), updated_at: tx.now }))
  id
}

export mutation update(
  user: User,
  edit db: State,
  edit tx: Tx,
  id: Text,
  change: Edit<RuleDetails>,
) -> RuleDetails {
  rule = access.rule_to_edit(db, user, id)
  save_edit(edit db, user, id, rule, change.over(rule.details), tx.now)
}

// All of a rule that its engineer can change.
pub data RuleVersion { id: Text, details: RuleDetails, updated_at: Moment, is_retired: Bool }

// `seen_setting` has the measured figures that she saw.
export mutation use_measured(
  user: User,
  edit db: State,
  edit tx: Tx,
  seen_rule: Seen<RuleVersion>,
  seen_setting: Seen<Setting>,
) {
  id = seen_rule.value.id
  rule = access.rule_to_edit(db, user, id)
  stale = "The rule or its measured figures have changed since you saw them. Check them again."
  Rule { details, updated_at, is_retired, .. } = rule
  seen_rule.check_unchanged(RuleVersion { id, details, updated_at, is_retired }, stale)
  setting = as_measured(db, user, id, rule, seen_setting.value.id) else fail calls.invalid(stale)
  seen_setting.check_unchanged(setting, stale)
  _ = save_edit(edit db, user, id, rule, with_setting(details, setting), tx.now)
}

fn with_setting(details: RuleDetails, setting: Setting) -> RuleDetails {
  settings = Settings.of(details.settings.map(it => if it.id == setting.id { setting } else { it }))
    else panic("no name or id has changed")
  RuleDetails { ..details, settings }
}

fn as_measured(db: State, user: User, id: Str, rule: Rule, setting_id: Int) -> Setting? {
  setting = try find_setting(rule.details.settings, setting_id)
  measuring.of_setting(db, user, id, setting_id)?.applied_to(setting)
}

fn save_edit(
  edit db: State,
  user: User,
  id: Str,
  rule: Rule,
  typed: RuleDetails,
  now: Moment,
) -> RuleDetails {
  settings = setting_ids.identify(typed.settings, rule, ids_in_use(db, user, id))
  details = RuleDetails { ..typed, settings }.ordered()

  // This is what `State.rules` needs to know, to see that no setting has lost its id.
  prove every setting in details.settings {
    setting_ids.is_known_by_name(setting, rule.details.settings)
  }

  check_name_is_free(db, user, id, details.name)

  // Saving the form as it was mustn't make old figures look fresh.
  if details != rule.details {
    removed = setting_ids.removed_after(rule, settings)
    db.rules.put(id, Private(user.id, Rule { ..rule, details, removed, updated_at: now }))
  }

  details
}

// The settings that a rule's hold and the adopted plans refer to, and so any that a result can
// count toward. In older data, one may have gone without being listed in `Rule.removed`.
fn ids_in_use(db: State, user: User, rule_id: Str) -> List<Int> {
  adopted = db.plans.all()
    .map(row => row.read(saved => setting_for(access.open(user, saved).lines, rule_id)?.id))
  (adopted + [db.choices.get(rule_id)]).filter_map(id => id)
}

// A rule is never deleted, since adopted plans link to it.
export mutation set_retired(user: User, edit db: State, seen: Seen<ShownRule>, is_retired: Bool) {
  id = seen.value.id
  rule = access.rule_to_edit(db, user, id)
  seen.check_unchanged(look_up(db, user, id))
  db.rules.put(id, Private(user.id, Rule { ..rule, is_retired }))
}

fn check_name_is_free(db: State, user: User, id: Str, name: Str) {
  claim succeeds == state.no_other_is_named(name, id, db.rules)

  wanted = unicode.name_key(name)
  for row in db.rules.all() {
    if row.key() != id and unicode.name_key(access.open(user, row.value()).details.name) == wanted {
      fail calls.invalid("Another rule already has that name.", field: "name")
    }
  }
}
