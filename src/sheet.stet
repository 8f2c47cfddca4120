// The tuning sheet, which the whole team shares. Only the manager's entries are saved. The rest is
// worked out from the rules as they are now, so it can't fall behind them.
import calls { Edit }
import server/backend { Staff, User }
import ../share/figures { Referrals, Setting, Settings, Totals, find_setting }
import ../share/measure { Measured, measured_for, measured_totals }
import ../share/plan { Line, setting_for, settings_of }
import ./access
import ./account
import ./adoption { Proposal }
import ./measuring
import ./state { State }
import ./suggestion { suggest }

// Why the draft plan has the setting that it does for a rule.
pub type Reason = suggested | held | refitted | held_setting_removed

pub data SheetRule {
  key id: Text,
  name: Text,
  owner: Text,
  settings: Settings,
  suggested: Setting,
  planned: Setting,
  reason: Reason,
  in_force: Setting?,
  measured: List<Measured>,
}

pub data Sheet {
  capacity: Referrals?,
  refits: Bool,
  rules: List<SheetRule>,
  held_ids: List<Text>,  // This has retired rules too, since one keeps its hold when it's restored.
  proposal: Proposal,
  obstacle: Text?,
  in_force: List<Line>,      // This is empty until a plan has been adopted.
  measured_totals: Totals?,  // The draft's, if any of its settings has measured figures.
}

export query show(user: User, db: State) -> Sheet {
  spec options = access.active_rules(db, user).map(rule => rule.details.settings)

  // The settings that it shows as planned are those that would be adopted.
  claim if succeeds {
    result.proposal == adoption.propose(db, user)
      and result.rules.size == result.proposal.lines.size
      and every i, line in result.proposal.lines {
        result.rules[i].id == line.rule_id and result.rules[i].planned == line.setting
      }
  }

  // Its suggestion is for the active rules and today's capacity.
  claim if succeeds {
    result.rules.map(rule => rule.suggested) == suggest(options, db.capacity else 0).settings
  }

  // Unless the others are refitted, only a hold takes a rule off its suggested setting.
  claim if succeeds and not db.refits {
    every rule in result.rules {
      rule.planned == rule.suggested or db.choices.row(rule.id) == rule.planned.id
    }
  }

  // Its measured totals are those that going back to the same settings would give.
  claim if succeeds {
    result.measured_totals == measuring.of_plan(db, user, result.proposal.lines)
  }

  active = access.active_rules(db, user)
  suggestion = suggest(active.map(rule => rule.details.settings), db.capacity else 0)
  proposal = adoption.propose(db, user)
  in_force = access.plan_in_force(db, user)
  lines_in_force = in_force?.lines else []
  planned = settings_of(proposal.lines)
  rules = List.filled_by(active.size, i => SheetRule {
    id: active[i].id,
    name: active[i].details.name,
    owner: account.name_of(db, active[i].owner_id),
    settings: active[i].details.settings,
    suggested: suggestion.settings[i],
    planned: planned[i],
    reason: reason_for(planned[i], suggestion.settings[i], db.choices.get(active[i].id)),
    in_force: setting_for(lines_in_force, active[i].id),
    measured: measuring.of_settings(db, user, active[i].id, active[i].details.settings),
  })

  // The rules already have their measured figures, so the totals needn't look them up again.
  measures = rules.map(rule => (rule.planned, measured_for(rule.planned, rule.measured)))
  prove every i, line in proposal.lines {
    measures[i] == (line.setting, measuring.of_setting(db, user, line.rule_id, line.setting.id))
  }

  Sheet {
    capacity: db.capacity,
    refits: db.refits,
    measured_totals: measured_totals(measures),
    rules,
    held_ids: db.choices.all().keys(),
    obstacle: adoption.obstacle(proposal, in_force),
    proposal,
    in_force: lines_in_force,
  }
}

fn reason_for(planned: Setting, suggested: Setting, hold: Int?) -> Reason {
  match hold {
    some(id) => if id == planned.id { :held } else { :held_setting_removed }
    none => if planned == suggested { :suggested } else { :refitted }
  }
}

export mutation set_capacity(_: Staff, edit db: State, change: Edit<Referrals?>) -> Referrals? {
  db.capacity = change.over(db.capacity)
    else fail calls.invalid("Enter how many referrals your staff can review in a day.")
  db.capacity
}

// Holds a rule at one setting, whatever the suggestion does. Its name is in its route, so it stays.
export mutation choose(staff: Staff, edit db: State, rule_id: Text, setting_id: Int) {
  row = access.rule(db, rule_id)
  rule = access.open(User.of_staff(staff), row)
  if rule.is_retired { fail calls.invalid("Its engineer has retired that rule.") }
  if find_setting(rule.details.settings, setting_id) is none {
    fail calls.invalid("Its engineer has removed that setting.")
  }

  db.choices.put(rule_id, setting_id)
}

// Lets these rules follow the suggestion again.
export mutation release(_: Staff, edit db: State, rule_ids: List<Text>) {
  for id in rule_ids { db.choices.remove(id) }
}

export mutation set_refits(_: Staff, edit db: State, refits: Bool) { db.refits = refits }
