// The tuning sheet, which the whole team shares. Only the manager's entries are saved. The rest is
// worked out from the rules as they are now, so it can't fall behind them.
import calls { Edit }
import format { Flat }
import server/backend { Staff, User }
import ../share/figures { Referrals, Setting, Settings, find_setting }
import ../share/measure { Measured, measured_for, measured_totals }
import ../share/plan { setting_for, settings_of }
import ./access
import ./account
import ./adoption
import ./measuring
import ./proposals { Review }
import ./state { State }
import ./suggestion { suggest }

// Why the draft plan has the setting that it does for a rule.
pub type Reason = suggested | held | refitted | held_setting_removed

pub data SheetRule {
  key id: Text,
  name: Text,
  owner: Text,
  settings: Settings,
  suggested: Setting,
  planned: Setting,
  reason: Reason,
  in_force: Setting?,
  measured: List<Measured>,
}

pub data Sheet {
  capacity: Referrals?,
  refits: Bool,
  rules: List<SheetRule>,
  held_ids: List<Text>,  // This has retired rules too, since one keeps its hold when it's restored.
  review: Flat<Review>,  // The draft's. In a reply, its fields are among the sheet's own.
}

export query show(user: User, db: State) -> Sheet {
  spec options = access.active_rules(db, user).map(rule => rule.details.settings)

  // The settings that it shows as planned are those that would be adopted.
  claim if succeeds {
    proposal = result.review.value.proposal
    proposal == adoption.propose(db, user)
      and result.rules.size == proposal.lines.size
      and every i, line in proposal.lines {
        result.rules[i].id == line.rule_id and result.rules[i].planned == line.setting
      }
  }

  // Its suggestion is for the active rules and today's capacity.
  claim if succeeds {
    result.rules.map(rule => rule.suggested) == suggest(options, db.capacity else 0).settings
  }

  // Unless the others are refitted, only a hold takes a rule off its suggested setting.
  claim if succeeds and not db.refits {
    every rule in result.rules {
      rule.planned == rule.suggested or db.choices.row(rule.id) == rule.planned.id
    }
  }

  // Its measured totals are those that going back to the same settings would give.
  claim if succeeds {
    review = result.review.value
    review.measured_totals == measuring.of_plan(db, user, review.proposal.lines)
  }

  active = access.active_rules(db, user)
  suggestion = suggest(active.map(rule => rule.details.settings), db.capacity else 0)
  proposal = adoption.propose(db, user)
  planned = settings_of(proposal.lines)

  // The rules and the draft's totals share these, so that each is looked up only once.
  measured = active.map(rule => measuring.of_settings(db, user, rule.id, rule.details.settings))
  measures = List.filled_by(active.size, i => (planned[i], measured_for(planned[i], measured[i])))
  prove every i, line in proposal.lines {
    measures[i] == (line.setting, measuring.of_setting(db, user, line.rule_id, line.setting.id))
  }

  review = Review(db, user, proposal, measured_totals(measures))
  rules = List.filled_by(active.size, i => SheetRule {
    id: active[i].id,
    name: active[i].details.name,
    owner: account.name_of(db, active[i].owner_id),
    settings: active[i].details.settings,
    suggested: suggestion.settings[i],
    planned: planned[i],
    reason: reason_for(planned[i], suggestion.settings[i], db.choices.get(active[i].id)),
    in_force: setting_for(review.in_force, active[i].id),
    measured: measured[i],
  })

  Sheet {
    capacity: db.capacity,
    refits: db.refits,
    rules,
    held_ids: db.choices.all().keys(),
    review: Flat(review),
  }
}

fn reason_for(planned: Setting, suggested: Setting, hold: Int?) -> Reason {
  match hold {
    some(id) => if id == planned.id { :held } else { :held_setting_removed }
    none => if planned == suggested { :suggested } else { :refitted }
  }
}

export mutation set_capacity(_: Staff, edit db: State, change: Edit<Referrals?>) -> Referrals? {
  db.capacity = change.over(db.capacity)
    else fail calls.invalid("Enter how many referrals your staff can review in a day.")
  db.capacity
}

// Holds a rule at one setting, whatever the suggestion does. Its name is in its route, so it stays.
export mutation choose(staff: Staff, edit db: State, rule_id: Text, setting_id: Int) {
  row = access.rule(db, rule_id)
  rule = access.open(User.of_staff(staff), row)
  if rule.is_retired { fail calls.invalid("Its engineer has retired that rule.") }
  if find_setting(rule.details.settings, setting_id) is none {
    fail calls.invalid("Its engineer has removed that setting.")
  }

  db.choices.put(rule_id, setting_id)
}

// Lets these rules follow the suggestion again.
export mutation release(_: Staff, edit db: State, rule_ids: List<Text>) {
  for id in rule_ids { db.choices.remove(id) }
}

export mutation set_refits(_: Staff, edit db: State, refits: Bool) { db.refits = refits }
