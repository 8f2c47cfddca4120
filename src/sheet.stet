// The tuning sheet, which the whole team shares. Only the manager's entries are saved. The rest is
// worked out from the rules as they are now, so it can't fall behind them.
import calls { Edit }
import server/backend { Staff, User }
import ../share/figures { Referrals, Setting, Settings }
import ./access
import ./account
import ./state { State }
import ./suggestion { suggest }

pub data SheetRule { key id: Text, name: Text, owner: Text, settings: Settings, suggested: Setting }

pub data Sheet { capacity: Referrals?, rules: List<SheetRule> }

export query show(user: User, db: State) -> Sheet {
  active = access.active_rules(db, user)
  suggestion = suggest(active.map(rule => rule.details.settings), db.capacity else 0)
  rules = List.filled_by(active.size, i => SheetRule {
    id: active[i].id,
    name: active[i].details.name,
    owner: account.name_of(db, active[i].owner_id),
    settings: active[i].details.settings,
    suggested: suggestion.settings[i],
  })

  Sheet { capacity: db.capacity, rules }
}

export mutation set_capacity(_: Staff, edit db: State, change: Edit<Referrals?>) -> Referrals? {
  db.capacity = change.over(db.capacity)
    else fail calls.invalid("Enter how many referrals your staff can review in a day.")
  db.capacity
}
