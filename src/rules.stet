// The detection rules, which engineers look after.
import server/backend { User }
import server/private_rows { Private }
import ../share/figures { RuleDetails }
import ./access
import ./account
import ./state { Rule, State }

pub data ShownRule { key id: Text, details: RuleDetails, owner: Text, updated_at: Moment }

fn shown(db: State, user: User, id: Str, row: Private<Rule>) -> ShownRule {
  rule = access.open(user, row)
  ShownRule {
    id,
    details: rule.details,
    owner: account.name_of(db, row.owner),
    updated_at: rule.updated_at,
  }
}

export query list(user: User, db: State) -> List<ShownRule> {
  db.rules.all().map(row => shown(db, user, row.key(), row.value()))
}
