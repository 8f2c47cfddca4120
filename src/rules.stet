// The detection rules, which engineers look after.
import calls
import unicode
import server/backend { Tx, User }
import server/private_rows { Private }
import ../share/figures { RuleDetails }
import ./access
import ./account
import ./state { Rule, State }

pub data ShownRule { key id: Text, details: RuleDetails, owner: Text, updated_at: Moment }

fn shown(db: State, user: User, id: Str, row: Private<Rule>) -> ShownRule {
  rule = access.open(user, row)
  ShownRule {
    id,
    details: rule.details,
    owner: account.name_of(db, row.owner),
    updated_at: rule.updated_at,
  }
}

export query list(user: User, db: State) -> List<ShownRule> {
  db.rules.all().map(row => shown(db, user, row.key(), row.value()))
}

// Returns the new rule's id.
export mutation add(user: User, edit db: State, edit tx: Tx, details: RuleDetails) -> Text {
  access.check_is_engineer(user)
  id = tx.new_id()
  check_name_is_free(db, user, id, details.name)
  db.rules.insert(id, Private(user.id, Rule { details: details.ordered(), updated_at: tx.now }))
  id
}

fn check_name_is_free(db: State, user: User, id: Str, name: Str) {
  wanted = unicode.name_key(name)
  for row in db.rules.all() {
    if row.key() != id and unicode.name_key(access.open(user, row.value()).details.name) == wanted {
      fail calls.invalid("Another rule already has that name.", field: "name")
    }
  }
}
