// A manager hands a rule to another engineer, as when its own has left or been promoted.
import calls { Seen }
import server/backend { Staff, Tx, User }
import server/members { Member }
import server/private_rows { Private }
import ./access
import ./account
import ./roles
import ./state { database, State }

pub data Engineer { key id: Text, name: Text, email: Text }

// Whose rule it was when the manager decided.
pub data Ownership { rule_id: Text, owner_id: Text }

fn can_keep_rules(member: Member) -> Bool {
  not (roles.manages(member.role) or member.disabled or member.invited)
}

export query engineers(_: Staff) -> List<Engineer> {
  database.members().list().items.filter(can_keep_rules).map(member => Engineer {
    id: member.id,
    name: account.name_of(database.state(), member.id),
    email: member.name,
  })
}

export mutation give(
  staff: Staff,
  edit db: State,
  edit tx: Tx,
  seen: Seen<Ownership>,
  engineer_id: Text,
) {
  rule_id = seen.value.rule_id
  row = access.rule(db, rule_id)
  seen.check_unchanged(Ownership { rule_id, owner_id: row.owner })
  if not (tx.members.get(engineer_id) is some(member) and can_keep_rules(member)) {
    fail calls.invalid("Choose an engineer whose account is active.", field: "engineer_id")
  }

  db.rules.put(rule_id, Private(engineer_id, access.open(User.of_staff(staff), row)))
}
