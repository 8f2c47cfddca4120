// Who may see and do what. Queries and mutations get their rows from these functions, and don't
// test the user themselves.
import calls
import server/backend { User }
import server/private_rows { Private }
import ./roles

// The whole team may read every row. Taking a User is what keeps visitors out, since only a
// signed-in call has one.
pub fn open<T>(_user: User, row: Private<T>) -> read T {
  from row

  row.read(private_rows.read_as(row.owner)) else panic("a row's owner can read it")
}

pub fn check_is_engineer(user: User) {
  if roles.manages(user.role) {
    fail calls.forbidden("Only an engineer can add or change a rule.")
  }
}
