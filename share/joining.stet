// Everyone with an account can read the fraud rules, so a manager has to invite each of them.
pub const anyone_may_join = false
