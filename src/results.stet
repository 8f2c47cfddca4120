// Recording what the rules really sent.
import calls { Edit, Seen }
import time { Date }
import unicode
import server/backend { Staff, Tx, User }
import server/private_rows { Private }
import ../share/figures { Entry, Outcome }
import ./access
import ./days { ShownDay }
import ./in_force { History }
import ./results_file { Context }
import ./state { Day, Result, State }

pub data Counts { added: Int = 0, changed: Int = 0, unchanged: Int = 0 }

// An upload needs a limit in bytes. This one leaves 2,500 for each row, with all its other columns.
export mutation upload(
  staff: Staff,
  edit db: State,
  edit tx: Tx,
  file: calls.Upload<50_000_000>,
) -> Counts {
  user = User.of_staff(staff)
  rule_ids = Map.of(
    db.rules.all().to_list(),
    ((id, row)) => (unicode.name_key(access.open(user, row).details.name), id),
  )
  context = Context { rule_ids, history: access.history(db, user), now: tx.now }
  record_all(edit db, user, results_file.read(file.bytes, context), tx.user_id, tx.now)
}

// If this fails, the store undoes what it had done.
fn record_all(edit db: State, user: User, entries: [Entry], user_id: Str, now: Moment) -> Counts {
  claim if succeeds {
    result.added + result.changed + result.unchanged == entries.size
  }

  // Every row is saved, and every other result stays.
  claim if succeeds {
    every date: Date {
      every rule_id: Text {
        saved_outcome(db, date, rule_id) == after_rows(old db, entries, date, rule_id)
      }
    }
  }

  claim changes_only_results(old db, db, user_id, now)

  history = access.history(db, user)
  var counts = Counts {}
  for done, entry in entries {
    invariant changes_only_results(old db, db, user_id, now)
    invariant counts.added + counts.changed + counts.unchanged == done
    invariant every date: Date {
      every rule_id: Text {
        saved_outcome(db, date, rule_id) == after_rows(old db, entries[..done], date, rule_id)
      }
    }

    was = access.outcome_of(db, user, entry.date, entry.rule_id)
    if was == entry.outcome {
      counts.unchanged += 1
      continue
    }

    if was is none { counts.added += 1 } else { counts.changed += 1 }
    save(edit db, history, entry.date, entry.rule_id, entry.outcome, user_id, now)
  }

  counts
}

export mutation enter(
  staff: Staff,
  edit db: State,
  edit tx: Tx,
  date: Date,
  rule_id: Text,
  outcome: Outcome,
) {
  _ = access.rule(db, rule_id)
  if db.results.has((date, rule_id)) {
    fail calls.invalid("That rule already has a result for {date}. Correct it on the day's page.")
  }

  history = access.history(db, User.of_staff(staff))
  save(edit db, history, date, rule_id, outcome, tx.user_id, tx.now)
}

export mutation correct(
  staff: Staff,
  edit db: State,
  edit tx: Tx,
  date: Date,
  rule_id: Text,
  change: Edit<Outcome>,
) -> Outcome {
  user = User.of_staff(staff)
  was = existing(db, user, date, rule_id)
  outcome = change.over(was)
  if outcome != was {
    save(edit db, access.history(db, user), date, rule_id, outcome, tx.user_id, tx.now)
  }

  outcome
}

export mutation remove(staff: Staff, edit db: State, edit tx: Tx, seen: Seen<Entry>) {
  (user, date, rule_id) = (User.of_staff(staff), seen.value.date, seen.value.rule_id)
  seen.check_unchanged(Entry { date, rule_id, outcome: existing(db, user, date, rule_id) })
  db.results.remove((date, rule_id))
  if db.results.count_under(date) == 0 {
    db.days.remove(date)
  } else {
    mark_changed(edit db, access.history(db, user), date, tx.user_id, tx.now)
  }
}

export mutation remove_day(staff: Staff, edit db: State, seen: Seen<ShownDay>) {
  date = seen.value.summary.date
  seen.check_unchanged(days.look_up(db, User.of_staff(staff), date))
  _ = db.results.remove_range(:under(date))
  db.days.remove(date)
}

fn existing(db: State, user: User, date: Date, rule_id: Str) -> Outcome {
  access.outcome_of(db, user, date, rule_id) else fail calls.not_found("There's no such result.")
}

fn save(
  edit db: State,
  history: History,
  date: Date,
  rule_id: Str,
  outcome: Outcome,
  user_id: Str,
  now: Moment,
) {
  mark_changed(edit db, history, date, user_id, now)
  setting_id = in_force.setting_all_day(history, date, rule_id)
  db.results.put((date, rule_id), Private(user_id, Result { outcome, setting_id }))
}

// This refuses a day that can't have results.
fn mark_changed(edit db: State, history: History, date: Date, user_id: Str, now: Moment) {
  if in_force.date_fault(history, date, now) is some(reason) {
    fail calls.invalid(reason, field: "date")
  }

  plan_number = in_force.plan_on(history, date) else panic("having no plan is a fault")
  db.days.put(date, Private(user_id, Day { plan_number, changed_at: now }))
}

// ## What the claims mean

spec fn saved_outcome(db: State, date: Date, rule_id: Str) -> Outcome? {
  state.inside(try db.results.row((date, rule_id))).outcome
}

spec fn after_rows(db: State, entries: [Entry], date: Date, rule_id: Str) -> Outcome? {
  entry = entries.last() else return saved_outcome(db, date, rule_id)
  if entry.date == date and entry.rule_id == rule_id { return entry.outcome }
  after_rows(db, entries[..entries.size - 1], date, rule_id)
}

// Only days and results have changed, and each as `State.rules` asks.
spec fn changes_only_results(before: State, after: State, user_id: Str, now: Moment) -> Bool {
  identical(after, State { ..before, days: after.days, results: after.results })
    and (every date: Date {
      identical(after.days.row(date), before.days.row(date))
        or (after.days.row(date) is some(row)
          and in_force.end_of(date) <= now
          and in_force.plan_on(state.history_of(before), date) == state.inside(row).plan_number
          and row.owner == user_id
          and state.inside(row).changed_at == now)
    })
    and every key: (Date, Text) {
      identical(after.results.row(key), before.results.row(key))
        or (after.results.row(key) is some(row)
          and state.inside(row).setting_id
            == in_force.setting_all_day(state.history_of(before), key.0, key.1))
    }
}
