// The recorded days, each compared with the plan that was in force as it began.
import calls
import time { Date }
import server/backend { User }
import ../share/figures { Frauds, Outcome, Setting, Totals }
import ../share/plan { setting_for, totals_of }
import ./access
import ./account
import ./state { Plan, State }

// `capacity` and `expected` are as the plan was adopted.
pub data DaySummary {
  key date: Date,
  plan_number: Int,
  capacity: Int,
  expected: Totals,
  real: Totals,
  missing_count: Int,
}

// Gives the newest first.
export query list(user: User, db: State) -> List<DaySummary> {
  db.days.all().to_list().reversed().map(((date, row)) => {
    number = access.open(user, row).plan_number
    summarize(db, user, date, number, plan_of_day(db, user, number))
  })
}

fn plan_of_day(db: State, user: User, number: Int) -> Plan {
  access.adopted_plan(db, user, number) else panic("a day's plan is never removed")
}

fn summarize(db: State, user: User, date: Date, plan_number: Int, plan: Plan) -> DaySummary {
  DaySummary {
    date,
    plan_number,
    capacity: plan.capacity,
    expected: totals_of(plan.lines),
    real: real_totals(db, user, date),
    missing_count: plan.lines.count(
      line => is_missing(db, date, line.rule_id, line.setting.referrals)
    ),
  }
}

// A result is only missing if the day's plan expected referrals from its rule.
fn is_missing(db: State, date: Date, rule_id: Str, expected: Int) -> Bool {
  expected > 0 and not db.results.has((date, rule_id))
}

fn real_totals(db: State, user: User, date: Date) -> Totals {
  outcomes = db.results.all().under(date).values().map(row => copy access.open(user, row).outcome)
  Totals {
    referrals: outcomes.sum(it => Int(it.referrals)),
    frauds: Frauds.units(100 * outcomes.sum(it => Int(it.frauds))),
  }
}

// The latest recorded days of the plan in force, and how many were over its capacity.
pub data RecentDays { plan_number: Int, capacity: Int, count: Int, over_count: Int }

// Gives none until a plan has been adopted.
export query recent(user: User, db: State) -> RecentDays? {
  (plan_number, capacity) = (db.plans.size(), (try access.plan_in_force(db, user)).capacity)

  // The plan in force is the newest, so its days are too.
  latest = db.days.all().reversed().limit(7).to_list()
  own = latest.filter(it => access.open(user, it.1).plan_number == plan_number)
  RecentDays {
    plan_number,
    capacity,
    count: own.size,
    over_count: own.count(it => real_totals(db, user, it.0).referrals > capacity),
  }
}

// A rule that's in the day's plan or has a result. `name` is the one that it has now, which is what
// a file has to call it.
pub data DayRule {
  key id: Text,
  name: Text,
  planned: Setting?,
  outcome: Outcome?,
  overrun: Int?,  // This is none if there's no result.
  is_missing: Bool,
}

pub data ShownDay {
  summary: DaySummary,
  rules: List<DayRule>,
  changed_by: Text,
  changed_at: Moment,
}

export query one(user: User, db: State, date: Date) -> ShownDay { look_up(db, user, date) }

pub fn look_up(db: State, user: User, date: Date) -> ShownDay {
  row = db.days.get(date) else fail calls.not_found("That day has no results.")
  day = access.open(user, row)
  plan = plan_of_day(db, user, day.plan_number)
  rules = db.rules.all().to_list().filter_map(((id, rule)) => {
    (planned, outcome) = (setting_for(plan.lines, id), access.outcome_of(db, user, date, id))
    if planned is none and outcome is none { return none }
    expected = planned?.referrals else 0
    DayRule {
      id,
      name: access.open(user, rule).details.name,
      planned,
      outcome,
      overrun: outcome.map(it => Int(it.referrals) - expected),
      is_missing: is_missing(db, date, id, expected),
    }
  })

  ShownDay {
    summary: summarize(db, user, date, day.plan_number, plan),
    rules: rules.sorted_by(rule => (rule.overrun is none, -(rule.overrun else 0))),
    changed_by: account.name_of(db, row.owner),
    changed_at: day.changed_at,
  }
}
