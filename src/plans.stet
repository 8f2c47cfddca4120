// The plans that have been adopted.
import calls
import format { Flat }
import server/backend { User }
import ../share/figures { Totals }
import ../share/plan { Line, totals_of }
import ./access
import ./state { State }

pub data ShownPlan {
  key number: Int,
  capacity: Int,
  lines: List<Line>,
  note: Text,
  adopted_by: Text,
  adopted_at: Moment,
  back_to: Int?,
  is_in_force: Bool,
  previous: List<Line>?,
}

export query one(user: User, db: State, number: Int) -> ShownPlan {
  plan = access.adopted_plan(db, user, number) else fail calls.not_found("There's no such plan.")
  ShownPlan {
    number,
    capacity: plan.capacity,
    lines: plan.lines,
    note: plan.note,
    adopted_by: plan.adopted_by,
    adopted_at: plan.adopted_at,
    back_to: plan.back_to,
    is_in_force: number == db.plans.size(),
    previous: access.adopted_plan(db, user, number - 1)?.lines,
  }
}

pub data ListedPlan {
  key number: Int,
  capacity: Int,
  totals: Flat<Totals>,  // In a reply, its fields are among the plan's own.
  note: Text,
  adopted_by: Text,
  adopted_at: Moment,
  back_to: Int?,
}

// Gives the newest first.
export query list(user: User, db: State) -> List<ListedPlan> {
  db.plans.all().reversed().map(row => {
    saved = row.value()
    plan = access.open(user, saved)
    ListedPlan {
      number: row.key(),
      capacity: plan.capacity,
      totals: Flat(totals_of(plan.lines)),
      note: plan.note,
      adopted_by: plan.adopted_by,
      adopted_at: plan.adopted_at,
      back_to: plan.back_to,
    }
  })
}
