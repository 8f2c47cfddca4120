// The plans that have been adopted.
import calls
import server/backend { User }
import ../share/plan { Line }
import ./access
import ./state { State }

pub data ShownPlan {
  key number: Int,
  capacity: Int,
  lines: List<Line>,
  note: Text,
  adopted_by: Text,
  adopted_at: Moment,
  is_in_force: Bool,
}

export query one(user: User, db: State, number: Int) -> ShownPlan {
  plan = access.adopted_plan(db, user, number) else fail calls.not_found("There's no such plan.")
  ShownPlan {
    number,
    capacity: plan.capacity,
    lines: plan.lines,
    note: plan.note,
    adopted_by: plan.adopted_by,
    adopted_at: plan.adopted_at,
    is_in_force: number == db.plans.size(),
  }
}
