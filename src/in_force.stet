// Which plan and which settings were in force on a day. Days run from midnight to midnight UTC.
import time { Date }
import ../share/plan { setting_for }
import ./state { Plan }

// The adopted plans with their numbers, and the oldest first.
pub type History = List<(Int, Plan)>

pub fn end_of(date: Date) -> Moment { date.start_of_day() + 24h }

// The position of the plan that was in force as the day began.
fn first_of(history: History, date: Date) -> Int? {
  history.find_last_where(it => it.1.adopted_at <= date.start_of_day())
}

// The number of the day's plan.
pub fn plan_on(history: History, date: Date) -> Int? {
  claim (result is none) == every entry in history { entry.1.adopted_at > date.start_of_day() }
  claim if result is some(number) {
    any i in 0..history.size {
      history[i].0 == number and is_in_force(history, i, date.start_of_day())
    }
  }

  history[try first_of(history, date)].0
}

// Returns why a day can't have results, or none if it can.
pub fn date_fault(history: History, date: Date, now: Moment) -> Text? {
  claim (result is none) == (end_of(date) <= now and plan_on(history, date) is not none)

  if now < end_of(date) { return "{date} hasn't ended yet, in UTC." }
  if plan_on(history, date) is none { return "No plan was in force when {date} began." }
  none
}

// The id of the setting that the rule was at from the start of the day to its end, if there's one.
pub fn setting_all_day(history: History, date: Date, rule_id: Str) -> Int? {
  // At no moment of the day was there no plan, or one that had the rule any other way.
  claim if result is some(id) {
    plan_on(history, date) is not none and every moment: Moment {
      every i in 0..history.size {
        if date.start_of_day() <= moment < end_of(date) and is_in_force(history, i, moment) {
          setting_for(history[i].1.lines, rule_id)?.id == id
        }
      }
    }
  }

  // A day isn't left out, unless a plan that was adopted during it moved the rule or dropped it.
  claim every first in 0..history.size {
    if is_in_force(history, first, date.start_of_day()) {
      id = setting_for(history[first].1.lines, rule_id)?.id
      result == id or any later in first + 1..history.size {
        history[later].1.adopted_at < end_of(date)
          and setting_for(history[later].1.lines, rule_id)?.id != id
      }
    }
  }

  first = try first_of(history, date)
  id = (try setting_for(history[first].1.lines, rule_id)).id
  end = end_of(date)
  stayed = history[first + 1..].all(
    it => it.1.adopted_at >= end or setting_for(it.1.lines, rule_id)?.id == id
  )
  if stayed { id } else { none }
}

// ## What the claims mean

// The plan at this position had been adopted by then, and no later one had.
spec fn is_in_force(history: History, position: Int, moment: Moment) -> Bool {
  0 <= position < history.size
    and history[position].1.adopted_at <= moment
    and every later in position + 1..history.size { history[later].1.adopted_at > moment }
}
