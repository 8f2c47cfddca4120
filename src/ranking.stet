// Explains the suggestion, by the steps that it took and the ones that would come after them.
import server/backend { User }
import ../share/figures { Totals }
import ../share/steps { Step }
import ./access
import ./state { State }
import ./suggestion { climb, lightest, suggest }

// `totals` are those of the whole plan, once this step and all before it have been taken.
pub data RankedStep { key number: Int, rule_name: Text, step: Step, totals: Totals, is_taken: Bool }

// `start` is with every rule at its lightest.
pub data Ranking { start: Totals, steps: List<RankedStep> }

export query show(user: User, db: State) -> Ranking {
  active = access.active_rules(db, user)
  rules = active.map(rule => rule.details.settings)
  taken = suggest(rules, db.capacity else 0)
  beyond = climb(rules, taken.settings, Int.max_value())

  start = Totals(rules.map(lightest))
  var totals = start, steps = List<RankedStep>()
  for i, move in taken.moves + beyond.moves {
    totals.referrals += move.step.extra_referrals()
    totals.frauds += move.step.extra_frauds()
    steps.push(RankedStep {
      number: i + 1,
      rule_name: active[move.rule].details.name,
      step: move.step,
      totals,
      is_taken: i < taken.moves.size,
    })
  }

  Ranking { start, steps }
}
