// Explains the suggestion, by the steps that it took and the ones that would come after them.
import server/backend { User }
import ../share/figures { Setting, Settings, Totals }
import ../share/steps { Step }
import ./access { ActiveRule }
import ./state { State }
import ./suggestion { Move, after_moves, climb, follows_method, lightest, load, suggest }

// `totals` are those of the whole plan, once this step and all before it have been taken.
pub data RankedStep { key number: Int, rule_name: Text, step: Step, totals: Totals, is_taken: Bool }

// `start` is with every rule at its lightest.
pub data Ranking { start: Totals, steps: List<RankedStep> }

export query show(user: User, db: State) -> Ranking {
  rank(access.active_rules(db, user), db.capacity else 0)
}

fn rank(active: [ActiveRule], capacity: Int) -> Ranking {
  spec options = active.map(rule => rule.details.settings)
  spec suggested = suggest(options, capacity)
  spec further = climb(options, suggested.settings, Int.max_value())
  spec taken_count = suggested.moves.size
  claim adds_up(result.start, options.map(lightest))
  claim result.steps.size == taken_count + further.moves.size
  claim explains(result.steps[..taken_count], active, options.map(lightest), suggested.moves)
  claim explains(result.steps[taken_count..], active, suggested.settings, further.moves)
  claim every i, step in result.steps {
    step.number == i + 1 and step.is_taken == (i < taken_count)
  }

  // The page says of each step that wasn't taken how far over capacity it would be.
  claim every step in result.steps { step.is_taken or step.totals.referrals > capacity }

  rules = active.map(rule => rule.details.settings)
  start = rules.map(lightest)
  taken = suggest(rules, capacity)
  beyond = climb(rules, taken.settings, Int.max_value())
  within = ranked(active, start, taken.moves, 1, true)
  over = ranked(active, taken.settings, beyond.moves, within.size + 1, false)

  // The first of these didn't fit, and the totals only rise from there.
  prove if beyond.moves.size > 0 { over[0].totals.referrals > capacity } by {
    spec first = beyond.moves[0]
    prove after_moves(taken.settings, beyond.moves[..0]) == taken.settings
    prove suggestion.is_best_move(rules, taken.settings, first, Int.max_value())
    prove load(taken.settings) + first.step.to.referrals - first.step.from.referrals > capacity
    prove after_moves(taken.settings, beyond.moves[..1])
      == taken.settings.with_item_at(first.rule, first.step.to)
  }

  Ranking { start: Totals(start), steps: within + over }
}

fn ranked(
  active: [ActiveRule],
  start: [Setting],
  moves: [Move],
  first_number: Int,
  is_taken: Bool,
) -> List<RankedStep> {
  proved require start.size == active.size and go_on_from(start, moves)
  claim explains(result, active, start, moves)
  claim every i, step in result {
    step.number == first_number + i and step.is_taken == is_taken
  }

  claim every step in result { step.totals.referrals >= result[0].totals.referrals }

  var totals = Totals(start), steps = List<RankedStep>()
  for i, move in moves {
    invariant adds_up(totals, after_moves(start, moves[..i]))
    invariant explains(steps, active, start, moves[..i])

    totals.referrals += move.step.extra_referrals()
    totals.frauds += move.step.extra_frauds()
    steps.push(RankedStep {
      number: first_number + i,
      rule_name: active[move.rule].details.name,
      step: move.step,
      totals,
      is_taken,
    })
  }

  steps
}

// ## What the claims mean

// Whether each step shows its move, with the totals of the whole plan that the move leads to.
spec fn explains(
  steps: [RankedStep],
  active: [ActiveRule],
  start: [Setting],
  moves: [Move],
) -> Bool {
  steps.size == moves.size and every i, move in moves {
    steps[i].step == move.step
      and move.rule < active.size
      and steps[i].rule_name == active[move.rule].details.name
      and adds_up(steps[i].totals, after_moves(start, moves[..i + 1]))
  }
}

spec fn adds_up(totals: Totals, settings: [Setting]) -> Bool {
  totals.referrals == load(settings)
    and totals.frauds.units == settings.sum(setting => setting.frauds.units)
}

// Whether each move goes up from the setting that those before it left its rule at.
spec fn go_on_from(start: [Setting], moves: [Move]) -> Bool {
  every i, move in moves {
    move.rule < start.size
      and move.step.from == after_moves(start, moves[..i])[move.rule]
      and move.step.to.referrals > move.step.from.referrals
  }
}
