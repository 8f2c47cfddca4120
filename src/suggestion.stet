// Suggests a setting for each rule, by repeatedly taking the step that catches the most extra fraud
// per extra referral. Here a rule is just its settings, and is known by its place in the list.
import ../share/figures { Setting, Settings, total_frauds, total_referrals }
import ../share/steps { Step }

pub data Move { rule: Size, step: Step }

// A setting for each rule, and the moves that led there, in order.
pub data Suggestion { settings: List<Setting>, moves: List<Move> }

pub fn suggest(rules: [Settings], capacity: Int) -> Suggestion {
  claim is_plan(rules, result.settings)
  claim total_referrals(result.settings) <= max(capacity, total_referrals(rules.map(lightest)))
  claim leaves_nothing_idle(rules, result.settings, capacity)

  climb(rules, rules.map(lightest), capacity)
}

pub fn lightest(settings: Settings) -> Setting {
  claim settings.has(result)
  claim every other in settings { result.referrals <= other.referrals }

  settings.min_by(it => (it.referrals, -it.frauds.units)) else panic("a rule has a setting")
}

// Goes on from `start` until no step that would catch more fraud fits.
pub fn climb(rules: [Settings], start: [Setting], capacity: Int) -> Suggestion {
  proved require is_plan(rules, start)
  claim is_plan(rules, result.settings)
  claim total_referrals(result.settings) <= max(capacity, total_referrals(start))

  // Nobody is given more to review on a rule without catching more fraud for it.
  claim every rule in 0..rules.size { is_no_worse(result.settings[rule], start[rule]) }

  claim leaves_nothing_idle(rules, result.settings, capacity)

  var settings: List<Setting> = start, moves = List<Move>()
  loop {
    room = capacity - total_referrals(settings)
    move = best_of(open_moves(rules, settings, room)) else break
    settings[move.rule] = move.step.to
    moves.push(move)
  }

  Suggestion { settings, moves }
}

// Every move that fits and catches more fraud. One may skip settings, so that a poor setting
// doesn't hide a good one behind it.
fn open_moves(rules: [Settings], current: [Setting], room: Int) -> List<Move> {
  proved require current.size == rules.size
  claim every move in result {
    move.rule < rules.size
      and move.step.from == current[move.rule]
      and rules[move.rule].has(move.step.to)
      and is_worth_taking(move.step, room)
  }

  claim every rule in 0..rules.size {
    every to in rules[rule] {
      step = Step { from: current[rule], to }
      if is_worth_taking(step, room) { result.has(Move { rule, step }) }
    }
  }

  var moves = List<Move>()
  for rule, settings in rules {
    for to in settings {
      step = Step { from: current[rule], to }
      if 0 < step.extra_referrals() <= room and step.extra_frauds() > 0 {
        moves.push(Move { rule, step })
      }
    }
  }

  moves
}

fn best_of(moves: [Move]) -> Move? {
  proved require every move in moves { cost(move.step) > 0 }
  claim (result is none) == moves.is_empty()
  claim if result is some(best) {
    moves.has(best) and every rival in moves { is_as_good(best.step, rival.step) }
  }

  var leader = try moves.first()
  for done, move in moves {
    invariant moves.has(leader) and every i in 0..done { is_as_good(leader.step, moves[i].step) }

    if not is_better(move.step, leader.step) { continue }

    // A move that beats the leader beats all that the leader did.
    prove every i in 0..done { is_as_good(move.step, moves[i].step) }

    leader = move
  }

  leader
}

// Multiplying across compares the two rates exactly. A tie goes to the smaller step, which leaves
// more room for the next.
fn is_better(step: Step, other: Step) -> Bool {
  ours = step.extra_frauds().units * other.extra_referrals()
  theirs = other.extra_frauds().units * step.extra_referrals()
  ours > theirs or (ours == theirs and step.extra_referrals() < other.extra_referrals())
}

// ## What the claims mean

pub spec fn is_plan(rules: [Settings], settings: [Setting]) -> Bool {
  settings.size == rules.size and every rule in 0..rules.size { rules[rule].has(settings[rule]) }
}

// Whether no stricter setting could catch more fraud with the reviews that are left over.
spec fn leaves_nothing_idle(rules: [Settings], settings: [Setting], capacity: Int) -> Bool {
  room = capacity - total_referrals(settings)
  settings.size == rules.size and every rule in 0..rules.size {
    every to in rules[rule] { not is_worth_taking(Step { from: settings[rule], to }, room) }
  }
}

spec fn is_no_worse(setting: Setting, start: Setting) -> Bool {
  setting == start or setting.frauds > start.frauds
}

spec fn is_worth_taking(step: Step, room: Int) -> Bool { 0 < cost(step) <= room and gain(step) > 0 }

// Whether a step catches at least as much extra fraud per extra referral as its rival.
spec fn is_as_good(step: Step, rival: Step) -> Bool {
  gain(step) * cost(rival) >= gain(rival) * cost(step)
}

spec fn cost(step: Step) -> Int { step.to.referrals - step.from.referrals }

spec fn gain(step: Step) -> Int { step.to.frauds.units - step.from.frauds.units }
