// Suggests a setting for each rule, by repeatedly taking the step that catches the most extra fraud
// per extra referral. Here a rule is just its settings, and is known by its place in the list.
import ../share/figures { Setting, Settings, total_frauds, total_referrals }
import ../share/steps { Step }

pub data Move { rule: Size, step: Step }

// A setting for each rule, and the moves that led there, in order.
pub data Suggestion { settings: List<Setting>, moves: List<Move> }

pub fn suggest(rules: [Settings], capacity: Int) -> Suggestion {
  claim terminates
  claim is_plan(rules, result.settings)
  claim total_referrals(result.settings) <= max(capacity, total_referrals(rules.map(lightest)))

  // It fits if any plan would.
  claim every other: List<Setting> {
    if is_plan(rules, other) { load(result.settings) <= max(capacity, load(other)) }
  }

  claim follows_method(rules, rules.map(lightest), result.moves, capacity)
  claim result.settings == after_moves(rules.map(lightest), result.moves)
  claim leaves_nothing_idle(rules, result.settings, capacity)
  claim every rule in 0..rules.size { wastes_nothing(rules[rule], result.settings[rule]) }

  prove every other: List<Setting> {
    if is_plan(rules, other) { load(rules.map(lightest)) <= load(other) }
  } by {
    lighter_settings_send_fewer(rules.map(lightest), other)
  }

  climb(rules, rules.map(lightest), capacity)
}

pub fn lightest(settings: Settings) -> Setting {
  claim settings.has(result)
  claim every other in settings { result.referrals <= other.referrals }
  claim every other in settings {
    if other.referrals == result.referrals { other.frauds <= result.frauds }
  }

  settings.min_by(it => (it.referrals, -it.frauds.units)) else panic("a rule has a setting")
}

// Goes on from `start` until no step that would catch more fraud fits.
pub fn climb(rules: [Settings], start: [Setting], capacity: Int) -> Suggestion {
  proved require is_plan(rules, start)
  claim terminates
  claim is_plan(rules, result.settings)
  claim total_referrals(result.settings) <= max(capacity, total_referrals(start))

  // Nobody is given more to review on a rule without catching more fraud for it.
  claim every rule in 0..rules.size { is_no_worse(result.settings[rule], start[rule]) }

  claim follows_method(rules, start, result.moves, capacity)
  claim result.settings == after_moves(start, result.moves)
  claim leaves_nothing_idle(rules, result.settings, capacity)
  claim every rule in 0..rules.size {
    if wastes_nothing(rules[rule], start[rule]) {
      wastes_nothing(rules[rule], result.settings[rule])
    }
  }

  var settings: List<Setting> = start, moves = List<Move>()
  loop {
    decreases max(capacity - load(settings), 0)
    invariant settings == after_moves(start, moves)
    invariant follows_method(rules, start, moves, capacity)
    invariant every rule in 0..rules.size {
      if wastes_nothing(rules[rule], start[rule]) { wastes_nothing(rules[rule], settings[rule]) }
    }

    room = capacity - total_referrals(settings)
    move = best_of(open_moves(rules, settings, room)) else break
    proof best_move_wastes_nothing(rules, settings, move, capacity)
    settings[move.rule] = move.step.to
    moves.push(move)
  }

  Suggestion { settings, moves }
}

// Every move that fits and catches more fraud. One may skip settings, so that a poor setting
// doesn't hide a good one behind it.
fn open_moves(rules: [Settings], current: [Setting], room: Int) -> List<Move> {
  proved require current.size == rules.size
  claim every move in result {
    move.rule < rules.size
      and move.step.from == current[move.rule]
      and rules[move.rule].has(move.step.to)
      and is_worth_taking(move.step, room)
  }

  claim every rule in 0..rules.size {
    every to in rules[rule] {
      step = Step { from: current[rule], to }
      if is_worth_taking(step, room) { result.has(Move { rule, step }) }
    }
  }

  claim is_oldest_first(result)

  var moves = List<Move>()
  for rule, settings in rules {
    invariant is_oldest_first(moves) and every move in moves { move.rule <= rule }

    for to in settings {
      invariant is_oldest_first(moves) and every move in moves { move.rule <= rule }

      step = Step { from: current[rule], to }
      if 0 < step.extra_referrals() <= room and step.extra_frauds() > 0 {
        moves.push(Move { rule, step })
      }
    }
  }

  moves
}

fn best_of(moves: [Move]) -> Move? {
  proved require every move in moves { cost(move.step) > 0 }
  proved require is_oldest_first(moves)
  claim (result is none) == moves.is_empty()
  claim if result is some(best) {
    moves.has(best) and every rival in moves { is_as_good(best, rival) }
  }

  var leader = try moves.first()
  for done, move in moves {
    invariant moves.has(leader) and every i in 0..done { is_as_good(leader, moves[i]) }

    if not is_better(move.step, leader.step) { continue }

    // A move that beats the leader beats all that the leader did.
    prove every i in 0..done { is_as_good(move, moves[i]) }

    leader = move
  }

  leader
}

// Multiplying across compares the two rates exactly. A tie goes to the smaller step, which leaves
// more room for the next.
fn is_better(step: Step, other: Step) -> Bool {
  ours = step.extra_frauds().units * other.extra_referrals()
  theirs = other.extra_frauds().units * step.extra_referrals()
  ours > theirs or (ours == theirs and step.extra_referrals() < other.extra_referrals())
}

// ## What the claims mean

pub spec fn is_plan(rules: [Settings], settings: [Setting]) -> Bool {
  settings.size == rules.size and every rule in 0..rules.size { rules[rule].has(settings[rule]) }
}

// How many referrals a plan sends in a day.
pub spec fn load(settings: [Setting]) -> Int { settings.sum(setting => setting.referrals) }

// The plan that these moves lead to.
pub spec fn after_moves(start: [Setting], moves: [Move]) -> [Setting] {
  claim result.size == start.size

  last = moves.last() else return start
  earlier = after_moves(start, moves[..moves.size - 1])
  if last.rule < earlier.size { earlier.with_item_at(last.rule, last.step.to) } else { earlier }
}

// The brief's method: each move was the best one open, once those before it had been made.
pub spec fn follows_method(
  rules: [Settings],
  start: [Setting],
  moves: [Move],
  capacity: Int,
) -> Bool {
  every i in 0..moves.size {
    is_best_move(rules, after_moves(start, moves[..i]), moves[i], capacity)
  }
}

pub spec fn is_best_move(rules: [Settings], current: [Setting], move: Move, capacity: Int) -> Bool {
  room = capacity - load(current)
  current.size == rules.size
    and move.rule < rules.size
    and move.step.from == current[move.rule]
    and rules[move.rule].has(move.step.to)
    and is_worth_taking(move.step, room)
    and every rule in 0..rules.size {
      every to in rules[rule] {
        rival = Step { from: current[rule], to }
        if is_worth_taking(rival, room) { is_as_good(move, Move { rule, step: rival }) }
      }
    }
}

// Whether no stricter setting could catch more fraud with the reviews that are left over.
spec fn leaves_nothing_idle(rules: [Settings], settings: [Setting], capacity: Int) -> Bool {
  room = capacity - total_referrals(settings)
  settings.size == rules.size and every rule in 0..rules.size {
    every to in rules[rule] { not is_worth_taking(Step { from: settings[rule], to }, room) }
  }
}

// Whether none of a rule's other settings would catch more fraud without more reviews.
spec fn wastes_nothing(settings: [Setting], chosen: Setting) -> Bool {
  every other in settings {
    other.referrals > chosen.referrals or other.frauds <= chosen.frauds
  }
}

spec fn is_no_worse(setting: Setting, start: Setting) -> Bool {
  setting == start or setting.frauds > start.frauds
}

spec fn is_worth_taking(step: Step, room: Int) -> Bool { 0 < cost(step) <= room and gain(step) > 0 }

// Whether a move catches more extra fraud per extra referral than its rival. A tie goes to the
// smaller step, and then to the older rule.
spec fn is_as_good(move: Move, rival: Move) -> Bool {
  lead = gain(move.step) * cost(rival.step) - gain(rival.step) * cost(move.step)
  if lead != 0 { return lead > 0 }
  if cost(move.step) != cost(rival.step) { return cost(move.step) < cost(rival.step) }
  move.rule <= rival.rule
}

spec fn is_oldest_first(moves: [Move]) -> Bool {
  every later in 0..moves.size {
    every earlier in 0..later { moves[earlier].rule <= moves[later].rule }
  }
}

spec fn cost(step: Step) -> Int { step.to.referrals - step.from.referrals }

spec fn gain(step: Step) -> Int { step.to.frauds.units - step.from.frauds.units }

// A setting that caught more with no more referrals would have been a better move.
proof fn best_move_wastes_nothing(
  rules: [Settings],
  current: [Setting],
  move: Move,
  capacity: Int,
) {
  require is_best_move(rules, current, move, capacity)
  claim if wastes_nothing(rules[move.rule], move.step.from) {
    wastes_nothing(rules[move.rule], move.step.to)
  }

  prove every to in rules[move.rule] {
    rival = Step { from: move.step.from, to }
    if 0 < cost(rival) <= cost(move.step) and gain(rival) > gain(move.step) {
      gain(rival) * cost(move.step) > gain(move.step) * cost(rival)
    }
  }
}

proof fn lighter_settings_send_fewer(lighter: [Setting], other: [Setting]) {
  require lighter.size == other.size
  require every i in 0..lighter.size { lighter[i].referrals <= other[i].referrals }
  claim load(lighter) <= load(other)

  if lighter.size > 0 { lighter_settings_send_fewer(lighter[1..], other[1..]) }
}
