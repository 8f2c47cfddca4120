// Runs generated actions on the server and on a plain model of NOTES.md, and compares all that the
// team is shown after each. Proofs can't tell that a mutation saves what it was asked to.
import calls { Edit, Seen }
import time { Date }
import server/scenarios { TestClient, kill, start }
import ../share/figures {
  Entry, Frauds, Outcome, Referrals, RuleDetails, RuleName, Setting, Settings, Totals,
}
import ../share/plan { Line }
import ./account { signed_in }
import ./days
import ./drift { Difference }
import ./handover { Ownership }
import ./main { play }
import ./people { invited }
import ./plans
import ./ranking
import ./readings { going_back_review }
import ./results { Counts }
import ./rules
import ./samples { Drawn, Small, drawn_rule, march }
import ./sheet { Reason }
import ./suggestion { slow_suggestion }
import ./team {
  adopt_draft, change_settings, go_back, header, hold, manager, outcome, set_capacity, skip_to,
  uploading, using_measured,
}

type Which = first | second | third
type Engineer = ann | bo
type SettingId = Int where 0 <= it <= 2
type Capacity = Int where 0 <= it <= 40

// With so few ids and names, a name often changes rows, or goes and comes back.
type Few = Int where 0 <= it <= 3
data TypedRow { id: Few, level: Few, is_in_capitals: Bool, referrals: Small, halves: Small }
type TypedRows = (TypedRow, TypedRow?, TypedRow?, TypedRow?)

type Action =
  | new_figures(Engineer, Which, Drawn)
  | retype(Which, TypedRows)
  | retire_or_restore(Engineer, Which)
  | hand_over(Which, Engineer)
  | new_capacity(Capacity)
  | hold(Which, SettingId)
  | release(Which)
  | switch_refits
  | adopt
  | go_back(Few)  // How many plans before the one in force.
  | restart
  | on_results(ResultAction)

// An `Ago` counts days back from today.
type Ago = Int where 0 <= it <= 12

type ResultAction =
  | pass_days(Ago)
  | upload(Few, Ago, (Small?, Small?, Small?))  // Its newest day, its length and each rule's size.
  | enter_or_correct(Ago, Which, Small)
  | remove_result(Ago, Which)
  | remove_day(Ago)
  | use_measured(Engineer, Which, SettingId)

type Actions = List<Action> where it.size <= 16

// Leaves out a row that repeats an id or a name, which a form can't send.
fn as_settings(form: TypedRows) -> Settings {
  typed = [some(form.0), form.1, form.2, form.3].filter_map(row => row)
  figures = drawn_rule(typed.map(row => (row.referrals, row.halves)))
  var rows = List<Setting>()
  for i, row in typed {
    if typed[..i].any(other => other.id == row.id or other.level == row.level) { continue }
    name = if row.is_in_capitals { "LEVEL {row.level}" } else { "Level {row.level}" }
    rows.push(Setting { ..figures[i], id: row.id, name })
  }

  rows
}

// ## The model

data ModelRule {
  id: Text,
  name: Text,
  owner: Engineer,
  settings: Settings,
  last_names: Map<Int, Text>,  // By id, for every setting that the rule has ever had.
  is_retired: Bool = false,
  held: Int? = none,
}

data Model {
  rules: List<ModelRule> = [],
  capacity: Int,
  refits: Bool = false,
  plans: List<(Int, List<Line>)> = [],  // Each has its capacity.
  marks: Map<Int, Int> = Map(),         // The plan that each went back to, by number.

  // Days count from 1 March. It's always morning, so no plan is adopted as a day begins.
  today: Int = 0,
  adoption_days: List<Int> = [],
  results: Map<(Int, Text), Outcome> = Map(),  // By the day and the rule's id.
}

fn in_order(settings: [Setting]) -> Settings {
  settings.sorted_by(it => -it.frauds.units).sorted_by(it => it.referrals)
}

fn ModelRule.setting(self, id: Int?) -> Setting? { @settings.first_where(it => it.id == id) }

// Returns the id of the setting that a row is, or none if it's a new one.
fn ModelRule.recognize(self, row: Setting, rows: [Setting]) -> Int? {
  for kept in @settings {
    if kept.name.equals_no_case_ascii(row.name) { return kept.id }
  }

  for id, name in @last_names {
    if @setting(id) is none and name.equals_no_case_ascii(row.name) { return id }
  }

  renamed = try @setting(row.id)
  if rows.any(other => other.name.equals_no_case_ascii(renamed.name)) { none } else { renamed.id }
}

// A new setting has whichever id the server gave it in `saved`, so long as no other ever had that.
fn ModelRule.save(edit self, rows: Settings, saved: [Setting]) {
  var settings = List<Setting>()
  for row in rows {
    known = @recognize(row, rows)
    id = known else saved.first_where(it => it.name == row.name)?.id else panic("it wasn't saved")
    expect known is not none or not @last_names.has(id)
    settings.push(Setting { ..row, id })
  }

  @settings = in_order(settings)
  for setting in settings { @last_names[setting.id] = setting.name }
}

fn Model.active(self) -> List<ModelRule> { @rules.filter(rule => not rule.is_retired) }

fn Model.suggested(self) -> List<Setting> {
  slow_suggestion(@active().map(rule => rule.settings), @capacity)
}

// The held rules take their share of the capacity first, and the rest are suggested without them.
fn Model.draft(self) -> List<Line> {
  (active, suggested) = (@active(), @suggested())
  left = @capacity - active.sum(rule => Int(rule.setting(rule.held)?.referrals else 0))
  free = active.filter(rule => rule.setting(rule.held) is none)
  var refitted = slow_suggestion(free.map(rule => rule.settings), left), lines = List<Line>()
  for i, rule in active {
    setting = rule.setting(rule.held) else if @refits { refitted.remove(0) } else { suggested[i] }
    lines.push(Line { rule_id: rule.id, rule_name: rule.name, engineer: rule.owner.name, setting })
  }

  lines
}

fn Model.may_adopt(self, lines: List<Line>) -> Bool {
  not lines.is_empty()
    and lines.sum(line => Int(line.setting.referrals)) <= @capacity
    and @plans.last() != some((@capacity, lines))
}

// Returns none if that isn't an earlier plan, or if one of its settings has gone or is held off.
fn Model.going_back(self, number: Int) -> List<Line>? {
  if not 1 <= number < @plans.size { return none }
  var lines = List<Line>()
  for rule in @active() {
    held = rule.setting(rule.held)
    setting = match @adopted(number, rule.id) {
      some(was) => try rule.setting(was.id)
      none => held else rule.settings[0]
    }

    if held is not none and held != setting { return none }
    lines.push(Line { rule_id: rule.id, rule_name: rule.name, engineer: rule.owner.name, setting })
  }

  lines
}

fn Model.adopt(edit self, take lines: List<Line>) {
  @plans.push((@capacity, lines))
  @adoption_days.push(@today)
}

fn date_of(day: Int) -> Date { march(1).plus_days(day) else panic("that's a date") }

// This is 0 if no plan was in force as the day began.
fn Model.plan_number(self, day: Int) -> Int { @adoption_days.count(adopted => adopted < day) }

fn Model.may_record(self, day: Int) -> Bool { day < @today and @plan_number(day) > 0 }

fn Model.adopted(self, number: Int, rule_id: Str) -> Setting? {
  @plans[number - 1].1.first_where(line => line.rule_id == rule_id)?.setting
}

// Gives the newest first.
fn Model.recorded_days(self) -> List<Int> {
  List
    .filled_by(@today, day => day)
    .filter(day => @results.any((key, _) => key.0 == day))
    .reversed()
}

fn Model.referrals_on(self, day: Int) -> Int {
  @rules.sum(rule => Int(@results.get((day, rule.id))?.referrals else 0))
}

// Returns the setting with its measured figures, and the number of days.
fn Model.measured(self, rule_id: Str, setting: Setting) -> (Setting, Int)? {
  var count = 0, referrals = 0, frauds = 0
  for day in @recorded_days() {
    sent = @results.get((day, rule_id)) else continue
    var was_in_force = true
    for number in @plan_number(day)..=@plan_number(day + 1) {
      if @adopted(number, rule_id)?.id != setting.id { was_in_force = false }
    }

    if was_in_force and count < 28 {
      (count, referrals, frauds) = (count + 1, referrals + sent.referrals, frauds + sent.frauds)
    }
  }

  if count < 7 { return none }
  var whole = 0
  while whole * count < referrals { whole += 1 }
  mean = Frauds.units(100 * frauds).div(count, :half_up)
  (Setting { ..setting, referrals: whole, frauds: mean }, count)
}

fn Model.measured_totals(self, lines: [Line]) -> Totals? {
  counted = lines.map(line => @measured(line.rule_id, line.setting)?.0 else line.setting)
  is_measured = lines.any(line => @measured(line.rule_id, line.setting) is not none)
  if is_measured { Totals(counted) } else { none }
}

// ## Acting on both

data People { maya: TestClient, engineers: List<(TestClient, Text)> }

fn is_accepted(call: fn() fails calls.CallError) -> Bool {
  call() catch e {
    expect e.kind is :forbidden | :invalid
    return false
  }

  true
}

fn saved_settings(client: TestClient, id: Str) -> Settings {
  client.send(Server.rules.one(id)).details.settings
}

fn act(action: Action, edit people: People, edit model: Model) {
  maya = copy people.maya
  match action {
    :new_figures(who, which, drawn) => {
      edit rule = model.rules[Int(which)]
      client = people.engineers[Int(who)].0
      expect is_accepted(() => change_settings(client, rule.id, drawn_rule(drawn)))
        == (who == rule.owner)
      if who == rule.owner {
        rule.save(drawn_rule(drawn), saved_settings(client, rule.id))
      }
    }
    :retype(which, typed) => {
      edit rule = model.rules[Int(which)]
      client = people.engineers[Int(rule.owner)].0
      change_settings(client, rule.id, as_settings(typed))
      rule.save(as_settings(typed), saved_settings(client, rule.id))
    }
    :retire_or_restore(who, which) => {
      edit rule = model.rules[Int(which)]
      client = people.engineers[Int(who)].0
      seen = Seen.of(client.send(Server.rules.one(rule.id)))
      expect is_accepted(() => client.send(Server.rules.set_retired(seen, not rule.is_retired)))
        == (who == rule.owner)
      if who == rule.owner { rule.is_retired = not rule.is_retired }
    }
    :hand_over(which, to) => {
      edit rule = model.rules[Int(which)]
      seen = Seen.of(Ownership { rule_id: rule.id, owner_id: people.engineers[Int(rule.owner)].1 })
      maya.send(Server.handover.give(seen, people.engineers[Int(to)].1))
      rule.owner = to
    }
    :new_capacity(capacity) => {
      set_capacity(maya, capacity)
      model.capacity = capacity
    }
    :hold(which, id) => {
      edit rule = model.rules[Int(which)]
      can_hold = not rule.is_retired and rule.setting(id) is not none
      expect is_accepted(() => hold(maya, rule.id, id)) == can_hold
      if can_hold { rule.held = id }
    }
    :release(which) => {
      maya.send(Server.sheet.release([model.rules[Int(which)].id]))
      model.rules[Int(which)].held = none
    }
    :switch_refits => {
      model.refits = not model.refits
      maya.send(Server.sheet.set_refits(model.refits))
    }
    :adopt => {
      draft = model.draft()
      expect is_accepted(() => adopt_draft(maya)) == model.may_adopt(draft)
      if model.may_adopt(draft) { model.adopt(draft) }
    }
    :go_back(ago) => {
      number = model.plans.size - ago
      if number < 1 {
        expect go_back(maya, number) fails e and e.kind is :not_found
        return
      }

      lines = model.going_back(number) else []
      expect is_accepted(() => go_back(maya, number)) == model.may_adopt(lines)
      if model.may_adopt(lines) {
        model.adopt(lines)
        model.marks[model.plans.size] = number
      }
    }
    :restart => {
      kill()
      start([])
    }
    :on_results(step) => act_on_results(step, edit people, edit model)
  }
}

// Figures differ from day to day, so that counting the wrong days gives a different average.
fn made_up(size: Int, day: Int) -> Outcome {
  referrals = size + day.abs() % 5
  outcome(referrals, day.abs() % (referrals + 1))
}

fn act_on_results(action: ResultAction, edit people: People, edit model: Model) {
  maya = copy people.maya
  match action {
    :pass_days(count) => {
      model.today += count
      if count > 0 { skip_to(date_of(model.today)) }

      // A session only lasts a month.
      people.maya = signed_in("maya")
      for who in Engineer.all { people.engineers[Int(who)].0 = signed_in(who.name) }
    }
    :upload(ago, length, sizes) => {
      var file = Text(header), after = copy model.results, counts = Counts {}, is_good = true
      for day in max(0, model.today - ago - length)..=model.today - ago {
        for i, size in [sizes.0, sizes.1, sizes.2] {
          (rule, sent) = (model.rules[i], made_up(size else continue, day))
          file += "{date_of(day)},{rule.name},{sent.referrals},{sent.frauds}\n"
          is_good = is_good and model.may_record(day)
          match after.get((day, rule.id)) {
            none => counts.added += 1
            some(was) => if was == sent { counts.unchanged += 1 } else { counts.changed += 1 }
          }

          after[(day, rule.id)] = sent
        }
      }

      if is_good {
        expect maya.send(uploading(file)) == counts
        model.results = after
      } else {
        expect maya.send(uploading(file)) fails e and e.kind is :invalid
      }
    }
    :enter_or_correct(ago, which, size) => {
      (day, id) = (model.today - ago, copy model.rules[Int(which)].id)
      sent = made_up(size, day)
      if model.results.get((day, id)) is some(was) {
        _ = maya.send(Server.results.correct(date_of(day), id, Edit.of(was, sent)))
      } else {
        expect is_accepted(() => maya.send(Server.results.enter(date_of(day), id, sent)))
          == model.may_record(day)
      }

      if model.may_record(day) { model.results[(day, id)] = sent }
    }
    :remove_result(ago, which) => {
      (day, rule_id) = (model.today - ago, copy model.rules[Int(which)].id)
      was = model.results.swap_remove((day, rule_id)) else return
      maya.send(Server.results.remove(Seen.of(Entry { date: date_of(day), rule_id, outcome: was })))
    }
    :remove_day(ago) => {
      day = model.today - ago
      if not model.recorded_days().has(day) { return }
      maya.send(Server.results.remove_day(Seen.of(maya.send(Server.days.one(date_of(day))))))
      model.results.retain((key, _) => key.0 != day)
    }
    :use_measured(who, which, id) => {
      (client, rule) = (people.engineers[Int(who)].0, copy model.rules[Int(which)])
      found = if rule.setting(id) is some(setting) {
        model.measured(rule.id, setting)
      } else {
        none
      }

      expect is_accepted(() => client.send(using_measured(client, rule.id, id)))
        == (who == rule.owner and found is not none)
      if who == rule.owner and found is some((measured, _)) {
        model.rules[Int(which)].settings =
          in_order(rule.settings.map(it => if it.id == id { measured } else { it }))
      }
    }
  }
}

// ## Comparing them

fn expect_same_sheet(client: TestClient, model: Model) {
  shown = client.send(Server.sheet.show())
  (active, suggested, draft) = (model.active(), model.suggested(), model.draft())
  review = shown.review.value
  expect review.proposal.lines == draft and (review.obstacle is none) == model.may_adopt(draft)
  for i, rule in active {
    reason: Reason = if rule.setting(rule.held) is not none {
      :held
    } else if rule.held is not none {
      :held_setting_removed
    } else if draft[i].setting != suggested[i] {
      :refitted
    } else {
      :suggested
    }

    row = shown.rules[i]
    expect (row.settings, row.suggested, row.reason) == (rule.settings, suggested[i], reason)
  }
}

// Replays the listed steps from the lightest settings, and adds up the whole plan after each.
fn expect_same_steps(client: TestClient, model: Model) {
  active = model.active()
  var settings = active.map(rule => copy rule.settings[0]), taken = copy settings
  for ranked in client.send(Server.ranking.show()).steps {
    rule = active.find_where(it => it.name == ranked.rule_name) else panic("no such rule")
    expect ranked.step.from == settings[rule]
    settings[rule] = ranked.step.to
    expect ranked.totals.referrals == settings.sum(it => Int(it.referrals))
    expect ranked.totals.frauds.units == settings.sum(it => Int(it.frauds.units))
    if ranked.is_taken { taken = settings }
  }

  expect taken == model.suggested()
  expect settings == slow_suggestion(active.map(rule => rule.settings), 1_000)
}

fn expect_same_plans(client: TestClient, model: Model) {
  expect client.send(Server.plans.list()).size == model.plans.size
  for i, adopted in model.plans {
    shown = client.send(Server.plans.one(i + 1))
    expect (shown.capacity, shown.lines) == adopted
    expect shown.back_to == model.marks.get(i + 1)
    expect shown.is_in_force == (i + 1 == model.plans.size)
  }
}

fn expect_same_drift(client: TestClient, model: Model) {
  shown = client.send(Server.drift.show())
  expect (shown is none) == model.plans.is_empty()
  (some(drift), some((_, lines))) = (shown, model.plans.last()) else return
  var referrals = 0
  for rule in model.rules {
    adopted = lines.first_where(line => line.rule_id == rule.id)?.setting
    difference: Difference? = match (adopted, rule.setting(adopted?.id)) {
      (none, _) => if rule.is_retired { none } else { :added }
      _ if rule.is_retired => :retired
      (some(was), none) => :setting_removed(was)
      (some(was), some(now)) => if now == was { none } else { :edited(was, now) }
    }

    expect drift.rules.first_where(it => it.id == rule.id)?.difference == difference
    if adopted is some(was) and not rule.is_retired {
      referrals += (rule.setting(was.id) else was).referrals
    }
  }

  expect (drift.referrals, drift.capacity) == (referrals, model.capacity)
}

fn expect_same_days(client: TestClient, model: Model) {
  (listed, recorded) = (client.send(Server.days.list()), model.recorded_days())
  expect listed.map(it => it.date) == recorded.map(date_of)
  for i, day in recorded {
    number = model.plan_number(day)
    (capacity, lines) = model.plans[number - 1]
    expect (listed[i].plan_number, listed[i].capacity) == (number, capacity)
    expect listed[i].expected.referrals == lines.sum(line => Int(line.setting.referrals))
    expect listed[i].real.referrals == model.referrals_on(day)
    expect listed[i].real.frauds.units
      == 100 * model.rules.sum(rule => Int(model.results.get((day, rule.id))?.frauds else 0))
    expect listed[i].missing_count == lines.count(
      line => line.setting.referrals > 0 and not model.results.has((day, line.rule_id))
    )
  }

  recent = client.send(Server.days.recent())
  own = recorded.filter(day => model.plan_number(day) == model.plans.size)
  latest = own[..min(7, own.size)]
  expect (recent?.count else 0) == latest.size
  expect (recent?.over_count else 0)
    == latest.count(day => model.referrals_on(day) > model.plans[model.plans.size - 1].0)
}

fn expect_same_measures(client: TestClient, model: Model) {
  shown = client.send(Server.sheet.show())
  for i, rule in model.active() {
    found = rule.settings.filter_map(setting => model.measured(rule.id, setting))
    expect shown.rules[i].measured.map(it => (it.setting_id, it.referrals, it.frauds, it.day_count))
      == found.map(((it, count)) => (it.id, it.referrals, it.frauds, count))
  }

  expect shown.review.value.measured_totals == model.measured_totals(model.draft())
}

fn expect_same_confirmations(maya: TestClient, model: Model) {
  for number in 1..model.plans.size {
    lines = model.going_back(number) else continue
    shown = going_back_review(maya, number)
    expect (shown.proposal.lines, shown.measured_totals) == (lines, model.measured_totals(lines))
  }
}

fn expect_agreement(drawn: (Drawn, Drawn, Drawn), capacity: Capacity, actions: [Action]) {
  play(() => {
    var people = People { maya: manager(), engineers: [invited("ann"), invited("bo")] }
    set_capacity(people.maya, capacity)
    var model = Model { capacity }
    for (name, owner, figures) in [
      ("A", Engineer.ann, drawn.0),
      ("B", Engineer.ann, drawn.1),
      ("C", Engineer.bo, drawn.2),
    ] {
      details = RuleDetails { name, settings: drawn_rule(figures) }
      id = people.engineers[Int(owner)].0.send(Server.rules.add(details))
      last_names = Map.of(details.settings, it => (it.id, Text(it.name)))
      model.rules.push(ModelRule {
        id,
        name,
        owner,
        settings: in_order(details.settings),
        last_names,
      })
    }

    // Adopting first gives the later actions a plan to drift from.
    for action in [Action.adopt] + actions {
      act(action, edit people, edit model)
      reader = people.engineers[0].0
      expect_same_sheet(reader, model)
      expect_same_steps(reader, model)
      expect_same_plans(reader, model)
      expect_same_drift(reader, model)
      expect_same_days(reader, model)
      expect_same_measures(reader, model)
      expect_same_confirmations(people.maya, model)
    }
  })
}

test "the server agrees with a plain model" (
  drawn: (Drawn, Drawn, Drawn),
  capacity: Capacity,
  actions: Actions,
) with scenarios {
  set_time_limit(5m)
  expect_agreement(drawn, capacity, actions)
}

type Saves = List<TypedRows> where it.size <= 6

// The test above seldom edits one rule often enough for a setting to go and come back.
test "a held and adopted setting is followed through any run of edits to its rule" (
  held: SettingId,
  saves: Saves,
) with scenarios {
  set_time_limit(5m)
  three: Drawn = [(1, 1), (4, 3), (9, 4)]
  edits = saves.map(typed => Action.retype(:first, typed))
  expect_agreement((three, three, three), 40, [Action.hold(:first, held), :adopt] + edits)
}

// A plan is adopted with one rule moved, two things happen, and then Maya tries to go back.
data Detour { moved: (Which, SettingId), retired: Which?, then: (Action, Action), ago: Few }

type Detours = List<Detour> where it.size <= 4

// The first test seldom has enough plans to go back to.
test "going back is followed through changes to the rules and the sheet" (detours: Detours)
    with scenarios {
  set_time_limit(5m)
  three: Drawn = [(1, 1), (4, 3), (9, 4)]
  var actions = List<Action>()
  for detour in detours {
    (which, id) = detour.moved
    actions += [Action.hold(which, id), :adopt, :release(which)]
    if detour.retired is some(rule) {
      actions += Engineer.all.map(who => Action.retire_or_restore(who, rule))
    }

    actions += [detour.then.0, detour.then.1, :go_back(max(1, detour.ago))]
  }

  expect_agreement((three, three, three), 27, actions)
}

// A rule may be moved, some days pass and are uploaded, and then two more things happen.
data Spell {
  hold: (Which, SettingId)?,
  days: Ago,
  sizes: (Small, Small, Small?),
  then: (ResultAction, Action),
}

type Spells = List<Spell> where it.size <= 5

// The first test seldom runs long enough for a setting to be measured.
test "results are followed through weeks of changing plans" (spells: Spells) with scenarios {
  set_time_limit(5m)
  three: Drawn = [(1, 1), (4, 3), (9, 4)]
  var actions = List<Action>()
  for spell in spells {
    if spell.hold is some((which, id)) { actions += [Action.hold(which, id), :adopt] }
    actions += [
      Action.on_results(:pass_days(spell.days)),
      :on_results(
        :upload(1, max(0, spell.days - 2), (spell.sizes.0, spell.sizes.1, spell.sizes.2))
      ),
      :on_results(spell.then.0),
      spell.then.1,
    ]
  }

  expect_agreement((three, three, three), 27, actions)
}
