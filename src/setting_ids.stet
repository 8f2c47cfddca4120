// Works out which setting each row of a saved form is. Holds and plans refer to a setting by its
// id, but people know it by its name, so an id goes with the name and not with the row.
import unicode
import ../share/figures { Setting, Settings, find_setting }
import ./state { RemovedSetting, Rule }

// Gives each row the id of the setting that it is. A new setting gets an id that none of the rule's
// has had, and that isn't `reserved`.
pub fn identify(rows: Settings, rule: Rule, reserved: [Int]) -> Settings {
  claim every now in result { is_known_by_name(now, rule.details.settings) }

  var taken =
    Set.of(rule.details.settings.map(it => it.id) + rule.removed.map(it => it.id) + reserved)
  var settings = List<Setting>()
  for row in rows {
    invariant every now in settings { is_known_by_name(now, rule.details.settings) }

    id = known_id(row, rows, rule) else unused_id(row.id, taken)
    taken.add(id)
    settings.push(Setting { ..row, id })
  }

  settings
}

// Returns none for a new setting.
fn known_id(row: Setting, rows: [Setting], rule: Rule) -> Int? {
  settings = rule.details.settings
  if settings.first_where(it => is_same_name(it.name, row.name)) is some(kept) { return kept.id }
  if rule.removed.first_where(it => is_same_name(it.name, row.name)) is some(back) {
    return back.id
  }

  renamed = try find_setting(settings, row.id)
  if rows.any(other => is_same_name(other.name, renamed.name)) { none } else { renamed.id }
}

fn is_same_name(name: Str, other: Str) -> Bool { unicode.name_key(name) == unicode.name_key(other) }

fn unused_id(preferred: Int, taken: Set<Int>) -> Int {
  if not taken.has(preferred) { return preferred }
  var id = 1
  while taken.has(id) { id += 1 }
  id
}

// Every setting that the rule has had, apart from these.
pub fn removed_after(rule: Rule, settings: [Setting]) -> List<RemovedSetting> {
  ever = rule.removed + rule.details.settings.map(it => RemovedSetting { id: it.id, name: it.name })
  ever.filter(it => find_setting(settings, it.id) is none)
}

// ## What the claims mean

// If one of the earlier settings had this one's name, it had its id too.
pub spec fn is_known_by_name(now: Setting, earlier: [Setting]) -> Bool {
  name = unicode.name_key(now.name)
  (every was in earlier { unicode.name_key(was.name) != name })
    or any was in earlier { unicode.name_key(was.name) == name and was.id == now.id }
}
