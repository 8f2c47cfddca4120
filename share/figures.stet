// A rule's settings, and the daily figures that its engineer expects of each.
import time { Date }
import unicode

pub const max_settings = 8

pub type Referrals = Int where 0 <= it <= 1_000_000, "Enter a whole number from 0 to 1,000,000."

// A narrow rule may catch one fraud a week, so a day's figure has fractions.
pub type Frauds = Decimal(2)
pub type FraudsCaught = Frauds where 0 <= it <= 1_000_000, "Enter a number from 0 to 1,000,000."

pub type SettingName = Text
  where not it.is_blank() and it.char_count() <= 40, "Name the setting, in up to 40 characters."

// In a form, the id is the row's. Once saved, it's the setting's (src/setting_ids.stet).
pub data Setting { key id: Int, name: SettingName, referrals: Referrals, frauds: FraudsCaught }
  where frauds.units <= referrals * 100, "A setting can't catch more frauds than it has referrals."

pub fn Setting.has_same_figures(self, other: Setting) -> Bool {
  @referrals == other.referrals and @frauds == other.frauds
}

pub type Settings = List<Setting>
  where 1 <= it.size <= max_settings and are_distinct(it),
    "A rule needs 1 to 8 settings, each with a name of its own."

pub fn are_distinct(settings: [Setting]) -> Bool {
  ids = Set.of(settings.map(setting => setting.id))
  names = Set.of(settings.map(setting => unicode.name_key(setting.name)))
  ids.size == settings.size and names.size == settings.size
}

pub fn find_setting(settings: [Setting], id: Int?) -> Setting? {
  settings.first_where(setting => setting.id == id)
}

pub fn total_referrals(settings: [Setting]) -> Int {
  settings.sum(setting => Int(setting.referrals))
}

pub fn total_frauds(settings: [Setting]) -> Frauds {
  Frauds.units(settings.sum(setting => Int(setting.frauds.units)))
}

pub data Totals { referrals: Int, frauds: Frauds }

pub fn Totals.new(settings: [Setting]) -> Totals {
  Totals { referrals: total_referrals(settings), frauds: total_frauds(settings) }
}

pub type RuleName = Text
  where not it.is_blank() and it.char_count() <= 80, "Name the rule, in up to 80 characters."

pub type Note = Text where it.char_count() <= 1_000, "Keep this to 1,000 characters."

// All that an engineer enters about a rule.
pub data RuleDetails { name: RuleName, description: Note = "", settings: Settings }

// Puts the settings in order, from the lightest to the strictest.
pub fn RuleDetails.ordered(self) -> RuleDetails {
  claim every setting in result.settings { @settings.has(setting) }

  RuleDetails { ..self, settings: @settings.sorted_by(it => (it.referrals, -it.frauds.units)) }
}

// What a rule really sent and caught on one day. Frauds are counted in whole payments here.
pub data Outcome { referrals: Referrals, frauds: Referrals }
  where frauds <= referrals, "There can't be more frauds than referrals."

// A result, as it's read from a file or shown to a manager.
pub data Entry { date: Date, rule_id: Text, outcome: Outcome }
