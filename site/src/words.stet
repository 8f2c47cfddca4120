// How figures are written, so that every screen agrees.
import locale
import ../../share/figures { Frauds, Setting }
import ../../share/plan { Change }
import ../../share/steps { Step, step_up_to }

pub fn referrals(count: Int) -> Text { locale.number(count) }

pub fn frauds(count: Frauds) -> Text {
  locale.number(count, decimals: if count.units % 10 == 0 { 1 } else { 2 })
}

// Frauds that were counted, and so have no fraction.
pub fn real_frauds(count: Frauds) -> Text { locale.number(count, decimals: 0) }

pub fn referrals_change(change: Int) -> Text { "{sign(change)}{referrals(change.abs())}" }

pub fn frauds_change(change: Frauds) -> Text { "{sign(change.units)}{frauds(change.abs())}" }

fn sign(change: Int) -> Str {
  if change < 0 { "−" } else { "+" }
}

pub fn rate(step: Step) -> Text {
  per_100 = step.frauds_per_100() else return "no gain"
  if per_100 <= 0.0 { return "no gain" }
  if per_100 < 0.01 { return "under 0.01 per 100" }
  "{locale.number(per_100, decimals: if per_100 < 1.0 { 2 } else { 1 })} per 100"
}

// Names the setting that this one is measured from, unless that's the one just before it.
pub fn baseline(settings: [Setting], position: Int) -> Text? {
  step = try step_up_to(settings, position)
  if step.from == settings[position - 1] { none } else { "from {step.from.name}" }
}

pub fn span(low: Str, high: Str) -> Text {
  if low == high { low } else { "{low} to {high}" }
}

pub fn line_change(change: Change) -> Text {
  match change {
    :unchanged => ""
    :added => "Added"
    :moved(was) => "Was “{was.name}”"
    :new_figures(was) => "Figures were {referrals(was.referrals)} and {frauds(was.frauds)}"
  }
}
