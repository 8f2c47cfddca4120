// Tells everyone when the plan in force no longer matches the rules, or no longer fits.
import locale
import ../../share/figures { Setting }
import ../../src/drift { Difference, Drift }
import ./words

pub view DriftNotice(drift: Drift) {
  live excess = drift.referrals - drift.capacity

  if @excess > 0 or not drift.rules.is_empty() {
    <div class="alert drift" class.danger={@excess > 0} class.warning={@excess <= 0}>
      <div>
        <strong>
          if @excess > 0 {
            "Plan {drift.plan_number} is in force, but no longer fits."
          } else {
            "The rules have changed since plan {drift.plan_number} was adopted."
          }
        </strong>
        <p>
          "By today's figures it sends {words.referrals(drift.referrals)} referrals a day, and the capacity is {words.referrals(drift.capacity)}."
        </p>
        <ul>
          for rule in drift.rules {
            <li><a href="/rules/{rule.id}">{rule.name}</a>": {describe(rule.difference)}"</li>
          }
        </ul>
      </div>
    </div>
  }
}

fn describe(difference: Difference) -> Text {
  match difference {
    :added => "not in that plan, so it isn't counted."
    :retired => "retired, so it isn't counted."
    :setting_removed(was) => "“{was.name}” has been removed, and is counted as it was."
    :edited(was, now) => "“{was.name}” now {locale.list(edits(was, now))}."
  }
}

fn edits(was: Setting, now: Setting) -> List<Text> {
  var parts = List<Text>()
  if now.name != was.name { parts.push("has the name “{now.name}”") }
  if now.referrals != was.referrals {
    parts.push("sends {words.referrals(now.referrals)} (was {words.referrals(was.referrals)})")
  }

  if now.frauds != was.frauds {
    parts.push("catches {words.frauds(now.frauds)} (was {words.frauds(was.frauds)})")
  }

  parts
}
