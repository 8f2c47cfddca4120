// Tells everyone when the plan in force has lately sent more than its capacity.
import ../../src/days { RecentDays }
import ./words

pub view OverloadNotice(recent: RecentDays) {
  if recent.over_count > 0 {
    <p class="alert danger overload">
      <span>
        <strong>
          "{recent.over_count} of {recent.count.with_noun("day", "days")} "
          if recent.over_count == 1 { "was" } else { "were" }
          " over capacity."
        </strong>
        " That's by plan {recent.plan_number}'s latest " <a href="/results">"results"</a>
        ", and the capacity of {words.referrals(recent.capacity)} that it was adopted with."
      </span>
    </p>
  }
}
