// Tells everyone when the plan in force has lately sent more than its capacity.
import ../../src/days { RecentDays }
import ./words

pub view OverloadNotice(recent: RecentDays) {
  if recent.over_count > 0 {
    <div class="alert danger overload">
      <div>
        <strong>
          "{recent.over_count} of {recent.count.with_noun("day", "days")} "
          if recent.over_count == 1 { "was" } else { "were" }
          " over capacity."
        </strong>
        " Plan {recent.plan_number} was adopted for {words.referrals(recent.capacity)} referrals a day at most. "
        <a href="/results">"See its latest results"</a>
      </div>
    </div>
  }
}
