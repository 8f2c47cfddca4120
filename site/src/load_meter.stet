// How a plan's referrals compare with the capacity, as a bar and in words.
import ./words

pub view LoadMeter(referrals: Int, capacity: Int) {
  live whole = F64(max(1, max(referrals, capacity)))
  live within = 100.0 * F64(min(referrals, capacity)) / @whole
  live over = 100.0 * F64(max(0, referrals - capacity)) / @whole

  <div
    class="meter"
    role="meter"
    aria-label="Capacity used"
    aria-valuemin={0}
    aria-valuemax={capacity}
    aria-valuenow={min(referrals, capacity)}
    aria-valuetext="{words.referrals(referrals)} of {words.referrals(capacity)}"
  >
    <div class="within" style.width="{@within}%"></div>
    <div class="over" style.width="{@over}%"></div>
  </div>
}

pub view Spare(referrals: Int, capacity: Int) {
  if referrals > capacity {
    <strong class="danger">"{words.referrals(referrals - capacity)} over capacity"</strong>
  } else {
    "{words.referrals(capacity - referrals)} to spare"
  }
}
