// How measured figures are marked and added up, wherever they're shown.
import ../../share/figures { Totals }
import ./words

pub view OffEstimate() { <span class="badge warning">"Off estimate"</span> }

// Being over capacity is only a warning here, since adoption goes by the engineers' figures.
pub view MeasuredTotals(totals: Totals, capacity: Int?) {
  live excess = totals.referrals - (capacity else totals.referrals)

  <p class="alert measured-totals" class.warning={@excess > 0}>
    <span>
      "By measured figures, it sends {words.referrals(totals.referrals)} referrals a day and catches {words.frauds(totals.frauds)} frauds."
      if @excess > 0 {
        " " <strong>"That's {words.referrals(@excess)} over capacity."</strong>
      }
    </span>
  </p>
}
