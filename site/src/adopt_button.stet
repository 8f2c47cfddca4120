// The button that adopts the draft, after a last look at what it would change.
import calls
import router
import widgets/dialog
import widgets/toasts
import ../../share/figures { total_frauds, total_referrals }
import ../../share/plan { Line, change_in, dropped, settings_of }
import ../../src/adoption
import ../../src/proposals { Proposal, Review }
import ./measured_figures { MeasuredTotals }
import ./words

pub view AdoptButton(review: Review) {
  live decision = calls.deciding_on(review.proposal)
  var is_open = false

  <button class="primary" disabled={review.obstacle is not none} on.click={@is_open = true}>
    "Review and adopt"
  </button>
  if review.obstacle is some(reason) { <small class="muted">{reason}</small> }
  if @is_open {
    <dialog.Dialog aria-label="Adopt this plan" on.close={@is_open = false}>
      <form
        on.submit={
          number = await Server.adoption.adopt(@decision.seen, form)
          toasts.show("Plan {number} is now in force.", kind: :success)
          router.push("/plans/{number}")
        }
      >
        <Heading proposal={review.proposal}/>
        if review.measured_totals is some(totals) {
          <MeasuredTotals totals={totals} capacity={review.proposal.capacity}/>
        }
        <Changes lines={review.proposal.lines} in_force={review.in_force}/>
        <div><label>"Note for the team (optional)" <textarea name="note"></textarea></label></div>
        <footer>
          <button type="button" on.click={@is_open = false}>"Cancel"</button>
          <button class="primary">"Adopt"</button>
        </footer>
      </form>
    </dialog.Dialog>
  }
}

view Heading(proposal: Proposal) {
  live referrals = words.referrals(total_referrals(settings_of(proposal.lines)))
  live frauds = words.frauds(total_frauds(settings_of(proposal.lines)))

  // Otherwise the note gets the focus, and a long review opens scrolled to its end.
  <hgroup tabindex="-1" autofocus>
    <h2>"Adopt plan {proposal.number}?"</h2>
    <p>
      "It uses {@referrals} of {words.referrals(proposal.capacity else 0)} daily reviews, and should catch {@frauds} frauds. "
      "Once adopted, it can be replaced but never changed."
    </p>
  </hgroup>
}

pub view Changes(lines: [Line], in_force: [Line]) {
  live changed = lines.filter(line => change_in(line, in_force) is not :unchanged)
  live left_out = dropped(in_force, lines)

  if @changed.is_empty() and @left_out.is_empty() {
    <p>"Every rule keeps the setting that's in force."</p>
  } else {
    <ul class="list">
      for line in @changed {
        <li>
          <div>
            {line.rule_name}
            if not in_force.is_empty() {
              <small>{words.line_change(change_in(line, in_force))}</small>
            }
          </div>
          <div class="setting">
            <strong>{line.setting.name}</strong>
            <small>
              "{words.referrals(line.setting.referrals)} referrals, {words.frauds(line.setting.frauds)} frauds"
            </small>
          </div>
        </li>
      }
      for line in @left_out {
        <li><div>{line.rule_name}</div><span class="muted">"Retired"</span></li>
      }
    </ul>
  }
}
