// What a manager sees and does as she adopts a plan, whether it's the draft or she's going back.
import router
import widgets/toasts
import ../../share/plan { Line, change_in, dropped, totals_of }
import ../../src/proposals { Proposal, Review }
import ./measured_figures { MeasuredTotals }
import ./words

// The children are the sentences under the title.
pub view PlanReview(title: Str, review: Review, alert: Text? = none, children: view()) {
  // Otherwise the note gets the focus, and a long review opens scrolled to its end.
  <hgroup tabindex="-1" autofocus>
    <h2>{title}</h2>
    <p>children()</p>
  </hgroup>
  if alert is some(message) { <p class="alert danger">{message}</p> }
  if review.measured_totals is some(totals) {
    <MeasuredTotals totals={totals} capacity={review.proposal.capacity}/>
  }
  <Changes lines={review.proposal.lines} in_force={review.in_force}/>
}

// Says what a plan uses and catches, as the rest of a sentence that begins with "It".
pub fn describe_totals(proposal: Proposal) -> Text {
  totals = totals_of(proposal.lines)
  capacity = words.referrals(proposal.capacity else 0)
  "uses {words.referrals(totals.referrals)} of {capacity} daily reviews, and should catch {words.frauds(totals.frauds)} frauds"
}

view Changes(lines: [Line], in_force: [Line]) {
  live changed = lines.filter(line => change_in(line, in_force) is not :unchanged)
  live left_out = dropped(in_force, lines)

  if @changed.is_empty() and @left_out.is_empty() {
    <p>"Every rule keeps the setting that's in force."</p>
  } else {
    <ul class="list">
      for line in @changed {
        <li>
          <div>
            {line.rule_name}
            if not in_force.is_empty() {
              <small>{words.line_change(change_in(line, in_force))}</small>
            }
          </div>
          <div class="setting">
            <strong>{line.setting.name}</strong>
            <small>
              "{words.referrals(line.setting.referrals)} referrals, {words.frauds(line.setting.frauds)} frauds"
            </small>
          </div>
        </li>
      }
      for line in @left_out {
        <li><div>{line.rule_name}</div><span class="muted">"Retired"</span></li>
      }
    </ul>
  }
}

// These end the form that adopts a plan.
pub view NoteAndButtons(verb: Str, can_adopt: Bool = true, on.cancel) {
  if can_adopt {
    <div><label>"Note for the team (optional)" <textarea name="note"></textarea></label></div>
  }
  <footer>
    <button type="button" on.click={on.cancel()}>"Cancel"</button>
    <button class="primary" disabled={not can_adopt}>{verb}</button>
  </footer>
}

pub fn show_new_plan(number: Int) {
  toasts.show("Plan {number} is now in force.", kind: :success)
  router.push("/plans/{number}")
}
