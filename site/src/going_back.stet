// The button that goes back to an earlier plan, and the mark on the plan that it makes.
import calls { Seen }
import icons { Icon }
import locale
import router
import widgets/dialog
import widgets/toasts
import ../../share/figures { Totals }
import ../../share/plan { Line, dropped, settings_of }
import ../../src/going_back { Confirmation }
import ../../src/plans { ShownPlan }
import ../../src/proposals { Review }
import ./adopt_button { Changes }
import ./measured_figures { MeasuredTotals }
import ./words

pub view BackTo(number: Int) {
  <a class="badge" href="/plans/{number}">"Back to plan {number}"</a>
}

pub view GoBackButton(earlier: ShownPlan) {
  // This doesn't follow changes, so no press can undo a plan that was adopted after it opened.
  var opened: Confirmation? = none

  <button on.click={@opened = await Server.going_back.review(earlier.number)}>
    <Icon name={icons.undo_2}/>
    "Go back to this plan"
  </button>
  if @opened is some(confirmation) {
    review = confirmation.review.value
    <dialog.Dialog aria-label="Go back to plan {earlier.number}" on.close={@opened = none}>
      <form
        on.submit={
          // allow(unchecked-edit): no refresh reaches the review, so it's just what she read.
          number = await Server.going_back.confirm(earlier.number, Seen.of(review.proposal), form)
          toasts.show("Plan {number} is now in force.", kind: :success)
          router.push("/plans/{number}")
        }
      >
        can_go_back = confirmation.conflicts.is_empty() and review.obstacle is none
        if confirmation.conflicts.is_empty() {
          <Preview earlier={earlier} review={review}/>
        } else {
          <Conflicts number={earlier.number} conflicts={confirmation.conflicts}/>
        }
        if can_go_back {
          <div><label>"Note for the team (optional)" <textarea name="note"></textarea></label></div>
        }
        <footer>
          <button type="button" on.click={@opened = none}>"Cancel"</button>
          <button class="primary" disabled={not can_go_back}>"Go back"</button>
        </footer>
      </form>
    </dialog.Dialog>
  }
}

view Preview(earlier: ShownPlan, review: Review) {
  live proposal = review.proposal
  live totals = Totals(settings_of(@proposal.lines))
  live added = dropped(@proposal.lines, earlier.lines)
  live retired = dropped(earlier.lines, @proposal.lines)

  // Otherwise the note gets the focus, and a long list opens scrolled to its end.
  <hgroup tabindex="-1" autofocus>
    <h2>"Go back to plan {earlier.number}?"</h2>
    <p>
      "Its settings would be adopted as plan {@proposal.number}. By today's figures, that uses {words.referrals(@totals.referrals)} of {words.referrals(@proposal.capacity else 0)} daily reviews, and should catch {words.frauds(@totals.frauds)} frauds."
    </p>
  </hgroup>
  if review.obstacle is some(reason) { <p class="alert danger">{reason}</p> }
  if review.measured_totals is some(measured) {
    <MeasuredTotals totals={measured} capacity={@proposal.capacity}/>
  }
  <Changes lines={@proposal.lines} in_force={review.in_force}/>
  if not @added.is_empty() {
    <p class="muted">
      "Not in plan {earlier.number}, so at the lightest setting unless held: {names(@added)}"
    </p>
  }
  if not @retired.is_empty() {
    <p class="muted">"Retired since plan {earlier.number}, so left out: {names(@retired)}"</p>
  }
}

fn names(lines: [Line]) -> Text { locale.list(lines.map(line => line.rule_name)) }

view Conflicts(number: Int, conflicts: [Text]) {
  <h2 tabindex="-1" autofocus>"You can't go back to plan {number} yet"</h2>
  <ul class="list">
    for conflict in conflicts { <li>{conflict}</li> }
  </ul>
}
