// The button that goes back to an earlier plan, and the mark on the plan that it makes.
import calls { Seen }
import icons { Icon }
import locale
import widgets/dialog
import ../../share/plan { Line, added, dropped }
import ../../src/going_back { Confirmation }
import ../../src/plans { ShownPlan }
import ../../src/proposals { Review }
import ./plan_review { NoteAndButtons, PlanReview, describe_totals, show_new_plan }

pub view BackTo(number: Int) {
  <a class="badge" href="/plans/{number}">"Back to plan {number}"</a>
}

pub view GoBackButton(earlier: ShownPlan) {
  // This doesn't follow changes, so no press can undo a plan that was adopted after it opened.
  var opened: Confirmation? = none

  <button on.click={@opened = await Server.going_back.review(earlier.number)}>
    <Icon name={icons.undo_2}/>
    "Go back to this plan"
  </button>
  if @opened is some(confirmation) {
    review = confirmation.review.value
    <dialog.Dialog aria-label="Go back to plan {earlier.number}" on.close={@opened = none}>
      <form
        on.submit={
          // allow(unchecked-edit): no refresh reaches the review, so it's just what she read.
          number = await Server.going_back.confirm(earlier.number, Seen.of(review.proposal), form)
          show_new_plan(number)
        }
      >
        if confirmation.conflicts.is_empty() {
          <Preview earlier={earlier} review={review}/>
        } else {
          <Conflicts number={earlier.number} conflicts={confirmation.conflicts}/>
        }
        <NoteAndButtons
          verb="Go back"
          can_adopt={confirmation.conflicts.is_empty() and review.obstacle is none}
          on.cancel={@opened = none}
        />
      </form>
    </dialog.Dialog>
  }
}

// Unlike the draft's review, this opens even if there's an obstacle, so it has to show that. It
// also names the rules that have come or gone since the earlier plan.
view Preview(earlier: ShownPlan, review: Review) {
  live newer = added(earlier.lines, review.proposal.lines)
  live retired = dropped(earlier.lines, review.proposal.lines)

  <PlanReview title="Go back to plan {earlier.number}?" review={review} alert={review.obstacle}>
    "Its settings would be adopted as plan {review.proposal.number}. "
    "By today's figures, that {describe_totals(review.proposal)}."
  </PlanReview>
  if not @newer.is_empty() {
    <p class="muted">
      "Not in plan {earlier.number}, so at the lightest setting unless held: {names(@newer)}"
    </p>
  }
  if not @retired.is_empty() {
    <p class="muted">"Retired since plan {earlier.number}, so left out: {names(@retired)}"</p>
  }
}

fn names(lines: [Line]) -> Text { locale.list(lines.map(line => line.rule_name)) }

view Conflicts(number: Int, conflicts: [Text]) {
  <h2 tabindex="-1" autofocus>"You can't go back to plan {number} yet"</h2>
  <ul class="list">
    for conflict in conflicts { <li>{conflict}</li> }
  </ul>
}
