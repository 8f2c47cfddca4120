// The button that adopts the draft, after a last look at what it would change.
import calls
import widgets/dialog
import ../../src/adoption
import ../../src/proposals { Review }
import ./plan_review { NoteAndButtons, PlanReview, describe_totals, show_new_plan }

pub view AdoptButton(review: Review) {
  live decision = calls.deciding_on(review.proposal)
  var is_open = false

  <button class="primary" disabled={review.obstacle is not none} on.click={@is_open = true}>
    "Review and adopt"
  </button>
  if review.obstacle is some(reason) { <small class="muted">{reason}</small> }
  if @is_open {
    <dialog.Dialog aria-label="Adopt this plan" on.close={@is_open = false}>
      <form on.submit={show_new_plan(await Server.adoption.adopt(@decision.seen, form))}>
        <PlanReview title="Adopt plan {review.proposal.number}?" review={review}>
          "It {describe_totals(review.proposal)}. "
          "Once adopted, it can be replaced but never changed."
        </PlanReview>
        <NoteAndButtons verb="Adopt" on.cancel={@is_open = false}/>
      </form>
    </dialog.Dialog>
  }
}
