// Going back to an earlier plan.

pub view BackTo(number: Int) { <a class="badge" href="/plans/{number}">"Back to plan {number}"</a> }
