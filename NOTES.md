# Notes

## Open questions
None.

## Rules that always hold
Who may see and do what:
- Only people who were invited can sign in. Nobody else sees a rule, a figure or a plan.
- Everyone on the team sees every rule, the tuning sheet and every adopted plan. Only managers and admins see email addresses.
- An engineer adds rules, and edits, retires and restores their own. Nobody else can change a rule's figures, not even a manager or an admin.
- Only a manager or an admin sets the capacity, adjusts the sheet, adopts a plan or hands a rule to another engineer. An admin can do all that a manager can.
- A manager invites and disables engineers. Only an admin gives roles.
- Nobody joins by an invitation that has ended.

Plans:
- A plan has exactly one setting for each rule that isn't retired, with the figures that the rule had when the plan was adopted.
- A plan records the capacity and the names as they were when it was adopted.
- No plan is adopted with more referrals than the capacity.
- An adopted plan is never changed or removed.
- Nobody adopts figures that they haven't been shown. The review lists each setting and figure that differs from the plan in force.
- The suggestion never goes over capacity if any plan could fit.
- A setting that a manager holds is never overruled. With "Refit the other rules" on, the draft fits if any plan with the held settings would.
- While a rule keeps a setting's name, no edit moves a hold, or the plan in force's count, from it to another setting.

Figures:
- A setting never catches more frauds than it refers payments.
- No setting shows a gain when a setting before it catches as much.

## Other rules
- Managers are trusted to invite engineers, so nobody approves an invitation.
- An invitation's sender is whoever last sent it or set its role. One from before the app kept track has no sender until someone does either.
- A pending invitation ends when its sender is disabled, or is given a role that couldn't send it. That includes one that has expired, or whose invitee is disabled. Whoever made the change is told how many ended, if any.
- It ends as a withdrawn one does: no link to that address works, it leaves People, and the address can be invited afresh. Enabling or promoting the sender doesn't bring it back, and people who have accepted aren't affected.
- The suggestion starts each rule at its lightest setting, which is the one with the fewest referrals. Of two such, it's the one that catches more.
- It goes step by step, as the brief says. A step may skip a setting, and one that doesn't fit is passed over for the best that does.
- A step that catches no extra fraud is never suggested, even if there's room for it.
- Of two steps that are equally good, the smaller is taken first, and then the one for the older rule.
- On the sheet and a rule's page, a setting's extra referrals, extra frauds and yield are measured from whichever setting before it catches most, or the earlier of two such. That one is named unless it's the one just before.
- A rule has 1 to 8 settings with different names, kept in order of referrals. Referrals are whole numbers up to 1,000,000, and frauds have up to two decimals.
- Settings' names are compared without their case or the spaces at their ends. When a rule is saved, the first of these that applies says which setting a row is. Holds, the warning, the "In force" marks, the review and the comparison of plans all go by it.
  1. A name that one of the rule's settings had just before is that setting, whichever row it's on.
  2. A name that a removed setting of the rule last had is that setting again, however long ago it went. Those that were removed before the app kept track aren't remembered.
  3. A row whose name was changed is the same setting, renamed, unless its old name is now on another row.
  4. Any other is new.
- A setting whose name is only spelled in another case is shown as renamed.
- No two rules have the same name, whatever its case, even if one is retired.
- Names that only look alike are different, such as "Big spend" with one space and with two.
- What's entered in a rule's form is kept on the device until it's saved or canceled, or its engineer signs out.
- A rule is retired and never deleted. A plan can only switch one off by a setting that has no referrals.
- A rule can only be handed to an engineer who has accepted their invitation and isn't disabled. The rules of an engineer who is promoted or disabled stay on the sheet, and nobody can edit them until they're handed over.
- There is one draft plan, which all managers share. Until a capacity is entered, it has each rule at its lightest.
- A rule that a manager holds stays at that setting, even over capacity and after a plan is adopted, until it's released. If that setting is removed, the rule follows the suggestion and is marked, until the setting comes back.
- A retired rule keeps its hold, which applies again if it's restored. "Release all" releases that too.
- Holding a rule moves no other, unless "Refit the other rules" is on.
- The newest plan is the one in force. A plan with no rules can't be adopted, and nor can an exact repeat of the one in force.
- A plan that no longer fits stays in force as it was adopted, and everyone is warned.
- When the plan in force is added up by today's figures, a retired rule counts as nothing, and a removed setting counts as it was adopted.
- A rule that isn't in the plan in force is listed in the warning and counts as nothing, since it sends nothing until a plan has it.
