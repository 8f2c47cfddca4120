# Notes

## Rules that always hold
Who may see and do what:
- Only people who were invited can sign in, and nobody joins by an invitation that has ended. Nobody else sees a rule, a figure, a plan or a result.
- Everyone on the team sees every rule, the tuning sheet, every adopted plan and every result. Only managers and admins see email addresses.
- An engineer adds rules, and edits, retires and restores their own. Nobody else can change a rule's figures, not even a manager or an admin.
- Only a manager sets the capacity, adjusts the sheet, adopts a plan, changes a result, hands a rule to another engineer, or invites or disables an engineer. An admin can do all of that, and only an admin gives roles.

Settings:
- A setting never catches more frauds than it refers payments.
- No setting shows a gain when a setting before it catches as much.
- While a rule keeps a setting's name, no edit moves a hold, or the plan in force's count, from it to another setting.

Plans:
- A plan has exactly one setting for each rule that isn't retired. It records the figures, the names and the capacity as they were when it was adopted, and is never changed or removed.
- No plan is adopted with more referrals than the capacity.
- The suggestion never goes over capacity if any plan could fit. It, the refit and adoption go by the engineers' figures alone.
- A hold is never overruled, even over capacity, and lasts through adoptions until it's released. It moves no other rule unless "Refit the other rules" is on, and then the draft fits if any plan with the held settings would.
- Nobody adopts figures that they haven't been shown. The review lists each setting and figure that differs from the plan in force.
- Going back is an adoption, so all of these rules hold for it. Its confirmation is its review, with the same totals and warning as the sheet would give for those settings. It adds exactly one plan and changes nothing else, or changes nothing at all.
- A plan that's marked "Back to plan N" has plan N's setting for every rule that the two share.

Results:
- A result is for a day that has ended, and that began with a plan in force. It never has more frauds than referrals.
- A result counts only toward the setting that was in force all through its day, and a missing result is never averaged as zero.
- Recording results never changes a rule's figures or an adopted plan.
- A file is recorded whole or not at all.
- A row with more cells than its header is never recorded, even if the extra ones are blank, since that's how 1,200 looks without quotes. It's a bad row, unless all of its cells are blank.
- While a manager stays on Results, every file that she chooses is listed at once, and none is held back unseen. She's then told under its name whether it was recorded, refused or canceled. That stays until she dismisses it, chooses a file of that name again, or leaves Results, even for a day's page.

## Other rules
Invitations:
- An invitation's sender is whoever last sent it or set its role. One from before the app kept track has no sender until someone does either.
- A pending invitation ends for good when its sender is disabled, or is given a role that couldn't send it. That includes one that has expired, or whose invitee is disabled. Whoever made the change is told how many ended, if any.
- When an invitation ends or is withdrawn, no link to that address works, it leaves People, and the address can be invited afresh.

Rules and settings:
- Names are compared without their case or the spaces at their ends, so "Big spend" with one space and with two are different. No two rules have the same name, even if one is retired.
- A rule has 1 to 8 settings with different names, kept in order of referrals. Referrals are whole numbers up to 1,000,000, and frauds have up to two decimals.
- When a rule is saved, the first of these that applies says which setting a row is. Holds, measured figures, the warning, the "In force" marks, the review and the comparison of plans all go by it.
  1. A name that one of the rule's settings had just before is that setting, whichever row it's on. If its case has changed, it's shown as renamed.
  2. A name that a removed setting of the rule last had is that setting again, however long ago it went. Those that were removed before the app kept track aren't remembered.
  3. A row whose name was changed is the same setting, renamed, unless its old name is now on another row.
  4. Any other is new.
- A setting's extra referrals, extra frauds and yield are measured from whichever setting before it catches most, or the earlier of two such. That one is named unless it's the one just before.
- What's entered in a rule's form is kept on the device until it's saved or canceled, or its engineer signs out.
- A rule is retired and never deleted. A plan can only switch one off by a setting that has no referrals.
- A rule can only be handed to an engineer who has accepted their invitation and isn't disabled. The rules of an engineer who is promoted or disabled stay on the sheet, and nobody can edit them until they're handed over.

The sheet:
- The suggestion starts each rule at its lightest setting, which is the one with the fewest referrals. Of two such, it's the one that catches more.
- A step may skip a setting, and one that doesn't fit is passed over for the best that does. One that catches no extra fraud is never suggested. Of two that are equally good, the smaller is taken first, and then the one for the older rule.
- There is one draft plan, which all managers share. Until a capacity is entered, it has each rule at its lightest.
- A hold outlasts its setting's removal and its rule's retirement, and applies again when that comes back. While its setting is gone, the rule follows the suggestion and is marked. "Release all" releases those holds too.
- A plan with no rules can't be adopted, and nor can an exact repeat of the one in force.
- Everyone is warned when the rules drift from the plan in force, or it no longer fits by today's figures. In that sum a removed setting counts as it was adopted. A rule that's retired, or isn't in the plan, is listed and counts as nothing.
- Of the latest 7 recorded days of the plan in force, the sheet warns everyone how many were over that plan's capacity, if any.
- On a narrow screen, the warnings come before the draft.

Going back:
- A manager can go back to any plan but the one in force. The new plan has that plan's settings with today's figures, names and capacity. Its mark names the plan that she chose, even if that one went back to another.
- A rule that has since been retired is left out. One that the earlier plan doesn't have is at its held setting, or else at its lightest, and the confirmation names it.
- It's refused if one of the earlier plan's settings has been removed, while a rule is held at another setting, or for any reason that would stop the draft. The confirmation says why, and names each rule that's held or has lost its setting.
- If a removed setting last had another name, the confirmation gives both, and says that adding the last one brings it back. If it went before the app kept track, no name would, and it says so.
- The confirmation shows things as they were when it was opened. She only has to open it again if a plan has been adopted since, or the capacity or anything in the new plan has changed, and then she's told.

Recording results:
- Days run from midnight to midnight UTC. A day's plan is the one in force as it began, which includes one adopted on the stroke of midnight.
- A rule has one result a day at most. Both of its figures are whole numbers from 0 to 1,000,000.
- A file is CSV in UTF-8, of up to 20,000 rows and 50 MB. Commas or semicolons separate its cells, since Excel writes either, and spaces around a cell don't count.
- Its header names Date, Rule, Referrals and Frauds once each, in any order and any case. Other columns are ignored, and so is a line with nothing in those four that's no wider than the header.
- A date is written 2027-03-02, and a rule is found by its present name, even if it's retired. A figure is written in digits. In a file that commas separate, it may have its thousands marked, as "1,200" in quotes.
- A row replaces any result for its day and rule, and other results stay. The manager is told how many were added, changed and unchanged.
- A bad row, or a second row for one day and rule, refuses the file. She's told how many there are, and the line and one reason for each of the first ten.
- Files are recorded in the order chosen, and none waits for one that has failed. That one stays listed, even if she visits another screen or chooses the same file, until she presses "Try again", which counts as choosing it afresh, or "Remove", which records nothing.
- She can enter, correct or remove one result by hand, or remove a day. Entering one that's already there is refused, and so is correcting or removing what has changed since she saw it.
- A day is recorded for as long as it has a result. Saving figures that it already has doesn't change who last changed it, or when.

Days:
- Results lists the recorded days, newest first. Each is compared with its own plan's figures and capacity, as they were adopted.
- A rule that the plan expects referrals from, but has no result, is "Missing", and makes the day "Incomplete". An incomplete day is added up from the results that it has. Its page shows any excess over capacity, but never room to spare.
- A result for a rule outside the day's plan is marked "Not in plan", and counts in the day's totals. All of its referrals are its overrun.
- A day's page has the largest overrun first, and then the rules with no result. Of two that tie, the older rule is first. A rule has its present name there, and a setting has the name that was adopted.

Measured figures:
- They're a setting's averages over the latest 28 results that count toward it. With fewer than 7, it has none. Referrals round up to a whole number, and frauds to the nearest two decimals, halves up.
- A setting was in force all day if the day's plan has it, and so does each plan adopted during the day, even if its rule was edited or retired meanwhile.
- The sheet and the rule's page show them with the number of days. A setting is "Off estimate" when its measured referrals differ from the engineer's by more than 20% of the engineer's.
- If any of a proposed plan's settings has them, the draft and the review also give totals by measured figures, taking the engineer's for the rest. They warn of any excess over today's capacity, which doesn't stop adopting or going back.
- A rule's own engineer can "Use measured figures" for a setting, which saves them as an ordinary edit. It's refused if either figure, or the rule, has changed since she saw them.
