# Fraud Rule Workload Planner

A card issuer's fraud team can only review so many payments in a day. This web app shares those reviews among the team's detection rules, so that they catch as much fraud as they reasonably can.

- A **rule** looks for one kind of suspicious payment. One engineer looks after it.
- A **referral** is a payment that a rule sends to a person to review. The **capacity** is how many the team can review in a day.
- A **setting** is one way to run a rule, with the referrals and the frauds caught that its engineer expects in a day. A stricter setting sends more referrals.
- A **plan** has one setting for each rule, and has to fit the capacity. The app suggests one, and the operations manager adjusts and adopts it. The newest plan is the one in force.

## An example
Start the server in this folder:

    ADMIN_EMAIL=you@example.com ADMIN_PASSWORD=a-long-password stet run

1. Once it's listening, open http://127.0.0.1:8080, and sign in with that address and password. You're an admin, so you can do all that a manager can, but only an engineer can add a rule.
2. On **People**, enter the name Ann and the email ann@example.com, leave her role as engineer, and press **Invite**. There are no mail settings yet, so her link is printed in the terminal.
3. Open that link in a private window, choose a password, and sign in as Ann.
4. On **Rules**, press **New rule**, enter Velocity with the figures below, and press **Add rule**. Then do the same for Travel, and remove its third setting.

   | Rule | Setting | Referrals | Frauds caught |
   |-|-|-|-|
   | Velocity | Lenient | 40 | 6 |
   | Velocity | Standard | 90 | 11 |
   | Velocity | Strict | 190 | 13 |
   | Travel | Lenient | 30 | 3 |
   | Travel | Standard | 110 | 7.25 |

5. Back in your own window, open **Sheet**. The draft plan has both rules at Lenient, which sends 70 referrals and catches 9.0 frauds.
6. Enter 150 as the **Daily capacity**, and press **Set**. The suggestion moves Velocity to Standard, since that catches 10.0 more frauds per 100 extra referrals. The next best step is Travel's, at 5.3 per 100, but its 80 referrals don't fit. So the draft has 120 referrals, "30 to spare" and 14.0 frauds.
7. Press **Review and adopt**, which says "It uses 120 of 150 daily reviews, and should catch 14.0 frauds." Press **Adopt**, and plan 1 is in force.

To overrule the suggestion, pick a setting on the sheet, which **holds** its rule there. An adopted plan's page lets you download it, or go back to it once it has been replaced.

### Recording results
A **result** is what a rule really sent and caught on one day. That day has to have begun with a plan in force, and has to have ended, both in UTC. So if you adopt plan 1 during 1 March 2027, its first day is 2 March, and you can upload that from 00:00 UTC on 3 March.

Save this as results.csv, with the day after you adopted your plan as its date:

    Date,Rule,Referrals,Frauds
    2027-03-02,Velocity,125,12
    2027-03-02,Travel,36,3

Once that day has ended, open **Results** and press **Upload a CSV file**. You're told "2 added, 0 changed and 0 unchanged", and the day is listed with 161 referrals, 15 frauds and "11 over". When a setting has 7 days of results, their averages appear beside its engineer's figures as its **measured figures**.

NOTES.md has the rest of the rules.

## Limits
- The suggestion is a good guide, but another mix can sometimes catch far more. With a capacity of 100, it takes a step that catches 1 fraud for 1 referral, and then has no room for one that catches 99 for 100.
- There's no limit on rules, but a team is expected to have 500 at most. Their sheet takes about a second, and it's slow beyond about 1,000. With 3,000 it took 16 seconds, and adopting them held up all other changes for 8.
- Going back restores which setting each rule is at, and not what an engineer has since made of that setting. So its totals can differ from the earlier plan's.
- Measured figures follow a setting through a rename or an edit. So if an engineer changes what a setting really does, its old days still count until newer ones replace them. To start afresh, she can remove it and add one with a new name.
- A result's plan and setting are worked out when it's saved, by the server's clock and the times at which plans were adopted. They're wrong if that clock was.
- If a rule's name is reused, uploading old days again counts them twice.
- Zeros recorded for a retired rule count toward its measured figures, until a plan without it is adopted.
- The sheet's warning about days that were over capacity starts afresh with each plan.
- A file that's cut off, or has a pair of stray quotes, may be recorded as it reads.
- An unquoted 1,000 is only noticed if it makes its row wider than the header. Under `Date,Rule,Referrals,Frauds,Note`, the row `2027-03-02,Velocity,1,000,5` is recorded as 1 referral and 0 frauds.
- Managers are trusted to invite engineers. One could invite a second address of her own, hand it a rule and change the figures, and no screen would show it.
- Only the server's log shows that an invitation couldn't be delivered.

## What's proved
These hold for every input, as far as the server's answers.

- **Access.** Only its own engineer changes a rule. Only a manager or an admin hands one over, changes the capacity or a hold, adopts a plan or changes a result. A query can only look inside a rule, a plan or a result for someone who is signed in.
- **Rules.** No rule is given another's name, and its settings are saved in order of referrals. A setting that keeps its name through an edit is still the same setting.
- **The suggestion.** It starts each rule at a setting with the fewest referrals, always takes the best step that fits, and stops only when none is left. It fits if any plan would. It isn't always the best plan.
- **The draft.** It never overrules a hold. If the other rules are refitted, it fits if any plan with the held settings would, and otherwise a hold moves no other rule.
- **Plans.** A new plan has exactly one current setting of each rule that isn't retired, and is within the capacity. It's exactly the plan that the page says the manager saw. It's never changed or removed.
- **Going back.** It adds exactly one plan, or changes nothing. That plan has the earlier one's setting for every rule that the two share.
- **The warning that a plan no longer fits.** It adds up the plan by today's figures, and lists every rule that has been added or retired, or whose adopted setting has changed or gone.
- **Results.** A day is only recorded once it has ended, and under the plan that it began with. A result counts toward a setting only if that was in force all day. When a file is recorded, each row that was read from it is saved, and no other result, rule or plan changes.
- **Averages.** An average needs 7 results, and is rounded as NOTES.md says.

The proofs trust Stet's store, its sign-in and its comparison of names. They say nothing of a call that panics, or of rows that a backup or another release brings.

## What's only tested
- **The page.** Nothing that it draws or sends is proved. That includes its totals, the review's list of changes, the chart and the download.
- **Files and corrections.** Tests cover reading a file, refusing a bad one, which count each row goes in, and changing results by hand.
- **Days.** Tests cover when a day ends, its totals and missing rules, and the warning about days that were over capacity.
- **Measured figures.** Tests cover finding all of a setting's latest results, and adding up a plan by their averages.
- **Edits.** Tests check that an edit saves what was asked for, and that a setting is recognized when it's renamed or added back.
- **Refusals.** Tests cover their reasons and advice, and that an out-of-date screen can't overwrite a rule, a result or the capacity.
- **People.** Tests cover invitations, roles, names, whom a rule can be handed to, and that engineers see no email addresses.
- **Faults and size.** Tests cover lost replies, crashes, restarts and races, a team with 500 rules, and a file of 20,000 rows.

A few rules aren't proved, but are checked on every call or save. No setting or result has more frauds than referrals, a pending invitation's sender could still send it, and a day is recorded just while it has results.

## Working on it
`stet run --watch` takes your edits as you make them, at http://127.0.0.1:8081. To check the app, run `stet prove --thorough` and `stet test --thorough --scripts`. You need Node 22.15 or later, Chromium and Python 3.

To read the code, start at src/state.stet, which has the data and its rules, and src/access.stet, which says who may do what. Then read src/suggestion.stet, src/proposals.stet and src/results.stet. The page is in site/src/, and share/ has what both sides use. src/model.tests compares the whole server with a plain model, and src/readme.tests follows the example above.

The page uses Stet's own tables, dialogs, toasts, tabs, menus, uploads, icons and combobox. The chart is plain SVG, since there's no part for one. These parts were left out:
- data_table's grid edits a cell at a time, but a rule's settings are checked and saved together, and so are a result's two figures.
- extra/sortable isn't needed, since settings are put in order by their referrals.
- extra/diff_view compares text, but plans are compared rule by rule.
- A plain select is enough for handing a rule over, and a legend does the job of tooltips on the sheet.

## Putting it online
Stet's pages are experimental, and `stet doc KNOWN.pages` lists their known bugs.

For a hosting service, run `stet release --verify --target x86_64-linux-gnu` and then `stet deploy docker`, which adds a Dockerfile and out/backup. Ship everything in out/, and give it these settings. `stet doc DEPLOY BACKUPS` has the rest.
- HOST=0.0.0.0 serves other machines, and PORT is 8080 by default. HOSTS lists the names that people call it by, separated by commas, such as notes.example.com or a router's nas.lan or nas.fritz.box. The server refuses any other, apart from an address or a local name such as localhost.
- STET_BEHIND_PROXY=https says that a proxy in front of it handles TLS. With no proxy, as on a local network, set it to `none`. Passwords and cookies then travel unencrypted.
- DATA is the folder that it saves in, which has to be on a disk that lasts. After the first start, set DATA_THERE=1, so that it won't start empty if that disk is missing. Back it up with `out/backup --from FOLDER --to NEW_FOLDER`, and never with cp.
- ADMIN_EMAIL and ADMIN_PASSWORD add an admin, and any admin can demote or disable another. Use an address that's yours, since its mail can reset the password. If no admin can sign in, a new address adds another.
- SMTP is the mail relay's HOST:PORT, and SMTP_LOGIN is user:password@HOST if it needs a login. MAIL_FROM is the sender's address, and SITE_URL is where a mail's links lead.
