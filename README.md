# Fraud Rule Workload Planner

A tuning sheet that shares a fraud team's daily reviews among its detection rules.

- **Engineers** enter each of their rules' settings, with the referrals and frauds that they expect in a day.
- **The operations manager** enters the capacity. The sheet shows what each stricter setting adds, and suggests a plan by repeatedly taking the step with the most extra fraud per extra referral. She can hold any rule at another setting, have the rest refitted around it, and adopt the result.
- **Adopted plans** are kept as they were, and can be downloaded. Everyone is warned when the rules drift from the plan in force, or it no longer fits. A manager can go back to an earlier plan from its page, which adopts its settings again as a new plan.
- **Results** are what the rules really sent. The manager uploads them as CSV or enters them by hand, and each day is compared with its plan. Their averages appear beside the engineers' figures, and an engineer can take them as her own.

NOTES.md has the rules in full.

## Limits
- The suggestion is a good guide, but another mix can sometimes catch far more. With a capacity of 100, it takes a step that catches 1 fraud for 1 referral, and then has no room for one that catches 99 for 100.
- There's no limit on rules, but a team is expected to have 500 at most. The sheet is slow beyond about 1,000.
- Going back restores which setting each rule is at, and not what an engineer has since made of that setting. So its totals can differ from the earlier plan's.
- Measured figures follow a setting through a rename or an edit. So if an engineer changes what a setting really does, its old days still count until newer ones replace them. To start afresh, she can remove it and add one with a new name.
- A result's plan and setting are worked out when it's saved, by the server's clock and the times at which plans were adopted. They're wrong if that clock was.
- If a rule's name is reused, uploading old days again counts them twice.
- Zeros recorded for a retired rule count toward its measured figures, until a plan without it is adopted.
- The warning about days starts afresh with each plan.
- A file that's cut off, or has a pair of stray quotes, may be recorded as it reads.
- An unquoted 1,000 is only noticed if it makes its row wider than the header. Under `Date,Rule,Referrals,Frauds,Note`, the row `2027-03-02,Velocity,1,000,5` is recorded as 1 referral and 0 frauds.
- Managers are trusted to invite engineers. One could invite a second address of her own, hand it a rule and change the figures, and no screen would show it.
- Only the server's log shows that an invitation couldn't be delivered.

## Starting it

    ADMIN_EMAIL=you@example.com ADMIN_PASSWORD=a-long-password stet run --watch

Sign in at http://127.0.0.1:8081, and invite the team from People. Nobody can join without an invitation, and only an engineer can add a rule. With no mail settings, each invitation's link is printed in the terminal. Admins give roles, and can demote or disable each other. Either ends the pending invitations that the person could no longer send.

To check it, run `stet prove --thorough` and `stet test --thorough --scripts`. You need Node 22.15 or later, Chromium for the tests of layout and of dropping files, and Python 3 for one script.

To read it, start at src/state.stet (the data and its rules), src/access.stet (who may do what), src/suggestion.stet and src/results.stet. The page is in site/src/, and share/ has what both sides use.

## What's proved
For every change to the saved data, and checked again at each save:
- Only its own engineer changes a rule. A manager can hand it over, but can't change what's in it.
- No rule is given a name that another has, and a rule's settings are saved in order of referrals.
- A setting that keeps its name through an edit is still the same setting, so holds and plans go on referring to it. Recognizing one that's renamed, or that's added back after it was removed, is only tested.
- Only a manager or an admin changes the capacity, adjusts the sheet, adopts a plan, changes a result or sets someone else's name.
- A new plan has exactly one setting for each rule that isn't retired, with that rule's current figures. It keeps every held setting that still exists, and its referrals are within the capacity.
- A new plan records the capacity, the time, and the names of its rules, their engineers and its manager, as they then were. It has the next number, and isn't empty or a repeat of the last.
- A plan that's marked "Back to plan N" has plan N's setting for every rule that the two share. Plan N is older than the plan that it replaces.
- An adopted plan is never changed or removed.
- A change to results changes no rule and no plan.
- A day is only recorded once it has ended, and under the plan that was in force as it began.
- A day's "Last changed by" is only ever set to whoever is making the change, and the time. That every change to its results updates it is only tested.
- A result counts toward a setting only if its rule was at that setting all day. It does count if the day's plan has the setting, and so does each plan adopted during the day.

The suggestion, for any rules and capacity:
- It starts each rule at its lightest. Each step is the one with the most extra fraud per extra referral of all that then fit, with ties settled as NOTES.md says, and those steps lead to the suggested settings.
- It comes to an end, has one setting of each rule, and fits if any plan would.
- It doesn't stop while a stricter setting that catches more would still fit, or leave a rule where another of its settings would catch more with no more referrals.
- The list of steps has just those steps, and then the ones that would follow them if there were no limit, each of which is over capacity. Every running total is that of the whole plan after its step.

The sheet and adopting, for any saved data:
- The sheet's suggestion is for the active rules and today's capacity, and its draft is the plan that would be adopted.
- The draft never overrules a hold. With "Refit the other rules" off, a hold moves no other rule. With it on, the draft fits if any plan with the held settings would.
- What's adopted is exactly the plan that the page says the manager saw. Adopting is refused only if the draft has changed since, there's no capacity, there are no rules, it's over capacity or it's already in force.
- The "no longer fits" warning adds up the plan in force by today's figures, as NOTES.md counts them. It lists every rule that has been added or retired since, or whose adopted setting has changed or gone.

Going back, for any saved data:
- It adds exactly one plan and changes nothing else, or it's refused and changes nothing. The new plan is marked with the one that the manager chose, and has her name and her note.
- The new plan is exactly the one that the page says she saw, number and all. So going back is refused if that has changed, or another plan has been adopted since.
- Otherwise it's refused only if the plan isn't an earlier one, one of its settings has been removed, a rule is held at a different setting, or for a reason that would stop the draft being adopted.
- A rule that the earlier plan doesn't have is at its held setting, or else at one with the fewest referrals. Settling a tie is only tested.
- The server gives the confirmation the same measured totals as it would give the sheet for those settings. Adding them up, and warning of an excess, are only tested.
- The rest of the confirmation is only tested: the changes that it lists, the reasons and advice that it gives, and that it sends what it showed on opening.

What a setting adds, for any settings:
- It's measured from whichever setting before it catches most, or the earlier of two such. So it has extra frauds exactly when it catches more than every setting before it. Working out the yield from that, showing it and naming that setting are only tested.

Results, for any saved data:
- When a file is recorded, each row that was read from it is saved, and every other result stays. The three counts add up to its rows. Reading the file's figures, accepting or refusing it, and which count a row goes in are only tested. So is what's saved when a result is entered, corrected or removed by hand.
- A row's cells are only taken by the header's columns if it has no more of them than the header. Splitting a line into cells, and refusing the file for a wider row, are only tested.
- Looking up a setting's results finds 28 at most. Each was recorded and counts toward that setting, so a missing one is never found as a zero.
- An average needs 7 results. It rounds referrals up, and frauds to the nearest hundredth, halves up.
- The rest of a measured figure is only tested: that the latest results are all found, once each, that just those are averaged, and that it's shown beside the right setting.
- A setting is "Off estimate" exactly when its measured referrals are outside 80% to 120% of the engineer's.

The compiler also checks that a query can only look inside a rule, a plan or a result on behalf of someone who is signed in.

### Where the proofs stop
- They end at the server's answers, and don't cover what the page draws or sends.
- The rules about saving cover this build's changes, and not rows that a backup or another release brings.
- That a refused or interrupted file leaves nothing behind rests on the store's transactions.
- They trust Stet's store, its sign-in and its comparison of names, and say nothing of a call that panics.
- They take two things from the app's own code, which are only tested: when a day ends, and which name is a person's.
- They don't say that the suggestion is the best possible plan, and it isn't always.
- The steps beyond capacity don't say what a little more of it would buy. That may be a smaller step, which isn't listed.
- A setting is still "the same" after its engineer renames it or changes its figures. So a hold, going back and measured figures may all follow it to something quite different. And a new setting that has an old one's name isn't always that setting.
- They know a person by their account, so a manager with a second account can act as an engineer.

## What's checked as it arrives
A setting never catches more frauds than it has referrals, and a rule has 1 to 8 settings with different names. A result has whole numbers, and no more frauds than referrals. Their types refuse anything else, in a form or a request.

No change is saved if it would leave an invitation pending that its sender could no longer send, a recorded day with no results, or a result whose day isn't recorded. Those are checked at each save, and aren't proved.

## What's only tested
- The whole server against a plain model, on generated edits, holds, handovers, adoptions, going back and restarts (src/model.tests). That covers what the proofs leave out: that each edit saves what was asked for, which setting each row of an edit is, which settings a refit picks, the sheet's "Held" and "Refitted" marks, that the list of steps is given today's rules and capacity, how each drifted rule is described, that no other is listed, and reading plans back.
- The same model on weeks of uploads, corrections, removals and changes of plan. It covers each day's totals and how many rules it's missing, the warning about days, measured figures, the draft's and each confirmation's totals by them, and using them.
- Reading a CSV file and refusing a bad one (src/results_file.tests), and the order and marks on a day's page.
- Uploading from the page, against a plain model of what's listed, recorded and reported as files are chosen, fail, and are tried again or removed (src/uploading.tests).
- That going back shows the same totals and warning as the sheet's review, and that adding the name which a refusal gives brings the setting back, on generated cases (src/going_back.tests).
- That no reply shows an email address to an engineer, or anything in a rule, a plan or a result to a visitor or a disabled account.
- Invitations, against a plain model of who sent each, which links work and how many a change ends (src/invitations.tests).
- Roles, and whom a rule can be handed to.
- That an out-of-date screen can't overwrite a rule, a result or the capacity, or use measured figures that have changed.
- Lost replies, crashes and restarts. Nine races, most in about ten orders.
- All of the page, including its own totals, the chart and the download. Generated cases check that the review shows each new figure, that a half-entered rule is kept, that "Release all" leaves no hold, which settings show a gain, and how yields and warnings are shown. Chromium checks that the warnings are on a phone's first screen.
- A team with 500 rules of 8 settings, whose sheet takes about a second to work out. That time grows with the square of the number of rules. By hand, 3,000 took 16 seconds, and adopting them held up all other changes for 8. Going back to a plan of 500 rules takes under 0.1 seconds.
- A file of 20,000 rows. By hand, one takes about 0.3 seconds, and other changes wait meanwhile. With a year of results for 500 rules, the sheet took 1.1 times as long as before with 8 settings each, and up to 1.4 times with 3.

## Stet's page parts
Every table is an extra/data_table, and the dialogs, toasts, tabs, menus, uploads, icons and the combobox that finds a rule are Stet's too. The chart is plain SVG, since there's no part for one. These were left:
- data_table's grid, for entering settings. It edits a cell at a time, and a rule's few settings are checked and saved together as a form.
- That grid for results too, since a result's two figures are checked and saved together.
- extra/sortable, since settings are put in order by their referrals.
- extra/diff_view, which compares text, while plans are compared rule by rule.
- combobox for handing a rule over, since a select holds one team's engineers, and tooltips, since the sheet's two marks have a legend.

## Putting it online
Stet's pages are experimental, and `stet doc KNOWN.pages` lists their known bugs.

For a hosting service, run `stet release --verify --target x86_64-linux-gnu` and then `stet deploy docker`, which adds a Dockerfile and out/backup. Ship everything in out/, and give it these settings. `stet doc DEPLOY BACKUPS` has the rest.
- HOST=0.0.0.0 serves other machines, and PORT is 8080 by default. HOSTS lists the names that people call it by, separated by commas, such as notes.example.com or a router's nas.lan or nas.fritz.box. The server refuses any other, apart from an address or a local name such as localhost.
- STET_BEHIND_PROXY=https says that a proxy in front of it handles TLS. With no proxy, as on a local network, set it to `none`. Passwords and cookies then travel unencrypted.
- DATA is the folder that it saves in, which has to be on a disk that lasts. After the first start, set DATA_THERE=1, so that it won't start empty if that disk is missing. Back it up with `out/backup --from FOLDER --to NEW_FOLDER`, and never with cp.
- ADMIN_EMAIL and ADMIN_PASSWORD add an admin. Use an address that's yours, since its mail can reset the password. If no admin can sign in, a new address adds another.
- SMTP is the mail relay's HOST:PORT, and SMTP_LOGIN is user:password@HOST if it needs a login. MAIL_FROM is the sender's address, and SITE_URL is where a mail's links lead.
