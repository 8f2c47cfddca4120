# Fraud Rule Workload Planner

A tuning sheet that shares a fraud team's daily reviews among its detection rules.

- **Engineers** enter each of their rules' settings, with the referrals and frauds that they expect in a day.
- **The operations manager** enters the capacity. The sheet shows what each stricter setting adds, and suggests a plan by repeatedly taking the step with the most extra fraud per extra referral. She can hold any rule at another setting, have the rest refitted around it, and adopt the result.
- **Adopted plans** are kept as they were, and can be downloaded. Everyone is warned when the rules drift from the plan in force, or it no longer fits.

The suggestion is a good guide, but another mix can sometimes catch more. NOTES.md has the rules in full, and the open questions.

## Starting it

    ADMIN_EMAIL=you@example.com ADMIN_PASSWORD=a-long-password stet run --watch

Sign in at http://127.0.0.1:8081, and invite the team from People. Nobody can join without an invitation, and only an engineer can add a rule. With no mail settings, each invitation's link is printed in the terminal. Admins give roles, and can demote or disable each other.

To check it, run `stet prove --thorough` and `stet test --thorough --scripts`. You need Node 22.15 or later, and Python 3 for one script.

To read it, start at src/state.stet (the data and its rules), src/access.stet (who may do what) and src/suggestion.stet. The page is in site/src/, and share/ has what both sides use.

## What's proved
For every mutation, and checked again at each save:
- Only its own engineer changes a rule. A manager can hand it over, but can't change what's in it.
- Only a manager or an admin changes the capacity, adjusts the sheet or adopts a plan.
- A new plan has exactly one setting for each rule that isn't retired, with that rule's current figures, and its referrals are within the capacity.
- An adopted plan is never changed or removed.

For the functions that decide, whatever they're given:
- The suggestion has one setting of each rule, and fits if the lightest settings do. It doesn't stop while a stricter setting that catches more would still fit.
- The function that picks the next step picks one whose extra fraud per extra referral is the highest.
- A setting that the manager holds is never overruled.
- The check before adoption objects only if there's no capacity, there are no rules, the plan is over capacity or it's already in force.

The compiler also checks that a query can only look inside a rule or a plan on behalf of someone who is signed in.

## What's only tested
- That the sheet gives those functions the right rules and capacity, and that the whole suggestion, with its ties, matches a slow model.
- That an out-of-date screen can't adopt or overwrite anything unseen.
- Races, lost replies, crashes and restarts. Invitations, roles, and who sees email addresses.
- All of the page, including its totals, the chart and the warning about drift.
- A team with 500 rules of 8 settings, whose sheet takes about a second to work out. That time grows with the square of the number of rules.

## Stet's page parts
Every table is an extra/data_table, and the dialogs, toasts, tabs, menus and icons are Stet's too. The chart is plain SVG, since there's no part for one. These were left:
- data_table's grid, for entering settings. It edits a cell at a time, and a rule's few settings are checked and saved together as a form.
- extra/sortable, since settings are put in order by their referrals.
- extra/diff_view, which compares text, while plans are compared rule by rule.
- combobox, since a select holds one team's engineers, and tooltips, since the sheet's two marks have a legend.

## Putting it online
Stet's pages are experimental, and `stet doc KNOWN.pages` lists their known bugs.

For a hosting service, run `stet release --verify --target x86_64-linux-gnu` and then `stet deploy docker`, which adds a Dockerfile and out/backup. Ship everything in out/, and give it these settings. `stet doc DEPLOY BACKUPS` has the rest.
- HOST=0.0.0.0 serves other machines, and PORT is 8080 by default. HOSTS lists the names that people call it by, separated by commas, such as notes.example.com or a router's nas.lan or nas.fritz.box. The server refuses any other, apart from an address or a local name such as localhost.
- STET_BEHIND_PROXY=https says that a proxy in front of it handles TLS. With no proxy, as on a local network, set it to `none`. Passwords and cookies then travel unencrypted.
- DATA is the folder that it saves in, which has to be on a disk that lasts. After the first start, set DATA_THERE=1, so that it won't start empty if that disk is missing. Back it up with `out/backup --from FOLDER --to NEW_FOLDER`, and never with cp.
- ADMIN_EMAIL and ADMIN_PASSWORD add an admin. Use an address that's yours, since its mail can reset the password. If no admin can sign in, a new address adds another.
- SMTP is the mail relay's HOST:PORT, and SMTP_LOGIN is user:password@HOST if it needs a login. MAIL_FROM is the sender's address, and SITE_URL is where a mail's links lead.
