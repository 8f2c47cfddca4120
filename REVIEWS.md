# Reviews

## 8 January 2027, at 9281250
Two bugs were found. Neither breaks a proved rule. Figures are referrals/frauds, and each example starts from the team in TICKET.md, at noon on 10 March (`team_with_two_plans` in src/team.tests).

### Bugs, worst first

**1. A file's row with an unquoted 1,000 is recorded as 1, with no warning, if its extra cell is blank.**
- Input: Maya uploads this on Results. Its Note column is empty.

      Date,Rule,Referrals,Frauds,Note
      2027-03-02,Velocity,1,000,5,

- Right answer: the file is refused, and Velocity keeps its 100/10. The row has six cells and the header has five, and NOTES.md says "A row with more cells than the header is bad, since that's how 1,200 looks without them." With any text in its Note, the same row is refused.
- What it did: it said "0 added, 1 changed and 0 unchanged", and replaced the result with 1/0. The day's page shows 91 referrals and "109 to spare", where the file meant 1,090, which is 890 over. Mid's measured referrals fell from 118 to 104.
- It only gets through if the misread frauds are no more than the misread referrals. Under the header `Date,Rule,Frauds,Referrals,Note`, the row `2027-03-02,Velocity,1,1,200,` is likewise read as 1/1.

**2. Going back says that a rule lacks a setting that it has, and doing as it says doesn't help.**
- Input: Bo renames Travel's "Far" to "Abroad", and saves. He later removes "Abroad", and saves. Maya chooses "Go back to this plan" on plan 1, and is told "Travel no longer has “Far”. Its engineer can add it back." So Bo adds "Far" at 30/3, and she opens the confirmation again.
- Right answer: she can now go back, or else she's told what really stands in the way. NOTES.md says that the confirmation says why it's refused. By NOTES.md the new "Far" is another setting, but then the advice was wrong.
- What it did: it gave the same message, with "Go back" disabled, while Travel's page lists Far at 30/3. It only works once Bo names a setting "Abroad". That name isn't in the confirmation, or on the sheet, the rule's page, either plan's page or the day's page, so nobody could work that out.

### For the owner to decide
These were all seen. They follow README.md and NOTES.md, or those don't say, but each could hurt.
1. **The confirmation for going back leaves out measured figures.** With a capacity of 200, it says that plan 1 "uses 180 of 200". The sheet warns of those same settings that they measure 208, which is "8 over capacity", and 4 of plan 1's 7 days were over. She goes back when the reviewers are swamped, so should it warn as the draft's review does?
2. **Going back can add to the load.** Bo types "Everywhere" and 140/8 over Far's row. Going back to plan 1 then gives Everywhere, and 290 referrals against plan 2's 260. The confirmation shows that, but doesn't say that plan 1 had Far at 30.
3. **An engineer can change what's held.** After that same edit, Maya's hold on Far is a hold on Everywhere, and Far's 7 days are Everywhere's measured figures. The sheet doesn't say that what she held has changed.
4. **A manager can change an engineer's figures by a second address.** Maya invited one under the name "ann", handed it Velocity, and cut Mid to 11 referrals. The rule's page still says "Kept by ann".
5. **The suggestion can be far from the best.** With a capacity of 100, it caught 1 fraud where another plan catches 99.
6. **A wrong clock puts results under the wrong plan.** With the clock five days slow, Maya went back as plan 3. Once it was right again, a result for 9 March went to plan 3, though plan 1 was in force that day. Only the server's log warned.
7. **Some damaged files can't be told from good ones.** A file that's cut off inside its last figure is recorded with what's left of it. Bug 1's row is also read as 1/0 without its last comma, when it's no wider than the header.
8. **Retiring a rule makes each later day of its plan "Incomplete",** unless Maya enters a result for it. The warning about that plan counts the rule as nothing.

Smaller things:
- A plan's download writes settings named `0.85` and `$500` as `'0.85` and `'$500`. That guards them from Excel, but could trip a program that reads the file.
- A file is refused if it has a space before a quoted cell, as in `Velocity, "1,200", 5`, though NOTES.md says that spaces around a cell don't count. So is one whose lines end in CR, if a quoted cell has an LF.
- On a phone, the confirmation cuts long figures short, as in "1,200 referrals, 117.25…".

### What was tried
All of src/, share/ and site/src/ was read, apart from tests and styles. The rest of these went as they should.
- **On the built server:** a stranger's queries, an engineer going back, eight sessions going back at once, and a restart after a kill. Two admins demoting each other, 40 times. Inviting an address that's taken or outranks the sender. Files of up to 50 MB of blank lines, commas or one open quote, of which the slowest took 6 seconds.
- **In Chromium:** the "Back to plan 1" link at desktop and phone sizes, and going back with 500 rules that have the longest names.
- **In scenes, going back:** a double click, a lost reply and a reload, the browser's Back button, a note that's too long, and a restart, a new plan or a new hold while the confirmation is open.
- **In scenes, the rest:** results that change under an open dialog, an edit of a rule that meets a newer one, a disabled engineer's open tab, and odd names, figures, dates and addresses.
- **Not tried:** a browser in another language or time zone, real mail, and backups.

## 8 January 2027, a second review, at 1622b66
This looked where the first didn't, and found two more bugs, both in uploading from the Results page. Neither breaks a proved rule. The code hasn't changed, so the first review's two are still open. Examples start from `team_with_two_plans`, as above, and both bugs were seen in scenes in Chromium.

### Bugs, worst first

**1. After a failed upload, the next file is held back unseen. Pressing "Remove" on the failed one records it, even over a later correction.**
- Input: with her connection down (`:offline`, for a minute), Maya uploads a.csv, which has the row `2027-03-02,Velocity,50,5`. It's listed as failed, with "Try again" and "Remove". The connection comes back, and she chooses a.csv again by "Upload a CSV file". Nothing happens, so she opens 2 March and corrects Velocity by hand to 500/10. She returns to Results, and presses "Remove" to clear the failed upload.
- Right answer: the second file is sent when she chooses it, or else it's listed as waiting, where she can cancel it. Removing a failed upload records nothing. Either way Velocity ends at 500/10, which was the last thing that she entered.
- What it did: for two minutes after she chose the file again, it wasn't sent or listed, and nothing was said. "Remove" then recorded it, with no message and no counts. Her 500/10 became 50/5, and the day went from 590 referrals, which is 390 over, to 140 and "60 to spare".
- A different file is held back in the same way, for as long as the failed one is listed (ten minutes were tried), and a reload drops it. It's also held back if the first upload failed because the server was down.

**2. She's never told that a file was refused, if she chooses another while it's on its way.**
- Input: on a slow connection (`:late_request(3s)`), Maya uploads fixes.csv, with the rows `2027-03-02,Velocity,300,10` and `2027-03-03,Velocty,1,1`. A second later she chooses march-9.csv, with the row `2027-03-09,Travel,36,3`.
- Right answer: she's told that fixes.csv was refused, and that line 3 names no rule. NOTES.md says that she's told how many bad rows there are, with their lines and reasons.
- What it did: fixes.csv left the list of uploads, as one that succeeds does. All that the page then said was "march-9.csv: 1 added, 0 changed and 0 unchanged." The refusal wasn't on the screen at any of the checks, which were 16 ms apart. So she has every reason to think that both were recorded, while 2 March still has 190 referrals, where her file made it 390.

### For the owner to decide
These were all seen. They follow README.md and NOTES.md, or those don't say, but each could hurt.
1. **Reusing a rule's name can count old days twice.** Ann renames Velocity to "Velocity (old)", and adds a new "Velocity". Maya uploads the same week's file again, and is told "7 added". 2 March goes from 190 to 290, which is "90 over capacity". Should a rule take results for days before it existed?
2. **A retired rule's zeros become its measured figures.** Velocity is retired, and Maya records 0/0 for it for 20 days, so that they aren't "Incomplete". Once it's restored, Mid measures 31 referrals, where it really sent 118.
3. **Adopting the same settings again clears the warning about days.** Before plan 2, the sheet says "4 of 7 days were over capacity". Ann changes her own name, which is enough for the same settings and capacity to be adopted as a new plan, and that warning goes. Nor does it return on going back to plan 1. The draft's measured total still warns.
4. **A stray space in a rule's name stops every file that names it, and can't be seen.** Bo saves "Gift cards" with two spaces. The file is refused with "No rule is named “Gift cards”", while Rules shows just that name.
5. **Ditto marks swallow rows.** If two rows of a hand-written file have a lone `"` as their Note, that's one quoted cell, so the second row is dropped. Three rows gave "2 added", and no fault.
6. **An invitation that can't be delivered looks like any other.** When the relay refused an address, the call succeeded and People went on listing it as invited. Only the server's log said so.
7. **An invitation from before senders were tracked outlives its sender.** After an upgrade, its sender was disabled, and its link still made a new admin. That only matters for the week in which such a link works.

Smaller things:
- A capacity that's typed but not set can come back after a reload, with nothing to mark it. The field then says 400, above "260" and "40 to spare", which go by the real 300.
- Searching the list of plans for "Plan 1" finds nothing.

### What was tried
The rest of these went as they should.
- **In scenes, in Chromium:** figures typed in a German and an English browser, such as 1.200, 1,200 and 7,25. A day's page in Los Angeles's time zone. Picking a rule by keyboard when one name is inside another, sorting and searching, and two holds of which the first is slow. Results, a day and a rule on a phone.
- **Unsaved work:** a rule's draft that meets measured figures or an edit from elsewhere, a lost reply after typing over its rows, a reload with a dialog open, and another person signing in where a session has ended.
- **Odd input:** setting ids beyond 2^53, names that differ by accents or are invisible, two files joined, a row of totals, mixed line ends, and figures beyond 2^64. Dropping two files at once, and leaving the page during an upload.
- **On the built server:** upgrading data from 9e3de28 and going back to one of its plans. That older build refuses the new data. ADMIN_EMAIL set to a demoted, disabled, invited or new address. Mail through a local relay, with an outage, a restart and a withdrawal while it waited.
- **With 500 rules:** 30 sheets asked for at once took 7 seconds in all, and didn't delay a hold. With 200 plans, an edit and a restart each took under a second.
- **Not tried:** backups, since this copy of the toolchain can't make out/backup. Mail over TLS or with a login, and any browser but Chromium.
