# Reviews

## 8 January 2027, at 9281250
Two bugs were found. Neither breaks a proved rule. Figures are referrals/frauds, and each example starts from the team in TICKET.md, at noon on 10 March (`team_with_two_plans` in src/team.tests).

### Bugs, worst first

**1. A file's row with an unquoted 1,000 is recorded as 1, with no warning, if its extra cell is blank.**
- Input: Maya uploads this on Results. Its Note column is empty.

      Date,Rule,Referrals,Frauds,Note
      2027-03-02,Velocity,1,000,5,

- Right answer: the file is refused, and Velocity keeps its 100/10. The row has six cells and the header has five, and NOTES.md says "A row with more cells than the header is bad, since that's how 1,200 looks without them." With any text in its Note, the same row is refused.
- What it did: it said "0 added, 1 changed and 0 unchanged", and replaced the result with 1/0. The day's page shows 91 referrals and "109 to spare", where the file meant 1,090, which is 890 over. Mid's measured referrals fell from 118 to 104.
- It only gets through if the misread frauds are no more than the misread referrals. Under the header `Date,Rule,Frauds,Referrals,Note`, the row `2027-03-02,Velocity,1,1,200,` is likewise read as 1/1.

**2. Going back says that a rule lacks a setting that it has, and doing as it says doesn't help.**
- Input: Bo renames Travel's "Far" to "Abroad", and saves. He later removes "Abroad", and saves. Maya chooses "Go back to this plan" on plan 1, and is told "Travel no longer has “Far”. Its engineer can add it back." So Bo adds "Far" at 30/3, and she opens the confirmation again.
- Right answer: she can now go back, or else she's told what really stands in the way. NOTES.md says that the confirmation says why it's refused. By NOTES.md the new "Far" is another setting, but then the advice was wrong.
- What it did: it gave the same message, with "Go back" disabled, while Travel's page lists Far at 30/3. It only works once Bo names a setting "Abroad". That name isn't in the confirmation, or on the sheet, the rule's page, either plan's page or the day's page, so nobody could work that out.

### For the owner to decide
These were all seen. They follow README.md and NOTES.md, or those don't say, but each could hurt.
1. **The confirmation for going back leaves out measured figures.** With a capacity of 200, it says that plan 1 "uses 180 of 200". The sheet warns of those same settings that they measure 208, which is "8 over capacity", and 4 of plan 1's 7 days were over. She goes back when the reviewers are swamped, so should it warn as the draft's review does?
2. **Going back can add to the load.** Bo types "Everywhere" and 140/8 over Far's row. Going back to plan 1 then gives Everywhere, and 290 referrals against plan 2's 260. The confirmation shows that, but doesn't say that plan 1 had Far at 30.
3. **An engineer can change what's held.** After that same edit, Maya's hold on Far is a hold on Everywhere, and Far's 7 days are Everywhere's measured figures. The sheet doesn't say that what she held has changed.
4. **A manager can change an engineer's figures by a second address.** Maya invited one under the name "ann", handed it Velocity, and cut Mid to 11 referrals. The rule's page still says "Kept by ann".
5. **The suggestion can be far from the best.** With a capacity of 100, it caught 1 fraud where another plan catches 99.
6. **A wrong clock puts results under the wrong plan.** With the clock five days slow, Maya went back as plan 3. Once it was right again, a result for 9 March went to plan 3, though plan 1 was in force that day. Only the server's log warned.
7. **Some damaged files can't be told from good ones.** A file that's cut off inside its last figure is recorded with what's left of it. Bug 1's row is also read as 1/0 without its last comma, when it's no wider than the header.
8. **Retiring a rule makes each later day of its plan "Incomplete",** unless Maya enters a result for it. The warning about that plan counts the rule as nothing.

Smaller things:
- A plan's download writes settings named `0.85` and `$500` as `'0.85` and `'$500`. That guards them from Excel, but could trip a program that reads the file.
- A file is refused if it has a space before a quoted cell, as in `Velocity, "1,200", 5`, though NOTES.md says that spaces around a cell don't count. So is one whose lines end in CR, if a quoted cell has an LF.
- On a phone, the confirmation cuts long figures short, as in "1,200 referrals, 117.25…".

### What was tried
All of src/, share/ and site/src/ was read, apart from tests and styles. The rest of these went as they should.
- **On the built server:** a stranger's queries, an engineer going back, eight sessions going back at once, and a restart after a kill. Two admins demoting each other, 40 times. Inviting an address that's taken or outranks the sender. Files of up to 50 MB of blank lines, commas or one open quote, of which the slowest took 6 seconds.
- **In Chromium:** the "Back to plan 1" link at desktop and phone sizes, and going back with 500 rules that have the longest names.
- **In scenes, going back:** a double click, a lost reply and a reload, the browser's Back button, a note that's too long, and a restart, a new plan or a new hold while the confirmation is open.
- **In scenes, the rest:** results that change under an open dialog, an edit of a rule that meets a newer one, a disabled engineer's open tab, and odd names, figures, dates and addresses.
- **Not tried:** a browser in another language or time zone, real mail, and backups.
