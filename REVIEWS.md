# Reviews

## 2027-01-08, after tying was added (007eb4e)
I found three small bugs, all on the page. I found no lost data, wrong verdict or way to change someone else's work.

### Bugs, worst first
1. **The notice about spares' tags goes at a reload, though nobody dismissed it.**
   - Input: Ann joins a stool that needs 12 rungs from No. 1 (14 dry rungs). The notice says "Write No. 2 on a new tag for the 2 rungs from No. 1." She reloads the page, as a phone may do by itself while she fetches a tag.
   - Right answer: the notice is still there. NOTES.md says that it's above each screen "until it's dismissed".
   - What it did: the notice was gone, in a scene and in Chromium on the built server. Nothing then says that a tag needs writing, though the chair still says "2 spare in No. 2".
2. **"Correct a weighing" opens by itself.**
   - Input: Ann opens the correction of No. 1's weighing for February 28. The chairmaker erases that weighing, and Ann's dialog closes. On the same screen, Ann enters 699 g for February 28 and saves it.
   - Right answer: it's saved, and no dialog opens, since she asked for none.
   - What it did: it was saved, and the dialog came back over the screen, offering "Erase it" for the new weighing.
3. **An empty weight is refused twice.**
   - Input: press Save with the weight left empty, on Today or on a bundle's screen.
   - Right answer: one message, under the form, as for a weight of 0.
   - What it did: "This is required." showed under the form, and again inside the weight's box, which it stretched to three lines on a phone.

### For the owner to decide
I saw each of these. The rules allow them, but each could hurt someone.
- **Wet pieces can be built in as dry, with no warning.** No. 1 has 2 dry rungs, and No. 2 has 10 that weighed 1,200 g and then 900 g. The chairmaker ties No. 2 into No. 1, and the question says nothing about wet wood. No. 1 is then 12 dry rungs, and Ann joins her stool with them. Should the question or the chair warn?
- **A student can't tie anything into a bundle that has had a weighing,** though the ticket lets "whoever can change both bundles" tie. That's most of the rack. It's the open question in NOTES.md, and allowing it would let students do what's above.
- **A student can change a dry bundle's part and wood, and it stays dry.** Ann edited 12 dry ash slats into 12 oak rungs, and built them in. The edit leaves no mark. That gets round the rule against raising a weighed bundle's pieces.
- **A student can take a name that looks just like another.** Bo was accepted as "Ann  Lee" (two spaces) beside "Ann Lee", and the screen shows one space. So were "Ann" and "Chairmaker" with an invisible character, "Chairmaker" with a Cyrillic "а", and a name that's wholly invisible. Students see only names, so they can't tell whose bundle is whose.
- **A student can build in someone else's wet bundle for good.** The chairmaker claimed Ann's unweighed legs for the dry line of Bo's chair. Bo made that line green and joined the chair. Ann's bundle says "Built in green", and nobody can undo it.
- **The question before joining doesn't follow its warnings.** A weight was corrected while it was open. It still had no "Warnings", and the answer was accepted, so "Log altered" was never seen.
- **A weight whose save failed can land on the next day.** Ann typed 900 g on Monday, and Save failed offline. On Tuesday the screen caught up with the weight still in its field, and Save entered it as Tuesday's, with no question or mark. Today's form has no date to check.

### What I tried
- Tying and joining through the page, with lost, late and repeated calls, a restart, Back, and someone else's change during the question. Editing, removing, correcting and erasing from a screen that was behind.
- Weights and dates at their limits, commas in English and German, a change of day while typing, odd names, 60-letter labels on a phone, and the searches on the Rack and in the list for tying.
- A visitor, a disabled student with a page open, addresses that don't exist, invitations to addresses that are taken, and a changed ADMIN_EMAIL.
- On the built server, six callers tying 200 bundles at random: 171 tyings went through, and no piece was made or lost. Everything was the same after `kill -9`.
- A student with 1,000 bundles of about 30 weighings (one had 366) and 1,000 chairs. The slowest screen was Today, at 1.4 s in Chromium.
- Data that names an unknown time zone. Today fails, as README.md says, and the chairmaker can still sign in and mend it.

## 2027-01-08, a second look, where the first didn't (40609b9)
I found four small bugs, all in what the page shows, and saw each in Chromium on the built server. I found no lost data, wrong verdict or way to change someone else's work. The code hasn't changed since the review above, so its three bugs are still open.

### Bugs, worst first
1. **On a phone, People cuts off "disabled" and "invited".**
   - Input: on a screen 390 pixels wide, the chairmaker disables the student margaret.wilson@example.com. She has also invited christopher.hall@example.com as a chairmaker.
   - Right answer: their rows say "student, disabled" and "chairmaker, invited", as on a wide screen. That's how she sees who can get in, and disabling a student has no question or toast.
   - What it did: the rows ended in "student, …" and "chairmak…". Only each row's menu tells a disabled or invited account from a working one.
2. **The Rack's "Dry" filter and search miss a bundle that it shows as "Dry".**
   - Input: No. 2 has legs that weighed 1,252 g, 1,251 g and 1,250 g, and is claimed for a green line. Its row says "Goes in green" and "Dry". Choose "Dry" under Stage, or search for "dry".
   - Right answer: No. 2 is listed. It's dry by SPEC.md, and NOTES.md has it say so.
   - What it did: it left No. 2 out both times, though it listed the dry rungs that were claimed for the same chair.
3. **A name in Hebrew scrambles the count on a chair's card.**
   - Input: a student names herself "דנה", and opens Chairs. Her stool has two dry bundles.
   - Right answer: her name, and then "2 of 2 bundles dry".
   - What it did: the first "2" moved in front of her name. From left to right, the card read "2", a dot, her name, and "of 2 bundles dry".
4. **On a narrow phone, the form for a chair doesn't show the word "Green".**
   - Input: press "Start a chair" on a screen 360 pixels wide.
   - Right answer: the legs' line says "Green", as it does at 390 pixels. That's a default, and it lets the legs be built in unweighed.
   - What it did: it said "G…", and an empty count said "No c…".

### For the owner to decide
I saw each of these. The rules allow them, but each could hurt someone.
- **A light bundle is called dry while it's still losing water fast.** One spindle weighed 20 g, 19 g and 18 g, three days apart. Its screen said "Dry" above "Water lost 10%", since the 2 g tolerance is the same for every bundle. Joinings leave just such small bundles. Should the tolerance follow the weight?
- **A slipped digit in a bundle's earliest weighing is never questioned.** Beside 701 g and 700 g, correcting the first from 702 g to 7,020 g was saved at once. So was a late 70 g, dated before them all. A weight is only compared with the one before it.
- **People says "invited" of someone whose link is dead.** It did after the week had passed, and after an invitee was disabled and enabled again. Nothing tells the chairmaker to invite them again.
- **A stranger who knows an invitee's address can end their link,** by "Forgot your password?". The invitee is mailed a new one, which works, but the first then says that it "has been used or has expired".
- **A joining whose replies are all lost gives no notice about its spares' tags.** After 90 seconds of that, the chair said "Joined" and the page said "This may or may not have been saved". Nothing said to write a tag for No. 2. A cure for the first review's bug 1 could cover this too.
- **The Rack forgets its filter, search and page** when someone opens a bundle and goes Back. Going through one student's bundles means filtering again for each.

### What I tried
- Settings, with odd tolerances, half-typed time zones and another change meanwhile. A cutting list that two people edit at once, and lines that are switched off and on.
- Back or a reload with a weight typed or a question open, a double click on Claim, and a joining during someone's correction. Also 24 runs of up to 200 random steps on the page.
- Invitations that expire, lose a reply, or wait through a dead mail relay and `kill -9`. Signing in again as someone else, a changed password, 40 wrong ones, and signing in before the script has loaded.
- Charts at 0.1 g and 100 kg and over a year, a log of two pages, and the Rack's sorting, filters and pages.
- A data file that's cut short or missing, a second server on the same folder, and DATA_THERE with no data. The server refused to start each time, and said why. A linked data folder worked.
- 1,017 bundles with 366,285 weighings between them. The slowest screen that I timed was the chairmaker's Today, at under 3 s in Chromium, though the list of chairs alone is then 13 MB before compression.
- README.md's steps for putting it online, as far as they go here. `stet release` passed, but its `--verify` and `stet deploy docker` need tools that weren't installed. So out/backup and restoring from it are untried.
