# Reviews

## 2027-01-08, after tying was added (007eb4e)
I found three small bugs, all on the page. I found no lost data, wrong verdict or way to change someone else's work.

### Bugs, worst first
1. **The notice about spares' tags goes at a reload, though nobody dismissed it.**
   - Input: Ann joins a stool that needs 12 rungs from No. 1 (14 dry rungs). The notice says "Write No. 2 on a new tag for the 2 rungs from No. 1." She reloads the page, as a phone may do by itself while she fetches a tag.
   - Right answer: the notice is still there. NOTES.md says that it's above each screen "until it's dismissed".
   - What it did: the notice was gone, in a scene and in Chromium on the built server. Nothing then says that a tag needs writing, though the chair still says "2 spare in No. 2".
2. **"Correct a weighing" opens by itself.**
   - Input: Ann opens the correction of No. 1's weighing for February 28. The chairmaker erases that weighing, and Ann's dialog closes. On the same screen, Ann enters 699 g for February 28 and saves it.
   - Right answer: it's saved, and no dialog opens, since she asked for none.
   - What it did: it was saved, and the dialog came back over the screen, offering "Erase it" for the new weighing.
3. **An empty weight is refused twice.**
   - Input: press Save with the weight left empty, on Today or on a bundle's screen.
   - Right answer: one message, under the form, as for a weight of 0.
   - What it did: "This is required." showed under the form, and again inside the weight's box, which it stretched to three lines on a phone.

### For the owner to decide
I saw each of these. The rules allow them, but each could hurt someone.
- **Wet pieces can be built in as dry, with no warning.** No. 1 has 2 dry rungs, and No. 2 has 10 that weighed 1,200 g and then 900 g. The chairmaker ties No. 2 into No. 1, and the question says nothing about wet wood. No. 1 is then 12 dry rungs, and Ann joins her stool with them. Should the question or the chair warn?
- **A student can't tie anything into a bundle that has had a weighing,** though the ticket lets "whoever can change both bundles" tie. That's most of the rack. It's the open question in NOTES.md, and allowing it would let students do what's above.
- **A student can change a dry bundle's part and wood, and it stays dry.** Ann edited 12 dry ash slats into 12 oak rungs, and built them in. The edit leaves no mark. That gets round the rule against raising a weighed bundle's pieces.
- **A student can take a name that looks just like another.** Bo was accepted as "Ann  Lee" (two spaces) beside "Ann Lee", and the screen shows one space. So were "Ann" and "Chairmaker" with an invisible character, "Chairmaker" with a Cyrillic "а", and a name that's wholly invisible. Students see only names, so they can't tell whose bundle is whose.
- **A student can build in someone else's wet bundle for good.** The chairmaker claimed Ann's unweighed legs for the dry line of Bo's chair. Bo made that line green and joined the chair. Ann's bundle says "Built in green", and nobody can undo it.
- **The question before joining doesn't follow its warnings.** A weight was corrected while it was open. It still had no "Warnings", and the answer was accepted, so "Log altered" was never seen.
- **A weight whose save failed can land on the next day.** Ann typed 900 g on Monday, and Save failed offline. On Tuesday the screen caught up with the weight still in its field, and Save entered it as Tuesday's, with no question or mark. Today's form has no date to check.

### What I tried
- Tying and joining through the page, with lost, late and repeated calls, a restart, Back, and someone else's change during the question. Editing, removing, correcting and erasing from a screen that was behind.
- Weights and dates at their limits, commas in English and German, a change of day while typing, odd names, 60-letter labels on a phone, and the searches on the Rack and in the list for tying.
- A visitor, a disabled student with a page open, addresses that don't exist, invitations to addresses that are taken, and a changed ADMIN_EMAIL.
- On the built server, six callers tying 200 bundles at random: 171 tyings went through, and no piece was made or lost. Everything was the same after `kill -9`.
- A student with 1,000 bundles of about 30 weighings (one had 366) and 1,000 chairs. The slowest screen was Today, at 1.4 s in Chromium.
- Data that names an unknown time zone. Today fails, as README.md says, and the chairmaker can still sign in and mend it.
