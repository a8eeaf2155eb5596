# Notes

## Open questions about the spec
None.

## Rules that must always hold
Who may see and do what:
- A visitor sees nothing but the way to sign in.
- A student sees every bundle and chair, whoever's it is, and the workshop's settings. So only people whom a chairmaker has invited can sign in.
- A student can change only their own bundles, with their weighings, and only their own chairs.
- The chairmaker can change anyone's. Only she sets the tolerance and the other settings, invites people and sees email addresses.
- A bundle or a chair belongs for good to whoever added it. Spares belong for good to the owner of the bundle that they came from, whoever joins the chair.
- A student can't add a bundle while they have 1,000, or a chair while they have 1,000 of those. Finished ones count, and so do the spares that their own joining would make. The chairmaker has no limit, and her joining can take a student past it.
- No student raises the pieces of a bundle that has had a weighing, even one that's now erased, whether by editing it or by tying another into it.
- No student changes the part or the wood of such a bundle either.
- Only the chairmaker can set someone else's name.
- No renaming or invitation gives someone a name that another account has, even an invited or a disabled one, or gives a student the name "Chairmaker".
- Nobody gets in by an invitation that was pending when its sender was disabled or made a student.

Drying:
- Each bundle gets a number for its tag, which is never used again.
- A bundle is dry only when its last three weighings, on different days, lie within the chairmaker's tolerance.
- A bundle has at most one weighing for each day.
- Nobody enters a weighing for a day that hasn't come.
- Entering, correcting or erasing a weighing leaves the others as they were.
- For each day of a bundle, the weight that was first entered is kept, with the day when that was done. While the bundle exists, nobody can change or remove that record.
- When a bundle that has had a weighing gains pieces, by an edit or a tying, it keeps the day when it last did. Nothing else changes that day.

Tying one bundle into another:
- Tying neither makes nor loses a piece, and no piece changes its owner or its part.
- A tying changes only those two bundles, and a refused one changes nothing.

Chairs:
- A bundle is claimed for at most one chair, and that chair exists.
- A student claims only their own bundles, and only for their own chairs.
- A claimed bundle has to be released, by its owner or the chairmaker, before it's claimed for another chair or removed.
- A chair is joined only when it's ready: its claimed bundles have enough pieces for every line of its cutting list, and all are dry but those of a green part.
- A chair that isn't joined has exactly the warnings that its bundles call for, which are listed below.
- A joining records the day and the tolerance that are in force then.
- No bundle is built in wet, by that tolerance, unless its part is green on that chair's list, and rungs never are.
- A joining neither makes nor loses a piece. Each claimed piece is built in, released or spare, and a line with a count gets exactly that many.
- Only whoever joined a chair sees its notice about spares' tags, and it stays until they dismiss it.
- A student's joining never releases or divides someone else's bundle.
- A bundle built into one chair can't be claimed for another. Nothing else about it changes either.
- A joined chair is never changed or removed, and gets no more bundles. A joining is never undone, even by the chairmaker.

## Other rules that a user would notice
- Weights are in grams, to a tenth, from 0.1 g to 100 kg.
- The tolerance is in grams, and is the same for the whole workshop.
- "Within the tolerance" means that the heaviest of the three less the lightest is no more than it. It starts at 2 g, and can be from 0 to 100 g.
- The last three weighings are the last by date, whatever order they were entered in.
- A weighing can be entered up to 365 days late. A second one for the same day is refused, and the first can be corrected or erased.
- A bundle's log shows everyone these marks, whoever caused them:
  - "Entered late", with the date, if a weighing was first entered after its day.
  - "First entered as 612 g", while the weight differs from the first, even if it was erased in between.
  - "Erased", with the first weight, while that day has no weighing. Such a row counts for nothing in a verdict, a chart or Today, and its day is free.
- A weighing from before first entries were kept counts as first entered on its own day, at the weight that it had then.
- A weighing is refused from a screen that still takes another day for today, as on a phone that has just woken. The weight stays in its field, to be saved again.
- A bundle is "nearly dry" if its last two weighings are within the tolerance, so that the next could settle it.
- A dry bundle stops being dry if a new weighing or a tighter tolerance says so. A built one keeps the tolerance that it was joined under.
- "Dry" doesn't wear off with time, and a dry bundle is never due.
- On the screen of a chair that isn't joined, and in the question before joining it, each dry bundle that's claimed for it gets these warnings, in this order, unless its part is green. None changes a verdict or Today, or stops a joining.
  - "Log altered", if it has a mark for the day of its third-last weighing or any later day.
  - "Last weighed 15 days ago", when that's more than 14 days.
  - "Pieces added on Mar 8, so weigh it again", while it has no weighing for a later day than the one when it last gained pieces. So erasing that weighing brings the warning back, and lowering the pieces neither starts nor ends it.
  - "Still losing weight", when the last of its last three weighings is more than 2% below the first of those three.
- "Today" is the day in the workshop's time zone, which starts as UTC.
- A bundle needs weighing if it isn't dry, its part isn't green on its chair's list, and it has never been weighed or was last weighed at least three days ago. The chairmaker can make that 1 to 30 days.
- The bundle that holds a chair up is the one furthest from dry, leaving out those of green parts. Those with under three weighings come first, fewest first, then the one whose last three are furthest apart, and on a tie the lower number.
- Labels needn't differ.
- A chair's cutting list has a line for rungs, and at most one for each other part. A line has a count from 1 to 999, or none, and says "dry" or "green". Whoever can change the chair can change its list.
- The form for a new chair starts with 12 rungs, 4 green legs and 3 dry slats. A chair from before cutting lists has its parts, all dry, with no counts.
- A line with no count needs one piece. A claimed bundle has to be dry even if its part isn't listed, or the joining would release it.
- A chair's screen shows each count, as "8 of 12", or as "24 of 12" if more are claimed. Wherever the app says what's lacking, it gives the numbers for lines with counts: "Still needs 4 rungs and 1 leg."
- A bundle that's claimed for a green line says "Goes in green", and also "Dry" if it is by the usual rule. It's never due or coming up on Today, but is under "Weighed today" if it was. Releasing it, or making the line dry, ends all that.
- A bundle that's built in without being dry says "Built in green" for good, and stays off Today.
- A built bundle with an empty log says "It was never weighed."
- In a joining, a line with a count takes its pieces from its part's bundles, lowest tag first. Other claimed bundles are built in whole.
  - A bundle that gives no pieces is released, and is otherwise unchanged.
  - One that gives only some is built in, keeps its log, and says "4 of 10 pieces built in". The rest become an unclaimed bundle with the next number and the same label, part and wood, and with no note or weighings.
  - Each of those two names the other for good, even if the spares are removed. Several are numbered in the order of the tags that they came from.
- The question before joining has short lists under "Built in", "Released", "Spare" and "Warnings", leaving out any that's empty. The joining is refused if, since it was asked, the chair's name or list has changed, or which bundles it has, or the part or pieces of one.
- After a joining, a notice above each screen says which numbers to write on the spares' tags. It covers nothing, and several are shown oldest first. It's kept with the account of whoever joined the chair, so they see it in any browser, even if the reply never reached them, and dismissing it once does for all.
- A student whose joining is refused for someone else's bundle, or for the limit of 1,000, is told why, and the chairmaker can join that chair. A refused joining changes nothing.
- A student who tries to change the part or the wood of a bundle that has had a weighing, or to raise its pieces, is told beside each such field that only the chairmaker can, and nothing of that edit is saved. They can still change the wood's capitals, or spaces at either end. They can lower the pieces too, but can't then put them back.
- Whoever can change an unclaimed bundle can tie it into another with the same owner, part and wood, which may be claimed but not built in. Those are offered lowest tag first, and the screen says if there's none. Woods are compared without their capitals, or spaces at either end.
  - The one that's picked gains all of the pieces, and keeps everything else, so a dry one is still dry. The emptied one goes with its log, just as if it had been removed. Afterward the screen shows the one that stayed.
  - A total over 999 is refused, and so is a student's tying into a bundle that has had a weighing. Such a bundle is still offered, and picking it says why not.
  - The question says how many pieces the one that stays will have, which tag goes, and how many weighings go with it, if any. Erased ones aren't counted. If the one that stays is dry when it's asked, it also says that it will still be called dry, though the new pieces weren't weighed with it.
  - The answer is refused, with the reason, if either bundle's part, wood or pieces, or the emptied one's weighings, have changed since the question. Respelling a wood counts as a change.
- The chairmaker can claim anyone's bundle for any chair. That's her permission for the chair's owner to build it in whole, even on a line that they later make green, after which its own owner can't change it.
- Removing a chair releases its bundles. So a student can't remove one while it has someone else's.
- The page asks before it saves a weight, new or corrected, that's over a tenth more, or over a third less, than the one before.
- Disabling a chairmaker, or making her a student, withdraws every invitation of hers that hasn't been accepted, whatever its role. People says so first, and restoring her brings none back.
- An invitation is hers if she sent it last. One from before senders were recorded counts as every chairmaker's, even one who has only been invited. Sending an invitation again, in any role, withdraws no other.
- If a chairmaker was disabled or made a student before senders were recorded, her invitations last until they expire or are withdrawn.
- On a screen of 360 pixels or more, each row of People shows its role, "invited" and "disabled" in full. A long name or address wraps.
- Everyone can change their own name. A chairmaker who's added from the server's settings starts as "Chairmaker", even if someone has that name.
- Names are compared without their capitals, or spaces at either end. A refusal is explained beside the field.
- A name that's already shared stays, and can be saved or invited again just as it's written. Any change to it has to be to a free name.
- A chairmaker who's made a student keeps her name, even if it's "Chairmaker".
