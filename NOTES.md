# Notes

## Open questions about the spec
None. README.md lists the questions that reviews have left for the owner.

## Rules that must always hold
SPEC.md gives three: when a bundle is dry, that students change only their own bundles, and that a built bundle can't be claimed again. These are the rest.

People:
- A visitor sees nothing but the way to sign in, and only those whom a chairmaker has invited can sign in.
- A student sees every bundle and chair, and the workshop's settings.
- Only the chairmaker changes the settings, invites people, sees email addresses or sets someone else's name.
- No renaming or invitation gives someone a name that another account has, even an invited or a disabled one, or gives a student the name "Chairmaker".
- Nobody gets in by an invitation that was pending when its sender was disabled or made a student.

Owners:
- A bundle or a chair belongs for good to whoever added it. Spares belong for good to the owner of the bundle that they came from, whoever joins the chair.
- A student changes only their own chairs, and claims bundles only for those. Weighing, claiming, releasing or dividing a bundle is a change to it, even in a joining. The chairmaker can change anyone's bundles and chairs.
- No student takes themselves past 1,000 bundles or 1,000 chairs, counting finished ones and the spares of their own joining. The chairmaker has no limit, and her joining can take a student past it.

Bundles and their weighings:
- Each bundle gets a number for its tag, which is never used again.
- Once a bundle has had a weighing, even one that's now erased, no student changes its part or its wood, or gives it more pieces by an edit or a tying. If the chairmaker gives it more, it keeps the day when she last did, and nothing else changes that day.
- A bundle has at most one weighing for each day, and none is entered for a day that hasn't come.
- Entering, correcting or erasing a weighing leaves the others as they were.
- For each day of a bundle, the weight that was first entered is kept, with the day when that was done. While the bundle exists, nobody can change or remove that record.
- A tying changes only its two bundles, and a refused one changes nothing. It neither makes nor loses a piece, and no piece changes its owner or its part.

Chairs and joinings:
- A bundle is claimed for at most one chair, and that chair exists. It has to be released before it's claimed for another, removed or tied into another.
- A chair that isn't joined has exactly the warnings that its bundles call for, which are listed below.
- A chair is joined only when it's ready. Its claimed bundles then have enough pieces for every line of its cutting list, and all are dry but those of a part that's green on that list. Rungs are never green.
- A joining records the day and the tolerance that are in force, and its bundles are judged by that tolerance for good.
- A joining neither makes nor loses a piece. Each claimed piece is built in, released or spare, and a line with a count gets exactly that many.
- Only whoever joined a chair sees its notice about spares' tags, and it stays until they dismiss it.
- A joined chair and its bundles are never changed or removed, even by the chairmaker, and it gets no more bundles.

## Other rules that a user would notice
Drying:
- Weights are in grams, to a tenth, from 0.1 g to 100 kg.
- The tolerance is the same number of grams for the whole workshop. It starts at 2 g, and can be from 0 to 100 g. Weighings are within it if the heaviest less the lightest is no more than it.
- The last three weighings are the last by date, whatever order they were entered in. A bundle is "nearly dry" if its last two are within the tolerance, so that the next could settle it.
- "Dry" doesn't wear off with time, but a new weighing or a tighter tolerance can end it.
- "Today" is the day in the workshop's time zone, which starts as UTC.
- A bundle needs weighing if it isn't dry or of a green part, and it has never been weighed or was last weighed at least three days ago. The chairmaker can make that 1 to 30 days.

Weighings:
- A weighing can be entered up to 365 days late.
- If one is refused because the screen has the wrong day for today, as on a phone that has just woken, the weight stays in its field to be saved again.
- The page asks before it saves a weight, new or corrected, that's over a tenth more, or over a third less, than the one before.
- A bundle's log shows everyone these marks, whoever caused them:
  - "Entered late", with the date, if a weighing was first entered after its day.
  - "First entered as 612 g", while the weight differs from the first, even if it was erased in between.
  - "Erased", with the first weight, while that day has no weighing. Such a row counts for nothing in a verdict, a chart or Today, and its day is free.
- A weighing from before first entries were kept counts as first entered on its own day, at the weight that it had then.
- A built bundle with an empty log says "It was never weighed."

Editing and tying bundles:
- Labels needn't differ. Two woods, like two people's names, are compared without their capitals, or spaces at either end.
- A student who is refused a change to a weighed bundle is told that only the chairmaker can make it. In an edit that's said beside each such field, and nothing is saved. In a tying the bundle is still offered, and it's said when that's picked. They can respell the wood, and can lower the pieces but not put them back.
- Whoever can change an unclaimed bundle can tie it into another with the same owner, part and wood, which may be claimed but not built in. A total over 999 is refused, and the screen says if there's no such bundle.
- The question before a tying says how many pieces the one that stays will have, which tag goes, and how many weighings go with it, if any. Erased ones aren't counted. If the one that stays is dry, it also says that it will still be called dry, though the new pieces weren't weighed with it.
- The answer is refused, with the reason, if what the question rested on has changed, even by respelling a wood. Otherwise the emptied bundle goes with its log, and the screen shows the one that stayed.

Cutting lists and claims:
- A chair's cutting list has a line for rungs, and at most one for each other part. A line says "dry" or "green", and has a count from 1 to 999, or has none and then needs one piece.
- The form for a new chair starts with 12 rungs, 4 green legs and 3 dry slats. A chair from before cutting lists has its parts, all dry, with no counts.
- A chair's screen shows each count, as "8 of 12", or as "24 of 12" if more are claimed. Wherever the app says what's lacking, it gives the numbers for lines with counts: "Still needs 4 rungs and 1 leg."
- A claimed bundle has to be dry even if its part isn't listed, or the joining would release it.
- Of the bundles that could hold a chair up, the furthest from dry is one with under three weighings, fewest first, or else the one whose last three are furthest apart. On a tie it's the lower number.
- While a bundle is claimed for a green line, it says "Goes in green", and also "Dry" if it is. It's never due or coming up on Today, but is under "Weighed today" if it was. If it's built in without being dry, it says "Built in green" for good.
- The chairmaker can claim anyone's bundle for any chair. That's her permission for the chair's owner to build it in whole, even on a line that they later make green.
- Removing a chair releases its bundles, so a student can't remove one while it has someone else's.

Warnings:
- On the screen of a chair that isn't joined, and in the question before joining it, each of its dry bundles gets these, in this order, unless its part is green. None changes a verdict or Today, or stops a joining.
  - "Log altered", if it has a mark for the day of its third-last weighing or any later day.
  - "Last weighed 15 days ago", when that's more than 14 days.
  - "Pieces added on Mar 8, so weigh it again", while it has no weighing for a later day than the one when it last gained pieces. So erasing that weighing brings the warning back, and lowering the pieces neither starts nor ends it.
  - "Still losing weight", when the last of its last three weighings is more than 2% below the first of those three.

Joining:
- The question before joining has short lists under "Built in", "Released", "Spare" and "Warnings", leaving out any that's empty. The answer is refused if the chair's name or list has changed since, or which bundles it has, or the part or pieces of one.
- A bundle that's divided keeps its log, and says "4 of 10 pieces built in". It still names its spares if they're removed.
- The notice about spares' tags is above each screen, where it covers nothing, and several are shown oldest first. It shows in any browser, even if the joining's reply never came, and dismissing it once does for all.
- A student whose joining is refused for someone else's bundle, or for the limit of 1,000, is told why, and that the chairmaker can join that chair. A refused joining changes nothing.

People:
- Disabling a chairmaker, or making her a student, withdraws every invitation of hers that hasn't been accepted, whatever its role. People says so first, and restoring her brings none back.
- An invitation is hers if she sent it last, and sending one again withdraws no other. One from before senders were recorded counts as every chairmaker's, even one who has only been invited.
- Everyone can change their own name, and a refusal is explained beside the field. A name that's already shared can be saved or invited again just as it's written, but any change has to be to a free name.
- A chairmaker who's added from the server's settings starts as "Chairmaker", even if someone has that name, and keeps it if she's made a student.
- On a screen of 360 pixels or more, each row of People shows its role, "invited" and "disabled" in full. A long name or address wraps.
