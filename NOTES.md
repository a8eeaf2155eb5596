# Notes

## Open questions about the spec
None.

## Rules that must always hold
Who may see and do what:
- A visitor sees nothing but the way to sign in.
- A student sees every bundle and chair, whoever's it is, and the workshop's settings. So only people whom a chairmaker has invited can sign in.
- A student can change only their own bundles, with their weighings, and only their own chairs.
- The chairmaker can change anyone's. Only she sets the tolerance and the other settings, invites people and sees email addresses.
- A bundle or a chair belongs for good to whoever added it.
- A student can't add a bundle while they have 1,000, or a chair while they have 1,000 of those. Finished ones count. The chairmaker has no limit.
- Only the chairmaker can set someone else's name.
- No renaming or invitation gives someone a name that another account has, even an invited or a disabled one, or gives a student the name "Chairmaker".
- Nobody gets in by an invitation that was pending when its sender was disabled or made a student.

Drying:
- Each bundle gets a number for its tag, which is never used again.
- A bundle is dry only when its last three weighings, on different days, lie within the chairmaker's tolerance.
- A bundle has at most one weighing for each day.
- Nobody enters a weighing for a day that hasn't come.
- Entering, correcting or erasing a weighing leaves the others as they were.
- For each day of a bundle, the weight that was first entered is kept, with the day when that was done. While the bundle exists, nobody can change or remove that record.

Chairs:
- A bundle is claimed for at most one chair, and that chair exists.
- A student claims only their own bundles, and only for their own chairs.
- A claimed bundle has to be released, by its owner or the chairmaker, before it's claimed for another chair or removed.
- A chair is joined only when it's ready: it has rungs and each other part that it needs, and every bundle claimed for it is dry.
- A joining records the day and the tolerance that are in force then, and a built bundle is dry under that tolerance.
- A bundle built into one chair can't be claimed for another. Nothing else about it changes either.
- A joined chair is never changed or removed, and gets no more bundles. A joining is never undone, even by the chairmaker.

## Other rules that a user would notice
- Weights are in grams, to a tenth, from 0.1 g to 100 kg.
- The tolerance is in grams, and is the same for the whole workshop.
- "Within the tolerance" means that the heaviest of the three less the lightest is no more than it. It starts at 2 g, and can be from 0 to 100 g.
- The last three weighings are the last by date, whatever order they were entered in.
- A weighing can be entered up to 365 days late. A second one for the same day is refused, and the first can be corrected or erased.
- A bundle's log shows everyone these marks, whoever caused them:
  - "Entered late", with the date, if a weighing was first entered after its day.
  - "First entered as 612 g", while the weight differs from the first, even if it was erased in between.
  - "Erased", with the first weight, while that day has no weighing. Such a row counts for nothing in a verdict, a chart or Today, and its day is free.
- A weighing from before first entries were kept counts as first entered on its own day, at the weight that it had then.
- A weighing is refused from a screen that still takes another day for today, as on a phone that has just woken. The weight stays in its field, to be saved again.
- A bundle is "nearly dry" if its last two weighings are within the tolerance, so that the next could settle it.
- A dry bundle stops being dry if a new weighing or a tighter tolerance says so. A built one keeps the tolerance that it was joined under.
- "Dry" doesn't wear off with time, and a dry bundle is never due.
- On the screen of a chair that isn't joined, and in the question before joining it, each dry bundle that's claimed for it gets these warnings. Neither changes a verdict or stops a joining.
  - "Log altered", if it has a mark for the day of its third-last weighing or any later day.
  - "Last weighed 15 days ago", when that's more than 14 days.
- "Today" is the day in the workshop's time zone, which starts as UTC.
- A bundle needs weighing if it isn't dry, and has never been weighed or was last weighed at least three days ago. The chairmaker can make that 1 to 30 days.
- The bundle that holds a chair up is the one furthest from dry. Those with under three weighings come first, fewest first, then the one whose last three are furthest apart, and on a tie the lower number.
- Labels needn't differ.
- Every claimed bundle has to be dry, legs included. To fit rungs into green legs, leave legs off the chair's parts, and don't claim them.
- The chairmaker can claim anyone's bundle for any chair. That's her permission for the chair's owner to build it in, after which its own owner can't change it.
- Removing a chair releases its bundles. So a student can't remove one while it has someone else's.
- The page asks before it saves a weight, new or corrected, that's over a tenth more, or over a third less, than the one before.
- Disabling a chairmaker, or making her a student, withdraws every invitation of hers that hasn't been accepted, whatever its role. People says so first, and restoring her brings none back.
- An invitation is hers if she sent it last. One from before senders were recorded counts as every chairmaker's, even one who has only been invited. Sending an invitation again, in any role, withdraws no other.
- If a chairmaker was disabled or made a student before senders were recorded, her invitations last until they expire or are withdrawn.
- Everyone can change their own name. A chairmaker who's added from the server's settings starts as "Chairmaker", even if someone has that name.
- Names are compared without their capitals, or spaces at either end. A refusal is explained beside the field.
- A name that's already shared stays, and can be saved or invited again just as it's written. Any change to it has to be to a free name.
- A chairmaker who's made a student keeps her name, even if it's "Chairmaker".
