# Dry Enough to Join

This is a drying log for a woodland chairmaker and her students. They shape a chair's parts from fresh wood, and the rungs have to finish drying before they're fitted into the legs, or they'll shrink and work loose.

Students tie their parts into bundles, tag them, and weigh them every few days. The app lists what needs weighing today, and calls a bundle dry once its weight has settled. It shows which chairs can be put together, and what's holding up the others.

SPEC.md is the owner's brief, and NOTES.md has the rules in detail.

## Starting it
It needs Stet, and Node 22.15 or later. Run this in the project's folder:

    ADMIN_EMAIL=you@example.com ADMIN_PASSWORD=choose-a-long-one stet run --watch

Open http://127.0.0.1:8081, and sign in with that address and password. You're then the chairmaker. Without those two settings the server still starts, but has no account to sign in to.

## From a tag to a joined stool
Real rungs take days to settle, so this example enters two of its weights late. It starts in an empty workshop, on the Today screen, which says "Nothing to weigh today".

1. Press "Label a bundle". Enter "Stool rungs" as the label, "Ash" as the wood and 14 as the pieces, and press "Put it on the rack". The app says "Write No. 1 on its tag.", and opens the bundle's screen, which says "Not weighed".
2. The date beside the weight starts as today's. Set it two days back, enter 702 as the weight, and press Save. The bundle is now "Drying", and that row of its log is marked "Entered late".
3. Set the date one day back, and save 701. The bundle is now "Nearly dry".
4. Leave the date as today's, and save 700. The bundle is now "Dry", and the screen says "Its last three weighings are 2 g apart, within the 2 g tolerance."
5. Go to Chairs, and press "Start a chair". Name it "Stool", untick Legs and Slats, and press "Start it". Its screen says "Still needs 12 rungs."
6. Press Claim beside No. 1. The stool is now "Ready to join", with "14 of 12" rungs. It warns "Log altered" because of the late weights, but a warning never stops a joining.
7. Press "Mark as joined". The question lists "12 of the 14 pieces of No. 1 Stool rungs" as built in, and "2 rungs from No. 1" as spare.
8. Press "Yes, it's joined". The stool says "Joined", and its bundle says "Built in". A notice says "Write No. 2 on a new tag for the 2 rungs from No. 1.", and those spares are now on Today, to be weighed.

A joining can't be undone, so stop the server and delete the folder data/ before you use it for real work. Then choose the tolerance and your time zone under Settings, and invite students under People. Until mail is set up, `stet run` prints each invitation's link, and so does a built server that's given SMTP=log.

A chair's cutting list can also say that a part, such as its legs, goes in green and needs no weighing. A few odd pieces can be tied into another bundle, from their own screen.

## What's proved, and what's only tested
`stet prove` checks the proofs, and `stet test --scripts` runs the tests, some of which need Chromium.

The proofs cover the server, and not the page. They take on trust Stet's store, and its word on who is signed in. They say nothing about a call that panics, which saves nothing. What's proved "of every change" also holds for any call that's added later, and the rest is proved of the calls that there are now. "The rules" are those in SPEC.md and NOTES.md.

### People and owners
These are proved of every change:
- A student changes only their own bundles and chairs, and claims bundles only for their own chairs. Neither a bundle nor a chair ever gets a new owner.
- No student takes themselves past 1,000 bundles or 1,000 chairs, even with spares. Counting them is only tested.
- Only the chairmaker changes the settings, or sets someone else's name.
- Nobody is given a name that another account has. The one exception is a new account that starts as "Chairmaker", as one from the server's settings does.

It's also proved that a name is accepted exactly when it's free or unchanged, and isn't "Chairmaker" for a student.

These are only tested:
- A visitor or a disabled account is refused everything but signing in and out and resetting a password. Only the chairmaker sees email addresses or manages people.
- An invitation's sender is recorded, the right invitations are withdrawn, and their links then fail.
- Renaming and inviting pass the right role to the check on names. Names and woods are compared without their capitals, or spaces at either end.
- A setting is saved as it was typed.

### Bundles, and tying them
These are proved of every change:
- A tag's number is never used again.
- No student raises the pieces of a bundle that has had a weighing, even an erased one, or changes its part or its wood.
- When such a bundle gains pieces, today is kept as the day of that. Nothing else sets that day, moves it or clears it.

These are also proved:
- Every bundle is listed once. Adding or removing one changes no other.
- A new bundle is accepted exactly when the rules allow it. So is an edit, if nobody else has changed the bundle's details since its form began. Each is saved as it was sent, and an edit changes nothing else but the day of any gain of pieces.
- A tying removes one bundle and adds all of its pieces to another, so everyone has as many pieces of each part as they had. Apart from the day of that gain, nothing else changes, and a refused tying changes nothing.
- A tying is accepted exactly when the rules allow it and its question is still true. That means that both bundles have the part, wood and pieces that they had, and the emptied one has the same weighings.
- The bundles that are offered for a tying are just those that the rules say, lowest tag first. The page is told whether the one that stays is dry when the question is asked.

These are only tested:
- A removal is accepted when it should be.
- The right names are shown with a bundle, and the right label, pieces and chair with each one that's offered for a tying.

### Weighings and drying
These are proved of every change:
- No weighing is entered for a day after today.
- The weight that's first entered for a day is kept, with the date when that was done. That record never changes, and goes only if its bundle is removed or tied into another.

These are also proved:
- A new weighing is accepted exactly when the rules allow it, and its screen has the right day for today.
- Entering, correcting or erasing a weighing changes that one day of that one bundle, and nothing else. A weight is saved as it was sent.
- A bundle is called dry exactly when it has at least three saved weighings, and the last three are no further apart than the tolerance. Those three are on different days. The tolerance is the chairmaker's, or the one that a built bundle keeps. The stages before that, "Not weighed", "Drying" and "Nearly dry", are proved too.
- A bundle's log has every day that was ever weighed, each with its present weight and exactly the marks that the rules give.
- Each of Today's four lists has all the bundles that belong on it and no others, and those that are due or coming up are in order, the most overdue first. A wet bundle is always on one of its owner's lists, unless it's of a green part.

These are only tested:
- A correction or an erasing is accepted when it should be.
- A log is in order, with each day once.
- No bundle is on one of Today's lists twice, and ties there are in the order of the tags.

### Chairs, claims and warnings
It's proved of every change that a claimed bundle's chair exists, and that the bundle is released before it's claimed for another chair or removed.

These are also proved:
- Every chair is listed once, with all of its bundles.
- A new chair, a claim or a release is accepted exactly when the rules allow it. A claim or a release changes just which chair that bundle is for.
- A chair that's added or edited is saved as it was sent, and nothing else changes. Removing one releases its bundles, and changes no other chair and nothing else about any bundle.
- A chair that isn't joined is called ready exactly when it has enough pieces for every line, and all its bundles are dry but those of a green part. Of the bundles that still have to dry, the one furthest from dry is named as holding it up. Each line comes with the pieces that are claimed for it, and the parts that are short are named.
- A bundle is said to be of a green part exactly when its chair's list says so.
- A chair that isn't joined has exactly the warnings that the rules give, for each dry bundle whose part isn't green, and no others.

These are only tested:
- Editing or removing a chair is accepted when it should be, and the right owner's name is shown with it.
- The warnings have the right words and order, and so does what a chair is said to lack.

### Joinings and spares
These are proved of every change:
- A chair that's being joined has pieces for every line of its list, and a line with a count gets exactly that many.
- A joining records today and the tolerance in force. A built bundle is dry under that tolerance unless its part is green on the chair's list. Rungs can't be listed as green.
- A joining leaves the workshop with as many pieces of each part as it had.
- Spares are just the rest of a bundle that's being built in, with its owner, label, part and wood, and no note, weighings or chair. Each of the two names the other for good.
- A joined chair and its bundles never change, so a bundle built into one chair can't be claimed for another.
- Nobody adds, changes or dismisses someone else's notice about spares' tags.

These are also proved:
- A joining is accepted exactly when the rules allow it, and its question is still true about the chair's name and list, and what's taken from each bundle. The question's warnings may be out of date.
- A joining fills each line that has a count from the lowest tags first. It releases a bundle that gives no pieces, and divides one that gives only some. The chair's other bundles are built in whole, and no other bundle or chair changes.
- Spares get the next numbers, in the order of the tags that they came from, and a notice of those numbers is saved for whoever joined the chair. Each person is sent all of their own notices and no others, and dismissing one changes nothing else.

It's only tested that notices come oldest first, and stay until they're dismissed.

### The page, failures and old data
All of this is only tested:
- The page shows and sends the right things. That includes its figures, lists and charts, the reason that's given for a refusal, and that an answer to a tying or a joining matches the question that was asked.
- The app copes with screens that are behind, lost replies, crashes and restarts.
- Data from before senders, first entries or cutting lists were kept opens as it should.
- The store makes changes one at a time, so that the proofs above hold in any order. Eight scenes race several callers. Most try under 20 orders of the server's tasks, which the gate calls "partly tested", so some of those runs repeat the race 40 times. `stet test --for 5m` tries more.

### What's checked at run time
- A bundle's weighings are in order, one a day. That's checked each time they're changed or read in, as are the limits on weights, counts, settings and texts, and that a list's rungs aren't green.
- Every weighing has a first entry. That's checked each time a bundle is changed or read in, and the proofs of the log lean on it.
- Every change is refused if it leaves an invitation pending whose recorded sender is disabled or a student, forges or forgets a sender, or names a student "Chairmaker". These read Stet's accounts, which the proofs don't follow.
- Removing a chair checks that it has released every bundle, and gives up if not. The proof that a claimed bundle's chair exists leans on that.
- Each other rule in src/rules/ is also checked on every change, though it's proved. No change may skip the proofs.

### Where the proofs stop
- A weighing's day and weight are what someone entered. Nothing shows that the wood was on the scale then, so a made-up weight gets no mark if it's entered on its own day. Nor does yesterday's weight that's saved as today's, as when a save fails and is pressed again the next day, or anything that was done before first entries were kept.
- A light bundle can still pass too early, since the tolerance is the same number of grams whatever it weighs. A spindle that weighed 20 g, 19 g and 18 g is called dry, and can be built in. Its chair warns "Still losing weight", but not for a loss of 2% or less.
- Two names, or two woods, can look the same and count as different. They may differ by an invisible character, by the spaces inside them, or by a Latin and a Cyrillic letter. So a student can take a name that looks like another's, or like "Chairmaker".
- A student who joins their own chair also builds in, and so locks, any bundle of someone else's that the chairmaker has claimed for it, if the list takes all of it. They can change the list first, so that it takes more, or takes that part green.
- A bundle's part, wood and pieces are what someone entered. Until its first weighing its owner can change them all, even if it's spares. After that the chairmaker can still make dry slats into dry rungs, with no mark or warning. A weighing that was erased before first entries were kept left no trace, so it doesn't count.
- The chairmaker can tie wet pieces into a dry bundle, as she can raise its pieces. It keeps its log, so it's still called dry, and can be built in despite its chair's warning. Pieces that were added under a release without that warning left no date, so they get none. The warning goes by dates alone, so it also ends for a weighing that was made first but has a later date, as when the workshop's time zone has just been moved west.
- "Today" is whatever `Settings.day_at` says. Working it out from the time zone is only tested.
- The proofs cover changes that this build makes. Rows from a backup or another release are checked when it starts, and only for three things: each claim's chair exists, built bundles are dry or of a green part, and no tag is past the counter. The proof of Today's lists relies on those. If such data names a time zone that this build doesn't know, whatever needs today's date fails until the chairmaker chooses another under Settings.

## Known bugs and open questions
Reviews found these bugs, which are all on the page:
- "Correct a weighing" can open by itself. If someone else erases the weighing while it's open, it comes back when that day is weighed again on the same screen.
- Saving an empty weight says "This is required." twice.
- The Rack's "Dry" filter and its search miss a dry bundle that goes in green.
- A name in Hebrew scrambles the count of dry bundles on a chair's card.
- On a screen 360 pixels wide, the form for a chair cuts "Green" down to "G…", and cuts off "No count".

The rules allow each of these, and the owner may want to decide otherwise. The same goes for several of the cases under "Where the proofs stop".
- Should the question before joining follow its warnings? One that arises while it's open is never shown in it.
- Should a slipped digit in a bundle's earliest weighing be questioned? A weight is only compared with the one before it.
- Should People say when an invitation's link is dead? It goes on saying "invited".
- Should a stranger who knows an invitee's address be able to end their link, by "Forgot your password?"? The invitee is mailed a new one, which works.
- Should the Rack keep its filter, search and page when someone opens a bundle and goes Back?

## Reading the code
The server is in src/, the page is in site/, and share/ has what both use.

| To find | Read |
|-|-|
| When a bundle is dry, and a chair is ready | share/drying.stet and src/readiness.stet, with the cutting list in share/cutting.stet |
| What's saved | src/state.stet. src/state/ has its old versions, its lookups, and the spec functions that claims use |
| The rules that every change has to pass | src/rules/, which has a file for each subject and one for the invariants |
| Who may do what | src/access.stet |
| A log's marks, and a chair's warnings | src/logbook.stet and src/warnings.stet |
| A joining | src/joining.stet. share/allotting.stet works out what it takes, src/dividing.stet takes it, and src/tag_notices.stet has the notices about its spares |
| A tying | src/tying.stet |
| How names and woods are compared | src/spelling.stet |
| The lemmas about adding up pieces | src/totals.stet |

Most of the other files in src/ export what the screens in site/src/ call. No table is private, since no row is secret from anyone who can sign in. Run `stet accept` after changing a saved type.

Each feature's tests are in a .tests file beside it, and src/helpers.tests has the helpers that they share. src/main.tests starts the server, and plays the example above. src/routes.tests has three people take random actions, and compares the server's answers with those of a plain model, in src/model.tests. src/people.tests does the same for invitations. src/data_before_first_entries.tests and src/data_before_cutting_lists.tests open data that earlier builds saved.

The page uses Stet's look, icons, data tables, dialogs, menus, toasts, tooltips and combobox. The charts and the sketches of chairs are plain SVG, since Stet has no part for those. It leaves out tabs, because a bundle's two charts are best read side by side, and relative_time, because weighings have a day and no time. The notice about spares' tags is part of the page and not a toast, since a toast that stays floats over forms and a phone's links. It's saved by the server and not with `storage`, so that it's there even if the page never hears the joining's reply. The question before joining has a dialog of its own, since `dialog.confirm` can't show lists. Wood is a plain field with the browser's suggestions, since any word will do there.

## Putting it online
Stet's pages are experimental.

For a hosting service, run `stet release --verify --target x86_64-linux-gnu` and then `stet deploy docker`, which adds a Dockerfile and out/backup. Ship everything in out/, and give it these settings. `stet doc DEPLOY BACKUPS` has the rest.
- HOST=0.0.0.0 serves other machines, and PORT is 8080 by default. HOSTS lists the names that people call it by, separated by commas, such as notes.example.com or a router's nas.lan or nas.fritz.box. The server refuses any other, apart from an address or a local name such as localhost.
- STET_BEHIND_PROXY=https says that a proxy in front of it handles TLS. With no proxy, as on a local network, set it to `none`. Passwords and cookies then travel unencrypted.
- DATA is the folder that it saves in, which has to be on a disk that lasts. After the first start, set DATA_THERE=1, so that it won't start empty if that disk is missing. Back it up with `out/backup --from FOLDER --to NEW_FOLDER`, and never with cp. Nobody has yet tried out/backup, or restoring from a backup, so try both before you rely on them.
- ADMIN_EMAIL and ADMIN_PASSWORD add the chairmaker. Use an address that's yours, since its mail can reset the password. If no chairmaker can sign in, a new address adds another. Chairmakers can demote or disable each other.
- SMTP is the mail relay's HOST:PORT, and SMTP_LOGIN is user:password@HOST if it needs a login. MAIL_FROM is the sender's address, and SITE_URL is where a mail's links lead.

Back up before you upgrade from a release that had no cutting lists, or no warning about added pieces, since that one may not open the data afterward. If a chairmaker was disabled or made a student under a release that didn't mark its logs, withdraw her invitations yourself, under People.
