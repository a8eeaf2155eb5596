# Dry Enough to Join

A drying log for a woodland chairmaker and her students. They label bundles of green wood parts and weigh them every few days. The app lists what needs weighing today, charts each bundle, and calls it dry once its weight has settled. Each chair has a cutting list, which counts its pieces and says which parts go in green. The app shows whether the chair can be assembled, or names the bundle that's holding it up and the pieces that it lacks. Joining takes just what the list asks for, and makes a new bundle of any spares. Odd pieces can be tied in with another bundle. A weight that was entered late, changed or erased is marked in its log, and its chair warns of that. It also warns of a dry bundle that has gained pieces since it was weighed, or is still losing weight. NOTES.md has the rules.

## Starting it
It needs Node 22.15 or later.

    ADMIN_EMAIL=you@example.com ADMIN_PASSWORD=choose-a-long-one stet run --watch

Open http://127.0.0.1:8081, and sign in with those as the chairmaker. Choose the tolerance and your time zone under Settings, and invite students under People. Until mail is set up, `stet run` prints each invitation's link, and so does a built server that's given SMTP=log. The server also starts with no settings at all, but then has no account to sign in to.

`stet prove` and `stet test --scripts` check it, and seven tests need Chromium. Run `stet accept` after changing a saved type.

## What's proved
The proofs take on trust Stet's store, and its word on who is signed in. They say nothing about a call that panics, which saves nothing.

For every change to the saved data, including any that's added later:
- A student changes only their own bundles and chairs, and claims bundles only for their own chairs. Neither a bundle nor a chair ever gets a new owner.
- Only the chairmaker changes the settings, or sets someone else's name.
- Nobody is given a name that another account has. The one exception is a new account that starts as "Chairmaker", as one from the server's settings does.
- No student raises the pieces of a bundle that has had a weighing, even an erased one, or changes its part or its wood.
- No student takes themselves past 1,000 bundles or 1,000 chairs, even with spares. Counting them is only tested.
- A tag's number is never used again.
- No weighing is entered for a day after today.
- The weight that's first entered for a day is kept, with the date when that was done. That record never changes, and goes only if its bundle is removed or tied into another.
- When a bundle that has had a weighing gains pieces, today is kept as the day of that. Nothing else sets that day, moves it or clears it.
- A claimed bundle's chair exists. The bundle has to be released before it's claimed for another chair or removed.
- A joined chair has pieces for every line of its list, and a line with a count gets exactly that many.
- A joining records today and the tolerance in force. A built bundle is dry under that tolerance unless its part is green on the chair's list. Rungs can't be listed as green.
- A joining leaves the workshop with as many pieces of each part as it had.
- Spares are just the rest of a bundle that's being built in, with its owner, label, part and wood, and no note, weighings or chair. Each of the two names the other for good.
- Nobody adds, changes or dismisses someone else's notice about spares' tags.
- A joined chair and its bundles never change, so a bundle built into one chair can't be claimed for another.

For the things that people can do now:
- Entering, correcting or erasing a weighing changes that one day of that one bundle, and nothing else.
- An edit changes just what's on its form, for one bundle or chair, and the day of any gain of pieces. Claiming or releasing a bundle changes just which chair it's for.
- Adding or removing a bundle changes no other bundle, and adding or removing a chair changes no other chair. Removing a chair releases its bundles, and changes nothing else about any bundle.
- A joining fills each line that has a count from the lowest tags first. It releases a bundle that gives no pieces, and divides one that gives only some. The chair's other bundles are built in whole, and no other bundle or chair changes.
- Spares get the next numbers, in the order of the tags that they came from, and a notice of those numbers is saved for whoever joined the chair. Each person is sent all of their own notices and no others, and dismissing one changes nothing else. That they come oldest first, and stay until they're dismissed, is only tested.
- A tying removes one bundle and adds all of its pieces to another, so everyone has as many pieces of each part as they had. Apart from the day of that gain, nothing else changes, in that bundle or in the workshop, and a refused tying changes nothing.
- A tying is accepted exactly when NOTES.md allows it and its question is still true. That means that both bundles have the part, wood and pieces that they had, and the emptied one has the same weighings.
- The page is told, for that question, whether the bundle that stays is dry then.
- The bundles that are offered for a tying are just those that NOTES.md says, lowest tag first. The label, pieces and chair that are shown with each are only tested.
- A bundle or a chair that's added or edited, and a weight that's entered or corrected, is saved as it was sent.
- A name is accepted exactly when it's free or unchanged, and isn't "Chairmaker" for a student. That renaming and inviting pass the right role to that check is only tested.
- A weighing is refused from a screen that has the wrong day for today.
- An edit of a bundle is accepted exactly when NOTES.md allows it, and nobody else has changed the bundle's details since its form began.
- A new bundle, chair or weighing, a claim, a release or a joining is accepted exactly when NOTES.md allows it. A joining's question also has to be still true about the chair's name and list, and what's taken from each bundle. Its warnings may be out of date.

For the verdicts, as the server sends them to a screen:
- A bundle is called dry exactly when it has at least three saved weighings, and the last three are no further apart than the tolerance. Those three are on different days. The tolerance is the chairmaker's, or the one that a built bundle keeps. The stages before that, "Not weighed", "Drying" and "Nearly dry", are proved too.
- A bundle's log has every day that was ever weighed, each with its present weight and exactly the marks that NOTES.md gives.
- A chair that isn't joined has exactly the warnings that NOTES.md gives, for each dry bundle whose part isn't green, and no others. Their words and their order are only tested.
- Every bundle and chair is listed once, and a chair with all of its bundles.
- A chair that isn't joined is called ready exactly when it has enough pieces for every line, and all its bundles are dry but those of a green part. Of the bundles that still have to dry, the one furthest from dry is named as holding it up. Each line comes with the pieces that are claimed for it, and the parts that are short are named.
- A bundle is said to be of a green part exactly when its chair's list says so.
- Each of Today's four lists has all the bundles that belong on it and no others, and those that are due or coming up are in order, the most overdue first. A wet bundle is always on one of its owner's lists, unless it's of a green part.

Where they stop:
- A weighing's day and weight are what someone entered. Nothing shows that the wood was on the scale then, so a made-up weight gets no mark if it's entered on its own day. Nor does yesterday's weight that's saved as today's, or anything that was done before first entries were kept.
- A light bundle can still pass too early, since the tolerance is the same number of grams whatever it weighs. A spindle that weighed 20 g, 19 g and 18 g is called dry, and can be built in. Its chair warns "Still losing weight", but not for a loss of 2% or less.
- Two names, or two woods, can look the same and count as different. They may differ by an invisible character, by the spaces inside them, or by a Latin and a Cyrillic "o". That capitals and spaces at either end are ignored is only tested.
- A student who joins their own chair also builds in, and so locks, any bundle of someone else's that the chairmaker has claimed for it, if the list takes all of it. They can change the list first, so that it takes more, or takes that part green.
- A bundle's part, wood and pieces are what someone entered. Until its first weighing its owner can change them all, even if it's spares. After that the chairmaker can still make dry slats into dry rungs, with no mark or warning. A weighing that was erased before first entries were kept left no trace, so it doesn't count.
- The chairmaker can tie wet pieces into a dry bundle, as she can raise its pieces. It keeps its log, so it's still called dry, and can be built in despite its chair's warning. Pieces that were added under a release without that warning left no date, so they get none. The warning goes by dates alone, so it also ends for a weighing that was made first but has a later date, as when the workshop's time zone has just been moved west.
- "Today" is whatever `Settings.day_at` says. Working it out from the time zone is only tested.
- The proofs cover changes that this build makes. Rows from a backup or another release are checked when it starts, and only for three things: each claim's chair exists, built bundles are dry or of a green part, and no tag is past the counter. The proof of Today's lists relies on those. If such data names a time zone that this build doesn't know, whatever needs today's date fails until the chairmaker chooses another under Settings.
- The proofs cover the server, and not the page. What the page shows and sends is only tested, including that an answer to a tying or a joining matches the question that was asked. So is the reason that's given for a refusal.

## What's checked at run time
- A bundle's weighings are in order, one a day. That's checked each time they're changed or read in, as are the limits on weights, counts, settings and texts, and that a list's rungs aren't green.
- Every weighing has a first entry. That's checked each time a bundle is changed or read in, and the proofs of the log lean on it.
- Every change is refused if it leaves an invitation pending whose recorded sender is disabled or a student, forges or forgets a sender, or names a student "Chairmaker". These read Stet's accounts, which the proofs don't follow.
- Removing a chair checks that it has released every bundle, and gives up if not. The proof that a claimed bundle's chair exists leans on that.
- Each other rule in src/state.stet is also checked on every change, though it's proved. No change may skip the proofs.

## What's only tested
- That the other changes are accepted when they should be, such as editing a chair, and that a setting saves what was typed.
- That no bundle is on one of Today's lists twice, how ties are ordered there, and the names shown with a bundle or a chair.
- That a visitor or a disabled account is refused everything but signing in and out and resetting a password, and that only the chairmaker sees email addresses or manages people.
- That an invitation's sender is recorded, that the right invitations are withdrawn, and that their links then fail.
- That a log is in order with each day once, and that data from before senders, first entries or cutting lists were kept opens as it should.
- Screens that are behind, lost replies, crashes and restarts.
- Races. The store makes changes one at a time, so the proofs above hold in any order, and eight scenes test that it does. Most try under 20 orders of the server's tasks, which the gate calls "partly tested", so some of those runs repeat the race 40 times. `stet test --for 5m` tries more.
- The page, with its figures, lists and charts, the questions before joining and tying, and the words for what a chair lacks or why a joining is refused.

src/routes.tests has three people take random actions, and compares the server's answers with those of a plain model, in src/model.tests. src/people.tests does the same for invitations.

## Reading the code
Start with share/drying.stet and src/readiness.stet, which judge bundles and chairs, and src/logbook.stet, which marks a log. share/cutting.stet has the cutting list, share/allotting.stet works out what a joining takes, and src/dividing.stet takes it. src/tying.stet ties one bundle into another. src/state.stet has the saved data and its rules, which src/rules.stet spells out, and src/access.stet says who may do what. The other files in src/ export what the screens in site/src/ call. No table is private, since no row is secret from anyone who can sign in.

The page uses Stet's look, icons, data tables, dialogs, menus, toasts, tooltips and combobox. The charts and the sketches of chairs are plain SVG, since Stet has no part for those. It leaves out tabs, because a bundle's two charts are best read side by side, and relative_time, because weighings have a day and no time. The notice about spares' tags is part of the page and not a toast, since a toast that stays floats over forms and a phone's links. It's saved by the server and not with `storage`, so that it's there even if the page never hears the joining's reply. The question before joining has a dialog of its own, since `dialog.confirm` can't show lists. Wood is a plain field with the browser's suggestions, since any word will do there.

## Putting it online
Stet's pages are experimental.

For a hosting service, run `stet release --verify --target x86_64-linux-gnu` and then `stet deploy docker`, which adds a Dockerfile and out/backup. Ship everything in out/, and give it these settings. `stet doc DEPLOY BACKUPS` has the rest.
- HOST=0.0.0.0 serves other machines, and PORT is 8080 by default. HOSTS lists the names that people call it by, separated by commas, such as notes.example.com or a router's nas.lan or nas.fritz.box. The server refuses any other, apart from an address or a local name such as localhost.
- STET_BEHIND_PROXY=https says that a proxy in front of it handles TLS. With no proxy, as on a local network, set it to `none`. Passwords and cookies then travel unencrypted.
- DATA is the folder that it saves in, which has to be on a disk that lasts. After the first start, set DATA_THERE=1, so that it won't start empty if that disk is missing. Back it up with `out/backup --from FOLDER --to NEW_FOLDER`, and never with cp.
- ADMIN_EMAIL and ADMIN_PASSWORD add the chairmaker. Use an address that's yours, since its mail can reset the password. If no chairmaker can sign in, a new address adds another. Chairmakers can demote or disable each other.
- SMTP is the mail relay's HOST:PORT, and SMTP_LOGIN is user:password@HOST if it needs a login. MAIL_FROM is the sender's address, and SITE_URL is where a mail's links lead.

Back up before you upgrade from a release that had no cutting lists, or no warning about added pieces, since that one may not open the data afterward. If a chairmaker was disabled or made a student under a release that didn't mark its logs, withdraw her invitations yourself, under People.
