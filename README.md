# Dry Enough to Join

A drying log for a woodland chairmaker and her students. They label bundles of green wood parts and weigh them every few days. The app lists what needs weighing today, charts each bundle, and calls it dry once its weight has settled. For each chair it shows whether it can be assembled, or names the bundle that's holding it up. NOTES.md has the rules.

## Starting it
It needs Node 22.15 or later.

    ADMIN_EMAIL=you@example.com ADMIN_PASSWORD=choose-a-long-one stet run --watch

Open http://127.0.0.1:8081, and sign in with those as the chairmaker. Choose the tolerance and your time zone under Settings, and invite students under People. Until mail is set up, `stet run` prints each invitation's link, and so does a built server that's given SMTP=log. The server also starts with no settings at all, but then has no account to sign in to.

`stet prove` and `stet test --scripts` check it. Run `stet accept` after changing a saved type.

## What's proved
For every change to the saved data, taking Stet's store on trust:
- A student changes only their own bundles and chairs, and neither ever gets a new owner.
- Only the chairmaker changes the settings.
- A joined chair and its bundles never change, so a bundle built into one chair can't be claimed for another.
- A claimed bundle's chair exists.
- A chair is joined only if the bundles that were found for it make it ready. Finding them is only tested.
- No weighing is entered for a day after today. Working out today from the time zone is only tested.

For the functions that decide:
- Weighings are judged dry exactly when there are at least three, and the last three are no further apart than the tolerance. Those three are on different days.
- A chair is judged ready exactly when it has rungs and its other parts, and all of its bundles are dry.
- If any of a chair's bundles isn't dry, one such is named as the holdup.
- A bundle is due exactly when it isn't dry, and has no weighing or its last is as old as the chairmaker's interval.

That a bundle's weighings are in order, one a day, is checked each time they're changed or read in.

## What's only tested
- That those functions are given the right weighings and settings, and that the holdup is the bundle furthest from dry.
- That a change which should be allowed is, and saves what was entered.
- That a visitor sees nothing, and only the chairmaker sees email addresses or manages people.
- Races, screens that are behind, lost replies, crashes and restarts.
- The page, with its figures, lists and charts.

## Reading the code
Start with share/drying.stet and src/readiness.stet, which judge bundles and chairs. src/state.stet has the saved data and its rules, and src/access.stet says who may do what. The other files in src/ export what the screens in site/src/ call. No table is private, since everyone who can sign in may see every row.

The page uses Stet's look, icons, data tables, dialogs, menus, toasts, tooltips and combobox. The charts and the sketches of chairs are plain SVG, since Stet has no part for those. It leaves out tabs, because a bundle's two charts are best read side by side, and relative_time, because weighings have a day and no time. Wood is a plain field with the browser's suggestions, since any word will do there.

## Putting it online
Stet's pages are experimental.

For a hosting service, run `stet release --verify --target x86_64-linux-gnu` and then `stet deploy docker`, which adds a Dockerfile and out/backup. Ship everything in out/, and give it these settings. `stet doc DEPLOY BACKUPS` has the rest.
- HOST=0.0.0.0 serves other machines, and PORT is 8080 by default. HOSTS lists the names that people call it by, separated by commas, such as notes.example.com or a router's nas.lan or nas.fritz.box. The server refuses any other, apart from an address or a local name such as localhost.
- STET_BEHIND_PROXY=https says that a proxy in front of it handles TLS. With no proxy, as on a local network, set it to `none`. Passwords and cookies then travel unencrypted.
- DATA is the folder that it saves in, which has to be on a disk that lasts. After the first start, set DATA_THERE=1, so that it won't start empty if that disk is missing. Back it up with `out/backup --from FOLDER --to NEW_FOLDER`, and never with cp.
- ADMIN_EMAIL and ADMIN_PASSWORD add the chairmaker. Use an address that's yours, since its mail can reset the password. If no chairmaker can sign in, a new address adds another. Chairmakers can demote or disable each other.
- SMTP is the mail relay's HOST:PORT, and SMTP_LOGIN is user:password@HOST if it needs a login. MAIL_FROM is the sender's address, and SITE_URL is where a mail's links lead.
