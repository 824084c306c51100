# Standing In Back Home

A web app for an Oaxacan town and its members abroad, in Spanish and English. The secretary enters the posts, the rest period and who has been named. Residents say which posts they would cover, and each absent holder sees who is free and rested. Both agree, the secretary approves, and the history shows who was named and who served. NOTES.md has the rules, and the questions that the assembly should settle.

## Starting it

    ADMIN_EMAIL=you@example.com ADMIN_PASSWORD=… stet run --watch

Open http://127.0.0.1:8081 and sign in as that admin. The first screen leads you through setting up. Invite people from the roll, or let them join and then find them on it. To choose the secretary, go to People, and then Accounts and roles. `stet run` prints each email in place of sending it, and needs Node 22.15 or later. The server also starts with no settings, but nobody can be let in until there's an admin.

## What's proved
For every mutation, including any that is added later:
- Nobody serves two terms on one day, and no term has two servers on one day.
- A stand-in is put down to serve only by an arrangement that three different accounts have agreed to: the holder's, the stand-in's, and that of a secretary who is neither. The service goes if the arrangement is ended. The exception is a term that has ended, which the secretary copies from the book.
- Nobody is put down for a term that is within the rest period of another of theirs, before or after. This goes by the rest period at that moment, and leaves out a term that is being copied from the book. Counting the months between two terms is only tested.
- An arrangement's term, stand-in and days never change, and nor does a correction.
- Only a secretary or an admin changes the roll, the posts, the terms and the rest period. Only you save your contact details.

For the one function that decides it:
- The check for overlaps and rest holds someone back just when it should. That the list of candidates shows its answer is only tested.
- A term is credited just when it has ended with someone serving its last day. That the credit is counted for the holder is only tested.
- An arrangement's notes are read only for its two sides and the secretary. A side's contact details are read for an arrangement only once they have agreed, and while it stands.

## What's only tested
- These are checked on every write: nothing is struck out without a correction, only you choose the posts that you would cover, and nobody unlinks their own account.
- Each route refuses newcomers, members and secretaries what isn't for them. An outsider's replies don't reveal a phone, an email address or that a holder has asked someone.
- A service is accepted just when a plain model has room for it. Races, old screens, lost replies, crashes and a restart are in src/mishaps.tests.
- Everything on the page, and the emails. No native speaker has checked the Spanish.

The secretary is trusted to say whose each account is, and could link one of their own making to someone else. Any admin can demote or disable the others.

## Reading it
- src/records.stet has the saved rows, and src/state.stet the tables and the rules that every change passes. src/access.stet says who may do what, src/schedule.stet who is free, and src/arranging.stet has the steps of an arrangement.
- site/src/ has the screens. Each file's words are in a table at its top, and site/catalogs/es.json has their Spanish. `stet build` lists any that are missing.
- `stet prove --thorough` and then `stet test --thorough --scripts` check it all. src/demo.tests has a town to take screenshots of. Run `stet accept` after changing a saved type.

The page uses Stet's look, its data table, dialogs, toasts, combobox, avatars and icons. It leaves out widgets/tabs, since its two pairs of buttons only filter a list or switch a form, which the look's `segmented` does. The timelines are drawn by hand, as Stet has no part for them.

## Putting it online
Stet's pages are experimental, and `stet doc KNOWN.pages` lists their known bugs.

For a hosting service, run `stet release --verify --target x86_64-linux-gnu` and then `stet deploy docker`, which adds a Dockerfile and out/backup. Ship everything in out/, and give it these settings. `stet doc DEPLOY BACKUPS` has the rest.
- HOST=0.0.0.0 serves other machines, and PORT is 8080 by default. HOSTS lists the names that people call it by, separated by commas, such as notes.example.com or a router's nas.lan or nas.fritz.box. The server refuses any other, apart from an address or a local name such as localhost.
- STET_BEHIND_PROXY=https says that a proxy in front of it handles TLS. With no proxy, as on a local network, set it to `none`. Passwords and cookies then travel unencrypted.
- DATA is the folder that it saves in, which has to be on a disk that lasts. After the first start, set DATA_THERE=1, so that it won't start empty if that disk is missing. Back it up with `out/backup --from FOLDER --to NEW_FOLDER`, and never with cp.
- ADMIN_EMAIL and ADMIN_PASSWORD add an admin. Use an address that's yours, since its mail can reset the password. If no admin can sign in, a new address adds another.
- SMTP is the mail relay's HOST:PORT, and SMTP_LOGIN is user:password@HOST if it needs a login. MAIL_FROM is the sender's address, and SITE_URL is where a mail's links lead.
