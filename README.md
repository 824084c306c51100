# Standing In Back Home

A web app for an Oaxacan town and its members abroad, in Spanish and English. The secretary enters the posts, the rest period and who has been named. Residents say which posts they would cover, and each absent holder sees who is free and rested. Both agree, the secretary approves, and the history shows who was named and who served. A term can be shared out in parts, among several stand-ins and the holder, and its handover can be moved to a later day. NOTES.md has the rules.

**There's no undo for a correction.** Served days that are struck out or cut off may be gone for good, along with the credit that they earned, and a last day can't be moved back. The page asks once more before it takes away served days, or adds more than 90.

## Starting it

    ADMIN_EMAIL=you@example.com ADMIN_PASSWORD=… stet run --watch

Open http://127.0.0.1:8081 and sign in as that admin. The first screen leads you through setting up. Invite people from the roll, or let them join and then find them on it. To choose the secretary, go to People, and then Accounts and roles. `stet run` prints each email in place of sending it, and needs Node 22.15 or later. The server also starts with no settings, but nobody can be let in until there's an admin.

## What's proved
A *service* is the days of a term that one person is put down for. Days count as served if someone is down for them, since the app can't know who really came. A part is *settled* when it's approved, when a holder is put down in person, or when a resident is named. The *start day* is the day on which the town's rest period was first entered. "The secretary" includes admins, and who someone is goes by the person that their account is linked to.

### About every change
These also hold for any kind of change that's added later.

**Serving and resting**
- Nobody serves two terms on one day, nobody holds two at once, and no term has two servers on one day. Every service lies within a term that is in the records.
- Nobody is put down for a term without a full rest between it and their other terms, by the rest period at that moment. For someone who stays on after a move, just the added days are checked. A term that's copied from the book isn't checked.
- A rest ends on the same day of the month as the service did, that many months later. If the service ended with its month, or the later month is too short, it runs to that month's end.

**Agreeing**
- A stand-in serves only days that three different accounts agreed to: the holder's, the stand-in's, and that of a secretary who is neither. The exception is a term that's copied from the book, which has to have ended, and to have begun before the start day.
- While a request is open, and when it's approved, each side's agreement is from an account that's still theirs.
- An arrangement's term, stand-in and days never change. If it's ended, its service goes too.
- An open request is for uncovered days of its term. No two that wait for the secretary share a day of one term.
- Settling a part changes no other service. It closes that term's requests that share a day with it, and its server's requests for other terms that it overlaps or leaves no rest for. Each says which of those it was, and no other arrangement changes.

**Moving a handover**
- A term keeps its post, its holder and its first day. Its last day only moves later, before the term has ended, and with a new correction that gives both days.
- A move takes no day from anyone's service. A holder who is down in person for the old last day stays on through the new one, which closes requests as settling the added days would. No other service or arrangement changes, so a stand-in doesn't stay on.

**The public record**
- No term or service is struck out or cut short without a new correction, unless its server or its holder gives up a service before it begins. One correction covers a struck term and its services.
- A correction gives the term's post, holder and days, and says what happened and to whom. It gives the new last day of a service that was cut short, and the days of a struck one that wasn't the whole term.
- No account is unlinked without a new record of whose it was, unless the account is deleted. That only an unused invitation is ever deleted is only tested.
- A person who holds or serves a term, or a post that has one, is never removed, and isn't renamed without a new record of both names.
- Corrections and these records never change, and tell only of what happened. Each has its real time and author, under the name that they had then.
- The start day is the day on which it was set, and never changes. No town or term is entered without one.

**Who may do what**
- Only the secretary changes the roll, the posts, the terms and the rest period.
- Only you save your contact details, and choose the posts that you would cover.
- Nobody corrects a term that they hold or serve any part of, or copies such a term from the book. Nobody names themselves to a term whose first day has passed, or unlinks their own account.
- Unlinking an account also sets its role to member, unless the account is deleted. That the sign-in then treats it as a newcomer's, even in an open session, and that an admin is always left, are only tested.

### About the server's replies
**Who is free**
- When an absent holder's term needs someone, just they and the secretary get the list of candidates. It has all of the residents with an account who would cover the post, and nobody else.
- Each candidate has just the uncovered days, from today on, on which they're free and rested, and is marked as free for all just when that's every one.
- Each has the last day that they served, which is today if they're serving. Those who have gone longest without serving come first.
- Which reason is given for someone who isn't free, who knows the post, and the free days on a person's own forms and first screen are only tested.

**The days that you chose**
- When asking, offering or serving in person is accepted, it's for just the days that were chosen, and none of those has passed. That an approval puts the stand-in down for all of the agreed days that are left is only tested.
- When a move is accepted, it's from the last day that the secretary's page sent as the present one, to the day that they chose.

**Warnings**
- Cutting a service short, or striking out a service or a term, takes away days from before today only if the call gives just their number. A move adds more than 90 days only if it gives theirs. That the page first shows the secretary that number, and that other corrections need no second step, are only tested.

**Credit and rest**
- On the roll and on a person's screen, their credits are the terms in their own name that have ended with more than half of their counted days served. Every day counts, except that a term that was under way on the start day leaves out the earlier days that nobody is down for. So standing in earns no credit, an empty term earns none, and one that was served throughout always does.
- In the same two places, whether they're serving or resting goes by the days that they served themselves.
- There and among the candidates, the day that someone is "serving through" is a true end: one term has them serving until then without a break, and not on the next day. So is the end of a rest: one term has them serving or resting until then, and neither on the next day. The same goes for the rest after each part in a term's summary.
- On the roll and on a person's screen, a rest is shown to end no sooner than the one after any part that they have served. That it's the latest, if two terms have them resting, is only tested.
- A term's summary names its holder and everyone who serves it, with their days, and every uncovered stretch from today on. It has the right counts of days served and days counted, and says whether that earned the credit. Until the term ends, its screen is told just how many more days would earn it, or that too few are left.
- The end of a rest on an arrangement's card, and which terms each list has, are only tested.

**Privacy**
- No reply or refusal gives away your phone or your city, except to you, to the secretary, and to the other side of an arrangement that you agreed to and that still stands. Asking or offering counts as agreeing, so the other side sees them before they answer. NOTES.md says how long an arrangement stands. This doesn't cover how long a reply takes, or a route that's added later to tell whether you have saved any.
- Only its two sides and the secretary get an arrangement's card and its notes. That no other reply gives a request away is only tested.

### Where the proofs stop
They're about the server, so what the page sends and shows is only tested. They start from an empty server, and rows from a backup or another release aren't checked again at a start. They trust the store for its rows, and the sign-in for who is calling. They say nothing of a call that panics, which saves nothing.

## What's only tested
- That a valid request or move is accepted, and the rest of NOTES.md's rules on terms and arrangements. src/seasons.tests plays months of random steps against a day-by-day model. In it days pass, people back out, move and change accounts, services are cut short, handovers are moved, and the rest period changes. A step has to be warned of just when it should be, whoever it affects has to be mailed, and the secretary has to get just the mail that's due.
- The limit of five in-person parts to come, and that two people's open requests for a term share no day.
- Each route refuses newcomers, members and secretaries what isn't for them. An outsider's replies don't reveal an email address, or that a holder has asked someone. The exception is that someone who tries to agree to a term is told if another arrangement is waiting for any of the same days.
- Whatever two members do about a term, it causes only a few emails and rows in a day.
- Which day it is in Oaxaca.
- That a typed last day stays, and that no date is cut off. src/phones.tests measures the screens in Chromium, at nine widths from 360 px.
- That other renamings aren't listed, and that a signature from an older release keeps its name.
- Races, old screens, lost replies, crashes and a restart, in src/mishaps.tests.
- The list of corrections, and the rest of what the first screen is sent, such as its counts of who is free and the stand-ins who live abroad. Everything on the page, and the emails. No native speaker has checked the Spanish.

The secretary is trusted to say whose each account is. They could link accounts of their own making to a holder and a resident, and so give all three agreements. Replacing an account mails its address and is listed for all to see, but nothing stops it, and linking someone who had no account is neither mailed nor listed. The proofs don't say that a holder who is put down in person really came. Naming a resident puts them down for days that have passed, too. Moving a handover keeps a holder on without asking them, even one who lives abroad. Any admin can demote, unlink or disable the others.

The app can't tell whose an unlinked account is. If an admin gives one a role, nothing keeps its owner from approving their own arrangement or correcting their own term. That also goes for the first admin's account, and for one that an older release unlinked, which keeps its role. So look over Accounts and roles after upgrading.

A town that an older release saved without a start day counts every day of a term until it gets one, at its next naming or copy from the book. A term that was entered late, and ends before then, can lose its credit for good. So name someone or copy a term soon after upgrading.

## Reading it
- src/records.stet has the saved rows, and src/state.stet the tables and the rules that every change passes. src/access.stet says who may do what, src/schedule.stet who is free, and src/arranging.stet has the steps of an arrangement.
- What the claims mean by each rule is written apart from the code, in src/promises.stet, src/availability.stet, src/settling.stet, src/earning.stet, src/privacy.stet, share/months.stet and the ends of src/history.stet and src/warnings.stet.
- site/src/ has the screens. Each file's words are in a table at its top, and site/catalogs/es.json has their Spanish. `stet build` lists any that are missing.
- `stet prove --thorough` and then `stet test --thorough --scripts` check it all. src/demo.tests has a town to take screenshots of. Run `stet accept` after changing a saved type.

The page uses Stet's look, its data table, dialogs, toasts, combobox, avatars and icons. It leaves out widgets/tabs, since its two pairs of buttons only filter a list or switch a form, which the look's `segmented` does. The timelines are drawn by hand, as Stet has no part for them.

## Putting it online
Stet's pages are experimental, and `stet doc KNOWN.pages` lists their known bugs.

For a hosting service, run `stet release --verify --target x86_64-linux-gnu` and then `stet deploy docker`, which adds a Dockerfile and out/backup. Ship everything in out/, and give it these settings. `stet doc DEPLOY BACKUPS` has the rest.
- HOST=0.0.0.0 serves other machines, and PORT is 8080 by default. HOSTS lists the names that people call it by, separated by commas, such as notes.example.com or a router's nas.lan or nas.fritz.box. The server refuses any other, apart from an address or a local name such as localhost.
- STET_BEHIND_PROXY=https says that a proxy in front of it handles TLS. With no proxy, as on a local network, set it to `none`. Passwords and cookies then travel unencrypted.
- DATA is the folder that it saves in, which has to be on a disk that lasts. After the first start, set DATA_THERE=1, so that it won't start empty if that disk is missing. Back it up with `out/backup --from FOLDER --to NEW_FOLDER`, and never with cp.
- ADMIN_EMAIL and ADMIN_PASSWORD add an admin. Use an address that's yours, since its mail can reset the password. If no admin can sign in, a new address adds another.
- SMTP is the mail relay's HOST:PORT, and SMTP_LOGIN is user:password@HOST if it needs a login. MAIL_FROM is the sender's address, and SITE_URL is where a mail's links lead.
