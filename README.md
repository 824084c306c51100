# Standing In Back Home

In some Oaxacan towns, members take turns holding community posts, and someone who is named while living abroad may find a resident to stand in. This web app, in Spanish and English, brings the two together and keeps the town's record.

The town's secretary enters the posts, the rest period and who has been named to each term. Residents say which posts they would cover, and each absent holder sees who is free and rested. Both agree, and the secretary approves. The holder gets the credit, and whoever served has to rest. Several people can share a term, each serving a part of its days. NOTES.md has the rules in detail.

## From an empty server to an approved stand-in
In this example Ana lives abroad and is named Topil, Beto stands in for her, and the admin acts as the secretary. Start the server in this folder. It needs Node 22.15 or later, saves in data/, and prints each email in place of sending it.

    ADMIN_EMAIL=admin@example.com ADMIN_PASSWORD=a-long-password stet run

**The admin sets up the town.**
1. Open http://127.0.0.1:8080, and sign in with that email and password.
2. Press **Enter the town's name and the rest period**. Type `Yalina` as the Town and `12` as the Months of rest, and press **Save**.
3. Under **Posts**, press **Add a post**. Type `Topil` as its name, and press **Add**.
4. Under **People**, press **Add a person**. Type `Ana` as the Full name, choose **Lives abroad**, and press **Add**. Then press her name and **Invite by email**, type `ana@example.com`, and press **Send the invitation**.
5. Do the same for `Beto`, with **Lives in town** and `beto@example.com`.
6. Under **Terms**, press **Name someone**. Choose Topil as the Post, Ana as Who was named, and January 1, 2035 as the First day. The Last day fills itself in. Press **Record the naming**.

The two invitations appear in the server's terminal. Each has its link on the line after the address, where the link is what's between the quotes:

    mail: not sent, to "beto@example.com": "Tu invitación / You're invited"
    mail:   "http://127.0.0.1:8080/reset#…"

**The three agree.** One browser will do for all of them.

7. Open Beto's link, type a password such as `a-long-password`, and press **Set password** and then **Sign in with it**. Sign in as Beto. Under **Posts**, tick **I would cover this**.
8. Open Ana's link, and sign in as her in the same way. Press **Find a stand-in**, then **Ask** beside Beto, and then **Send the request**.
9. Sign out with the icon at the top right, and sign in as Beto. Press **Agree**.
10. Sign out, and sign in as the admin. Press **Approve**, and the page says "The arrangement is approved."

Under **Terms**, press **Topil · Ana**. The screen says "Stand-in: Beto", "Then rests through Dec 31, 2036." and "365 of 365 days covered."

In a real town, the admin chooses a secretary under **People**, and then **Accounts and roles**. People can also create their own accounts, and wait for the secretary to find them on the roll.

## What is proved
Here "the secretary" includes admins, and a *service* is the days of a term that one person is put down for. NOTES.md explains the *start day*, and when a part is *settled* and an arrangement *stands*.

These hold for every change to the saved data, including any kind that's added later.
- **Nobody is in two places.** Nobody serves or holds two terms on one day, no term has two servers on one day, and every service lies within its term.
- **Whoever serves gets to rest.** Nobody is put down for new days without a whole rest between those and their other terms, except in a term that's copied from the town's book.
- **A stand-in needs three agreements.** They come from three accounts, which at the approval are the holder's, the stand-in's and that of a secretary who is neither, and what was agreed never changes. The exception is a term from the book, which has to have ended, and to have begun before the start day. That day never changes.
- **Requests don't collide.** An open request is for uncovered days, and no two that wait for the secretary share a day of one term. Settling a part closes just the requests that it rules out, and changes no other service.
- **A term only changes by ending later.** That takes no day from anyone's service, and keeps on only a holder who was down in person for the old last day.
- **The record is honest.** A term or a service is only struck out, cut short or moved with a public correction, unless a side gives up a service before it begins. Unless an account is deleted, unlinking it is listed too, and sets its role to member. A person or a post in the history is never removed, or renamed without a record of both names. These records tell just what happened, when and by whom, and never change.
- **Each person changes only what's theirs to change.** Only the secretary changes the roll, the posts, the terms and the rest period. Only you save your contact details and the posts that you would cover. Nobody corrects or copies a term that they hold or serve, names themselves to one whose first day has passed, or unlinks their own account.

These hold for the server's replies.
- **The candidates are right.** Just an absent holder and the secretary get a term's list. It has each resident with an account who would cover the post, with just the uncovered days on which they're free and rested. Those who have gone longest without serving come first.
- **You get the days that you chose,** when asking, offering, serving in person or moving a last day is accepted.
- **Credit and rest are right.** A person's credits, whether they're serving or resting, and each term's servers, uncovered days and counts follow the rules in NOTES.md. On the roll, among the candidates and in a term's summary, the end that's given for a service or a rest is a true one.
- **A costly correction has to be confirmed.** It takes away days from before today, or adds more than 90, only if the call gives just their number.
- **Private things stay private.** No reply or refusal gives your phone or your city to anyone but you, the secretary, and the other side of an arrangement that you agreed to and that still stands. Only its two sides and the secretary get an arrangement's card and its notes.

The proofs start from an empty server, so they don't cover rows from a backup or another release. They trust the store for its rows, and the sign-in for who is calling. They say nothing of how long a reply takes, of a later route that tells whether you have saved a phone, or of a call that panics, which saves nothing.

## What is only tested
- Everything that the page sends and shows is only tested, and so are the emails. That includes the example above, and measuring the screens' dates in Chromium, at nine widths from 360 px.
- Tests check that a valid step is accepted, and that an approval puts the stand-in down for all of the agreed days that are left. src/seasons.tests plays months of random steps against a day-by-day model, and compares the refusals, the warnings, the replies and who is mailed.
- The rest of each reply is only tested. That means the reason why someone isn't free, their own free days, who knows the post, the later of two rests, the rest on an arrangement's card, the first screen's counts, and what each list of terms or corrections has.
- Tests check that each route refuses those who may not use it, that an unlinked account loses its access even in an open session, that an admin is always left, and that only an unused invitation is ever deleted. They also check that an outsider's replies reveal no email address and no request, apart from the refusal that says that another arrangement is waiting.
- Races, old screens, lost replies, crashes and a restart are tested in src/mishaps.tests.
- The other rules in NOTES.md are only tested too, such as the limits on requests and parts, and which day it is in Oaxaca.

## Limits
**Days and credit**
- There's no undo for a correction. Served days that are struck out or cut off may be gone for good, along with their credit, and a last day can't be moved back.
- Days count as served if someone is down for them, since the app can't know who really came. Naming a resident puts them down for days that have passed, and moving a last day keeps a holder on without asking, even one who lives abroad.
- A late approval can cost the holder the credit, since the days before it aren't counted as served.
- The book takes one server for a term.

**Who is told**
- Asking or offering shows your phone and your city to the other side before they answer.
- An offer to a holder with no account reaches nobody.
- No secretary is told when an approved stand-in backs out, or when a resident who was cut short puts themselves back down.
- An invitation that can't be sent looks as if it was. Only the server's log says otherwise.
- No native speaker has checked the Spanish.

**Who is trusted**
- The secretary says whose each account is, so could link accounts of their own making and give all three agreements. Replacing an account is mailed and listed, but linking someone who had none isn't. Any admin can demote, unlink or disable the others.
- A change of the rest period or of someone's residence isn't listed. A secretary with no terms can also rename herself unlisted, and so sign under another name.
- The app can't tell whose an unlinked account is. If one has a role, as the first admin's does, nothing keeps its owner from approving their own arrangement or correcting their own term.

**After an upgrade**
- An account that an older release unlinked keeps its role, so look over Accounts and roles.
- A town that was saved without a start day counts every day of a term until it gets one. A term that was entered late can then lose its credit for good, so name someone or copy a term soon.

## Reading the code
The server is in src/, the page is in site/, and share/ has what both use.
- src/records.stet has the saved rows. src/state.stet has the tables, and lists the rules that every change passes, which are written in src/*_rules.stet.
- src/access.stet says who may do what, and src/schedule.stet who is free. src/arranging.stet has the steps of an arrangement, and src/serving.stet puts people down to serve.
- What the claims mean is written apart from the code, mostly in promises.stet, availability.stet, true_ends.stet, settling.stet, earning.stet and privacy.stet.
- Each screen's words are in a table at the top of its file, and site/catalogs/es.json has their Spanish.

To check it all, run `stet prove --thorough` and then `stet test --thorough --scripts`. AGENTS.md says how to make a change.

The page uses Stet's look, its data table, dialogs, toasts, combobox, avatars and icons. It leaves out widgets/tabs, since its two pairs of buttons only filter a list or switch a form, which the look's `segmented` does. The timelines are drawn by hand, as Stet has no part for them.

## Putting it online
Stet's pages are still experimental. Run `stet release`, copy everything in out/ to your machine, and start out/main there with these settings.
- HOST=0.0.0.0 serves other machines, and PORT is 8080 by default. HOSTS lists the names that people call it by, separated by commas. The server refuses any other, apart from an address or a local name such as localhost.
- STET_BEHIND_PROXY=https says that a proxy in front of it handles TLS. With no proxy, as on a local network, set it to `none`. Passwords and cookies then travel unencrypted.
- DATA is the folder that it saves in, which has to be on a disk that lasts. After the first start, set DATA_THERE=1, so that it won't start empty if that disk is missing. To back it up, stop the server and copy the whole folder. Never copy it while the server is running.
- ADMIN_EMAIL and ADMIN_PASSWORD add an admin, and nobody can be let in until there is one. Use an address that's yours, since its mail can reset the password. If no admin can sign in, a new address adds another.
- SMTP is the mail relay's HOST:PORT, and SMTP_LOGIN is user:password@HOST if it needs a login. MAIL_FROM is the sender's address, and SITE_URL is where a mail's links lead.
