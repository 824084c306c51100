# Reviews

## 2027-01-09, of commit 909294c
The examples begin on 2027-03-01 with a rest of 12 months. Ana lives abroad, Beto and Cira live in town, and Rosa is the secretary.

### What I tried
- In scenes: several parts for one person, late approvals, cuts, strikes, moves (from an old screen, and to 9999-12-31), people who change home, an expired invitation, a page left open over midnight, a shared device, odd names, reversed dates, dates typed key by key in Chromium, and a term's screen in Spanish at phone width.
- On the built server: a stranger and an outsider, a repeated move, two clashing approvals at once and four moves at once (20 rounds each), a kill and a restart, a second server on the same data, and a journal cut short. All were answered or refused rightly. With 3,000 people and 6,300 terms, the slowest read took under 0.1 s.
- Not tried: a real mail relay, and data from an older release.

### Bugs
I found one, and it's small. I saw no lost data, no leak and no panic.

1. **Between two parts of a term, a person's rest is shown as ending too early.**
   - **Input:** Ana is named to Topil for 2028. Beto is approved for Jan 1 to Mar 31, and for Jul 1 to Dec 31. On 2028-05-01, open People, Beto's own screen or his first screen.
   - **Right answer:** any end that's given for his rest is Dec 31, 2029. NOTES.md says that several parts of a term have "no rest between them, and their rest is shown after the last".
   - **What it did:** all three say that he's resting through Mar 31, 2029, which is nine months early. On the same day the term's screen says "Then rests through Dec 31, 2029", and naming him from 2029-04-01 is refused with "Beto won't have finished resting by then." An assembly that goes by the roll would name someone who can't serve.
   - **Likewise:** if he's also approved for 2029-01-01 to 2029-01-15 after a move, People says "Serving through Dec 31, 2028" in December, though he serves on without a break.

### For the owner to decide
I saw each of these. None plainly breaks a rule, and most follow one, but each could hurt someone. The worst come first.

1. **A mistaken correction of past days can't be undone.** Beto serves his 2028 term, and on 2029-01-10 Rosa strikes it out, meaning to enter it under another post. Naming and the book both refuse it, so his credit and his rest are gone for good. Or on 2028-11-01 she cuts a stand-in short at Jan 31 in place of Oct 31, and Ana can no longer earn her credit. Neither form warns of this.
2. **A late approval can cost the holder the credit.** Both sides agree on all of 2028 ten months ahead, and Rosa approves on Jul 15. Only 170 of 366 days count, and the earlier ones can't be recorded even if Beto served them.
3. **Asking or offering gives away your phone and city before the other side answers.** Cira saw Ana's as soon as Ana asked her. The form doesn't mention it, and the account screen speaks only of "anyone with whom you agree to an arrangement".
4. **A move to a mistyped year is accepted without a question, and can't be moved back.** Moving Ana's in-person term to 2092-01-15, for 2029-01-15, left her "Serving through Jan 15, 2092", with her credit waiting until then.
5. **A stand-in doesn't stay on after a move,** though the ticket says that whoever is down for the last day does. This is question 1 in NOTES.md.
6. **A change of the rest period leaves no public record.** Rosa, who serves through 2027, set it to 0, named herself for 2028 and set it back to 12. The list of corrections stayed empty.
7. **Whoever is down in person is credited, even from abroad.** Beto moves abroad a month into his own term. Rosa's first screen doesn't point that out, as it would for a stand-in, and he is credited. And when a holder abroad gives up an in-person part, the secretaries who were mailed about it aren't told.
8. **A term that was under way on the start day can earn a credit for little.** Cira's runs from 2026-04-01 to 2027-03-31, and a correction says that she stopped on 2026-05-31. She is credited with "61 of 92 days served", out of 365.
9. **The naming form replaces a last day that was typed,** whenever the post or the first day is then changed. Type Jan 1 to Jun 30 and then choose Topil, and the last day becomes Dec 31, with no message. Once saved, a term can't end sooner.
10. **A request can be stuck with no warning on its card.** If Ana moves back to town, Beto's still says "Waiting for the secretary", and Rosa learns why only when Approve is refused. If Beto is disabled before he answers, Ana's still says "Waiting for Beto".
11. **A secretary can link the admin's account to anyone on the roll who has none.** Neither of them can then unlink it, so it takes a second admin.

## 2027-01-09, second review, of commit 5799b79
The code is the same as above, and so are the people and the first day. I looked where that review didn't.

### What I tried
- Data from the first release (480f94c) and the last (37b5e4c), opened by this one, with approvals, corrections, open requests, an unlinked account and a book term. Nothing was lost, and a mail that the first release had queued was sent.
- A mail relay on the loopback address that refused one recipient, deferred one, and went down over a restart. Nobody else's mail was held up, and what was queued in the outage was sent.
- The built page in Chromium: every screen in Spanish at phone width with long names, a time zone 20 hours ahead, double clicks on Approve, Back with a dialog open, cancelled edits, half-typed names, odd numbers and years, and searching and sorting with accents. With 1,200 people and 3,900 terms on a slowed processor, the four long screens each opened within 1.5 s.
- Accounts: demoting, unlinking and disabling someone whose page is open, two admins demoting each other at once (25 rounds), and invitations that are repeated, withdrawn or 15 months old.
- Not tried: a relay with TLS or a login, and backups, since `stet deploy` needs a tool that this toolchain lacks.

### Bugs
I found one new one, and it's small. I saw no lost data, no leak and no panic.

1. **On a phone, the list of candidates cuts off its dates.**
   - **Input:** Beto served in 2020. Dani is named to a term in 2028, and his service is struck out. Both would cover Topil. Ana opens her 2028 term in Spanish, 390 px wide.
   - **Right answer:** "Sirvió por última vez en diciembre de 2020" for Beto, and "Tiene su propio nombramiento, hasta el 31 dic 2028" for Dani. The list goes by who served longest ago, so the year is what Ana needs. Those who are free for only some days do get the whole line.
   - **What it did:** "Sirvió por última vez en diciembre d…" and "Tiene su propio nombramiento, hasta el 31 dic 2…". Beto's year is lost at 360 and 414 px too. In English, Dani's line loses its year at 360 and 390 px.

**The first review's bug is in one more place.** With Beto approved for Jan 1 to Mar 31 and Jul 1 to Dec 31, 2028, the candidates for another term, in May and June 2028, have him "Resting through Mar 31, 2029". He rests through Dec 31, 2029.

### For the owner to decide
I saw each of these, and none is in the list above. The worst come first.

1. **A secretary can sign a correction with another name, and leave no trace.** Rosa has no terms, so renaming her isn't listed. She renames herself "Admin", strikes out Beto's term, and takes her name back. The public list has just that one entry, by "Admin".
2. **An unlinked account stays a secretary, and can then act on its owner's own terms.** Rosa lives abroad, and the admin unlinks her account and gives her a new one. She agrees with Beto from the new one and approves from the old, so the card has "Holder Rosa" and "Secretary Rosa". The old one also copied a term of hers from the book, which gave her a credit. The Unlink dialog doesn't say that the role stays.
3. **A resident can undo a correction, and no secretary is told.** Beto leaves his post, and on Apr 1 Rosa cuts him short at Mar 31. He puts himself down in person for Apr 1 to Dec 31. Nobody is mailed, the term leaves Rosa's "Still to be covered", and he is credited. A holder abroad who did that would have set off a mail.
4. **A secretary can drop her own coming service with no record.** Rosa is down in person for 2028. She marks herself as living abroad, gives the service up, and marks herself as in town again. Nothing is listed and nobody is mailed, though another resident would need a correction.
5. **The book can't record a term that two people shared.** Beto served half of Ana's 2022 term and Cira the rest. The book takes one server for a term, so one of them is left out. Entering it as two halves gives Ana two credits.
6. **An offer to a holder with no account reaches nobody.** Beto's first screen suggests Flor's term, though she has no account. He offers, and his card says "Waiting for Flor". Nobody is mailed, and Rosa's first screen doesn't show the offer, so nothing prompts her to invite Flor.
7. **The secretary isn't mailed when an approved stand-in backs out,** even on the day before the term begins. Only the holder is.
8. **An invitation that can't be sent looks as if it was.** Inviting florñ@example.com, through a relay that takes only ASCII addresses, succeeds and lists the account as invited. Only the server's log says that the mail was given up.
9. **A new account inherits the posts that the old one ticked.** If an account was linked to Beto by mistake and ticked Topil, the real Beto is then shown as willing, and can be asked.
