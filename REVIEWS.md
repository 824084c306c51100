# Reviews

## 2027-01-09, of commit 909294c
The examples begin on 2027-03-01 with a rest of 12 months. Ana lives abroad, Beto and Cira live in town, and Rosa is the secretary.

### What I tried
- In scenes: several parts for one person, late approvals, cuts, strikes, moves (from an old screen, and to 9999-12-31), people who change home, an expired invitation, a page left open over midnight, a shared device, odd names, reversed dates, dates typed key by key in Chromium, and a term's screen in Spanish at phone width.
- On the built server: a stranger and an outsider, a repeated move, two clashing approvals at once and four moves at once (20 rounds each), a kill and a restart, a second server on the same data, and a journal cut short. All were answered or refused rightly. With 3,000 people and 6,300 terms, the slowest read took under 0.1 s.
- Not tried: a real mail relay, and data from an older release.

### Bugs
I found one, and it's small. I saw no lost data, no leak and no panic.

1. **Between two parts of a term, a person's rest is shown as ending too early.**
   - **Input:** Ana is named to Topil for 2028. Beto is approved for Jan 1 to Mar 31, and for Jul 1 to Dec 31. On 2028-05-01, open People, Beto's own screen or his first screen.
   - **Right answer:** any end that's given for his rest is Dec 31, 2029. NOTES.md says that several parts of a term have "no rest between them, and their rest is shown after the last".
   - **What it did:** all three say that he's resting through Mar 31, 2029, which is nine months early. On the same day the term's screen says "Then rests through Dec 31, 2029", and naming him from 2029-04-01 is refused with "Beto won't have finished resting by then." An assembly that goes by the roll would name someone who can't serve.
   - **Likewise:** if he's also approved for 2029-01-01 to 2029-01-15 after a move, People says "Serving through Dec 31, 2028" in December, though he serves on without a break.

### For the owner to decide
I saw each of these. None plainly breaks a rule, and most follow one, but each could hurt someone. The worst come first.

1. **A mistaken correction of past days can't be undone.** Beto serves his 2028 term, and on 2029-01-10 Rosa strikes it out, meaning to enter it under another post. Naming and the book both refuse it, so his credit and his rest are gone for good. Or on 2028-11-01 she cuts a stand-in short at Jan 31 in place of Oct 31, and Ana can no longer earn her credit. Neither form warns of this.
2. **A late approval can cost the holder the credit.** Both sides agree on all of 2028 ten months ahead, and Rosa approves on Jul 15. Only 170 of 366 days count, and the earlier ones can't be recorded even if Beto served them.
3. **Asking or offering gives away your phone and city before the other side answers.** Cira saw Ana's as soon as Ana asked her. The form doesn't mention it, and the account screen speaks only of "anyone with whom you agree to an arrangement".
4. **A move to a mistyped year is accepted without a question, and can't be moved back.** Moving Ana's in-person term to 2092-01-15, for 2029-01-15, left her "Serving through Jan 15, 2092", with her credit waiting until then.
5. **A stand-in doesn't stay on after a move,** though the ticket says that whoever is down for the last day does. This is question 1 in NOTES.md.
6. **A change of the rest period leaves no public record.** Rosa, who serves through 2027, set it to 0, named herself for 2028 and set it back to 12. The list of corrections stayed empty.
7. **Whoever is down in person is credited, even from abroad.** Beto moves abroad a month into his own term. Rosa's first screen doesn't point that out, as it would for a stand-in, and he is credited. And when a holder abroad gives up an in-person part, the secretaries who were mailed about it aren't told.
8. **A term that was under way on the start day can earn a credit for little.** Cira's runs from 2026-04-01 to 2027-03-31, and a correction says that she stopped on 2026-05-31. She is credited with "61 of 92 days served", out of 365.
9. **The naming form replaces a last day that was typed,** whenever the post or the first day is then changed. Type Jan 1 to Jun 30 and then choose Topil, and the last day becomes Dec 31, with no message. Once saved, a term can't end sooner.
10. **A request can be stuck with no warning on its card.** If Ana moves back to town, Beto's still says "Waiting for the secretary", and Rosa learns why only when Approve is refused. If Beto is disabled before he answers, Ana's still says "Waiting for Beto".
11. **A secretary can link the admin's account to anyone on the roll who has none.** Neither of them can then unlink it, so it takes a second admin.
