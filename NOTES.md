# Notes

## Open questions
The brief is silent on these, so each says what the app does until the assembly decides otherwise. Settle 1, 3 and 6 before a release, since each lets one person get around the three agreements.

1. **Do terms from before the app need three agreements?** They were agreed on paper, and leaving them out would show tired people as rested. So the secretary alone may copy a term that has already ended from the town's book. The history marks it as copied, and today's rest period isn't held against it. Any term that has ended will do, even yesterday's, so the secretary alone can give someone a credit and someone else a rest, and neither is mailed. The alternative is to take only terms that ended before a day that the assembly sets.
2. **Does a new rest period undo what was already settled?** No. It applies to whatever is settled from then on, counting from each person's last day served. A settled term that it leaves short of rest is pointed out to the secretary.
3. **Is there credit for a term that nobody finished?** No. The holder is credited once the term has ended, if somebody was serving on its last day. One day is enough, so a holder who is abroad can press "Serve in person" on the last day and be credited for an empty year. Nobody approves that or is mailed, though the history shows the one day. The alternatives are for the secretary to confirm it, or for credit to need a share of the term's days.
4. **May someone who is resting be named?** Only if they live abroad. They can then arrange a stand-in, but can't serve in person until they have rested.
5. **Does a short stint earn the whole rest?** Yes, counted from its last day. Its server may still go back to that same term.
6. **Is one secretary trusted to say whose each account is?** Yes. They can unlink a holder and a resident, link two accounts of their own, and so give all three agreements. Neither person is mailed. The alternatives are to mail an account when it's unlinked, or to have an admin confirm each replacement.
7. **May a secretary correct a service or a term of their own?** Yes, with a public correction, though they can't approve their own arrangement. So they can strike out their own service, and its rest. The alternative is to need another secretary or an admin.
8. **Is renaming a person or a post a correction?** No. The history then shows the new name for every past term, and nothing records the old one. The alternative is a public correction for each renaming.
9. **What if an approved stand-in moves abroad?** The term still reads as covered, and the secretary has to think of correcting it. The alternative is to point it out on their first screen.
10. **May a resident learn that another arrangement is waiting?** Yes, if they try to agree to the same term, though not whose it is. The alternative is to let several wait, and have the secretary choose.
11. **Should the server refuse to start on rows that break a rule?** It starts. Only a faulty release could have saved such rows, and the secretary can strike them out, but nothing points them out. The alternative is to check at each upgrade, and stay down until they're mended.

## Rules that must always hold
- Nobody serves two terms on the same day, and no term is served by two people on the same day.
- Nobody is put down to serve during their rest, or so soon before a term that they have promised that they couldn't rest in between.
- The rest falls on whoever served, and the credit goes to the holder.
- An arrangement counts only when the holder, the stand-in and the secretary have all agreed.
- Nobody agrees for someone else, and the three agreements come from three accounts. A secretary who is the holder or the stand-in can't approve.
- What was agreed (the term, the people and the dates) never changes afterwards.
- Only the secretary changes the roll, the posts, the terms and the rest period.
- Only you say which posts you would cover, and how to reach you.
- No term or service is struck out or cut short without a public correction that says what was changed, unless one side backs out before the service begins. A correction tells only of what happened, and is never changed.
- Nobody sees the town's records until the secretary has found them on the roll.
- Your phone and your city or neighborhood are seen only by you, the secretary, and someone with whom you have agreed to an arrangement that still stands.
- A request and its notes are seen only by the holder, the stand-in and the secretary.

## Other rules
### Who may do what
- A **visitor** can only sign in or join. A **newcomer** has an account, and waits to be found on the roll.
- A **member** is on the roll, and sees the roll, the posts, the terms and the history.
- A **resident** is a member who lives in town. They choose posts to cover, offer to stand in, and answer requests.
- A **holder** is a member who was named to a term. If they live abroad they ask residents, and answer offers.
- The **secretary** keeps the records, lets newcomers in, and approves arrangements. An **admin** does all of that, and gives out roles.

### The roll
- Someone can be on the roll, be named and serve in person with no account. They need one to agree to an arrangement.
- Disabling an account unlinks it from the roll. Unlinking ends the open requests that the account had agreed to, and linking it again doesn't bring them back.
- The secretary says who lives in town and who lives abroad.
- No two people on the roll, and no two posts, have the same name. A person or a post that is in the records can't be removed.

### Terms
- A day is a day in Oaxaca, wherever the reader is. A term includes its first day and its last.
- Nobody is named until the rest period has been entered. It is in whole months, and is the same for every post. A rest of two months after June 15 runs through August 15. After a month's last day, or into a month that's too short, it runs to the month's end.
- Several people may hold one post at once, but nobody holds two terms at once.
- A holder who lives in town is put down to serve in person, so has to be free and rested. One who lives abroad needs a stand-in, unless they say that they'll come back to serve.
- Someone whose own term still needs a server isn't free to stand in during it.

### Arrangements
- A holder may ask several residents who would cover the post, and any resident who is free and rested may offer. Only one arrangement for a term waits for the secretary at a time, and approving it closes the rest. Someone who tries to agree meanwhile is told that another is waiting, but not whose.
- A holder and a resident can make five requests a day between them for one term, counting those that have ended.
- An arrangement covers the term's first uncovered stretch. If it's approved after that has begun, the service starts on the day of approval. Once that stretch is over, it can't be approved.
- An approved arrangement stands until the last day of its service, which may have been cut short. A request stands until it's ended, its days have passed, or an account that agreed to it is unlinked.
- A phone belongs to the account that saved it. The other side sees it only while that account is the one that agreed, and is still that person's. If someone gets a new account after the approval, it sees the other side's.
- Either side may back out until the service begins. After that only the secretary can end it, with a correction.
- A correction and an approval keep the name that their secretary had on the day, whatever becomes of that account.
- A term with an approved stand-in can't be struck out until their service has been.
- People are emailed, in Spanish and English, when they're named, when it's their turn to answer, and when an arrangement or a term of theirs is decided or corrected. Copying from the book mails nobody. An email names only the post.
