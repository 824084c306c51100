# Notes

## Open questions
None.

## Rules that must always hold
- Nobody serves two terms on the same day, and no term is served by two people on the same day.
- Nobody is put down to serve during their rest, or so soon before a term that they have promised that they couldn't rest in between.
- The rest falls on whoever served, and the credit goes to the holder.
- On the day after the end shown for someone's rest, that same term has them neither serving nor resting.
- A holder is credited just when the term has ended and more than half of its counted days were served.
- A resident is shown as free for just those uncovered days on which they're free and rested.
- Settling one part never changes another, and closes just the requests that it makes impossible.
- No two arrangements that wait for the secretary share a day of one term.
- An arrangement counts only when the holder, the stand-in and the secretary have all agreed.
- No term that begins on or after the start day gets a stand-in without all three agreements.
- Nobody agrees for someone else, and the three agreements come from three accounts. A secretary who is the holder or the stand-in can't approve.
- A town's start day never changes.
- What was agreed (the term, the people and the dates) never changes afterwards.
- Only the secretary changes the roll, the posts, the terms and the rest period.
- Only you say which posts you would cover, and how to reach you.
- No term or service is struck out or cut short without a public correction that says what was changed, unless one side backs out before the service begins. A correction tells only of what happened, and is never changed.
- No day that has already been served is taken away without a warning.
- No term's last day changes without a public correction that gives both days.
- Moving a handover takes no day from anyone's service.
- No account in use is unlinked, and no name in the history changes, without a public record.
- Once an account is unlinked, it can do no more than a newcomer's, until it's linked or given a role.
- An admin is always left.
- Nobody corrects a term that they hold or serve any part of, or copies such a term from the book.
- Nobody names themselves to a term whose first day has passed.
- Nobody sees the town's records until the secretary has found them on the roll.
- Your phone and your city or neighborhood are seen only by you, the secretary, and someone with whom you have agreed to an arrangement that still stands.
- A request and its notes are seen only by the holder, the stand-in and the secretary.

## Other rules
### Who may do what
- A **visitor** can only sign in or join. A **newcomer** has an account, and waits to be found on the roll.
- A **member** is on the roll, and sees the roll, the posts, the terms and the history.
- A **resident** is a member who lives in town. They choose posts to cover, offer to stand in, and answer requests.
- A **holder** is a member who was named to a term. If they live abroad they ask residents, and answer offers.
- The **secretary** keeps the records, lets newcomers in, and approves arrangements. An **admin** does all of that, and gives out roles.

### The roll
- Someone can be on the roll, be named and serve in person with no account. They need one to agree to an arrangement.
- Disabling an account unlinks it from the roll. Unlinking ends the open requests that the account had agreed to, and linking it again doesn't bring them back.
- Unlinking an account, also by disabling it, at once takes away its role of secretary or admin, and the dialog says so. Linking or enabling it again doesn't bring the role back, though an admin can give it. An account that wasn't linked keeps its role, and so does one that an older release unlinked.
- When an account is unlinked, also by being disabled, its address is mailed. That's listed among the corrections with the person, the secretary and the day, but no email address, and needs no reason. Withdrawing an unused invitation is neither mailed nor listed, and nor is disabling an account that wasn't linked.
- The secretary says who lives in town and who lives abroad.
- No two people on the roll, and no two posts, have the same name. A person or a post that is in the records can't be removed.
- Renaming a person who holds or serves any term, past or to come, or a post that has one, is listed among the corrections with both names, the secretary and the day. Even a changed accent counts. It needs no reason. Other renamings aren't listed.

### Terms
- A day is a day in Oaxaca, wherever the reader is. A term includes its first day and its last.
- Nobody is named until the rest period has been entered. It is in whole months, and is the same for every post. A rest of two months after June 15 runs through August 15. After a month's last day, or into a month that's too short, it runs to the month's end.
- The town's **start day** is the day on which its rest period was first entered, and is shown beside it. A town that was saved without one gets it at its next naming or copy from the book, and not by changing its rest period or moving a handover. Until then every day of a term is counted, so one that was entered late, and ends before then, can lose its credit for good.
- A new rest period applies to whatever is settled from then on, counting from each person's last day served. A settled term that it leaves short of rest is pointed out to the secretary.
- A short part earns the whole rest, counted from its last day. One person may serve several parts of a term with no rest between them. A term's screen and an arrangement's card give the rest after the last.
- Wherever else a rest is shown, its end counts from a later part of theirs in the same term, if that begins during the rest or on the day after it, and so on. Likewise, "Serving through" runs on across their parts of a term that have no day between them. That's so on People, on their own screens and their timeline, and in what keeps them from another term. It doesn't change who is free on which days.
- The forms for naming and for the book suggest a last day from the post and the first day, and it follows them. One that was typed stays, whatever else is changed, until it's emptied.
- Someone who is resting may be named only if they live abroad. They can then arrange a stand-in, but can't serve in person until they have rested.
- A term's days served are added up over everyone who served it, and exactly half earns no credit. All of its days are counted, unless it was under way on the start day. Then the earlier days that nobody is down for are left out. This goes for saved terms too, and a town with no start day yet leaves nothing out.
- Until a term ends, its screen shows how many of its counted days are covered, past or to come. If that wouldn't earn the credit, it says how many more are needed, or that too few uncovered days are left, counting today.
- An ended term that has any day unserved shows its count, even if all of those days were left out, as in "61 of 61 days served".
- The secretary alone may copy a term from the town's book, if it has ended and began before the start day. The refusal gives that day. The history marks the term as copied, and today's rest period isn't held against it.
- Several people may hold one post at once, but nobody holds two terms at once.
- A holder who lives in town is put down to serve in person, so has to be free and rested. That's for the whole term, including any days that have passed. One who lives abroad needs a stand-in, unless they say that they'll come back to serve.
- When a holder who lives abroad puts themselves down in person, the other secretaries and admins are mailed, at most once a day for a term.
- Someone whose own term still needs a server isn't free to stand in during it.

### Parts
- Asking, offering and serving in person are each for a **part**, from a first day to a last. Its days have to be within the term, today or later, and all uncovered, and its server has to be free and rested for just those days. Anything else is refused with its reason, and never trimmed.
- A term has at most five in-person parts that haven't begun. One that starts today has begun. A holder abroad can give up each separately until then.
- A term's screen lists every uncovered stretch from today on. Candidates are free for all of those days, for some, or for none. Someone who is free for some is shown with each unbroken run, and someone who is free for none with what keeps them from the first stretch. Open requests don't affect who is free.
- Each form starts with its server's longest run, the earliest if there's a tie. Asking and offering are no longer suggested, on the term's screen or the resident's first, once the two have requests open for all of the resident's free days.
- The holder's first screen gives the days that still need someone, unless those are the whole term. It counts those who are free for all and for some separately. A resident's lists each term that they could serve any of, with their days unless those are the whole term.
- The history gives a server's days unless they're the whole term. So does the correction that strikes out a service, unless an older release saved it.

### Arrangements
- A holder may ask several residents who would cover the post, and any resident who is free and rested may offer. The same two people may have several requests open for a term, if those share no day.
- Several arrangements for a term may wait for the secretary, if they share no day. Someone whose agreement would break that is told that another is waiting, but not whose or for which days.
- Approving a part, or putting a holder down in person, closes that term's open requests that share a day with it. It also closes the server's open requests to stand in for other terms, if it overlaps their remaining days or leaves no rest between. Naming a resident puts them down in person, so does this too, and striking that term out doesn't bring the requests back.
- Every other request stays open, even one that something else is holding up, such as a longer rest period. It keeps its warning, and if both sides have agreed, nobody else can agree on its days until it's ended.
- A request that's closed in that way says why. Its stand-in is mailed, and so is its holder if it was for another term. Nobody is mailed about their own step.
- A holder and a resident can make five requests a day between them for one term, counting those that have ended.
- If an arrangement is approved after its part has begun, the service starts on the day of approval. Once its days are over, it can't be approved. Its card gives the days of the service beside those that were agreed, when they differ.
- An approved arrangement stands until the last day of its service, which may have been cut short. A request stands until it's ended, its days have passed, or an account that agreed to it is unlinked.
- A phone belongs to the account that saved it. The other side sees it only while that account is the one that agreed, and is still that person's. If someone gets a new account after the approval, it sees the other side's.
- Either side may back out of each part until its service begins. After that only the secretary can end it, with a correction.
- While a stand-in lives abroad and their service hasn't ended, the secretary's and the holder's first screens point that term out. The service stays until someone ends it.
- A secretary or an admin who holds or serves a term isn't offered its corrections, and is told that another has to make them. Like any member, they can still back out before their service begins.
- A correction and an approval keep the name that their secretary had on the day, whatever becomes of that account. One that an older release saved without a name keeps the one that it showed at the upgrade.
- A term with an approved stand-in can't be struck out until their service has been.
- People are emailed, in Spanish and English, when they're named, when it's their turn to answer, and when an arrangement or a term of theirs is decided or corrected. The holder and the server of a term that's copied from the book are mailed once each. An email names nobody, and at most the post.

### Warnings
- A correction can't be undone. The page says so, and asks once more, before one that takes away served days from before today, and before a move that adds more than 90 days. It gives the number of those days. Other corrections have no second step.
- Canceling records nothing, and keeps what was typed.
- The days are counted when the correction is sent. If their number has changed by the time that it's confirmed, as it may overnight, the page asks again.
- A correction that would be refused gives its reason, with no warning first.

### Moving a handover
- The secretary can move the last day of a term that hasn't ended to a later one, with a reason. It's a correction, so it isn't for a term that they hold or serve. A first day is never moved, and a term never ends sooner.
- A move is refused if the screen showed an outdated last day, or if the holder holds another term on any of the added days.
- The term keeps its first day, its holder, its parts and its arrangements, open or approved, with the days that were agreed.
- A holder who is down in person for the old last day stays on through the new one, wherever they live. It's one longer part, and their rest counts from its new end. They have to be free and rested for just the added days, and their requests for other terms close as if they had been put down for just those.
- If that holder isn't free and rested for the added days, the move is refused with the reason, until the service that's in the way has been given up or corrected.
- A stand-in who is down for the old last day doesn't stay on, since nobody agreed to the added days. Their part and their rest stay as they were, and the same two can arrange the added days as another part, with no rest in between.
- The form says who will stay on, or that the added days will need someone.
- The added days count toward the credit, which waits for the new last day. So a move can leave a term short of a credit that it would have earned.
- The correction gives both last days, under the term's days as they were. The holder, and a stand-in who is down for the old last day, are each mailed once about the move. A request that it closes has its own mail.

### The page
- Every date can be read whole, on any screen from 360 px wide, in both languages.

### Saved data
- The server starts even on rows that break a rule, which only a faulty release could have saved. The secretary can strike them out, but nothing points them out.
