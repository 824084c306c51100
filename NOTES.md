# Notes

## Rules that must always hold
### Serving and resting
- Nobody serves two terms on the same day, and no term is served by two people on the same day.
- Nobody is put down to serve during their rest, or so soon before a term that they have promised that they couldn't rest in between.
- The rest falls on whoever served. The credit goes to the holder, just when the term has ended and more than half of its counted days were served.
- On the day after the end shown for someone's rest, that same term has them neither serving nor resting.
- A resident is shown as free for just those uncovered days on which they're free and rested.
- Settling one part never changes another, and closes just the requests that it makes impossible.

### Agreeing
- An arrangement counts only when the holder, the stand-in and a secretary who is neither have each agreed for themselves, from three accounts. No term that begins on or after the start day gets a stand-in in any other way.
- What was agreed (the term, the people and the dates) never changes afterwards.
- No two arrangements that wait for the secretary share a day of one term.

### The record
- A town's start day never changes.
- No term or service is struck out or cut short, and no term's last day is moved, without a public correction that says what was changed. The exception is that either side may back out before a service begins.
- No account in use is unlinked, and no name in the history changes, without a public record.
- A correction tells only of what happened, and is never changed.
- No day that has already been served is taken away without a warning.
- Moving a handover takes no day from anyone's service.

### Who may do and see what
- Only the secretary changes the roll, the posts, the terms and the rest period.
- Only you say which posts you would cover, and how to reach you.
- Nobody corrects a term that they hold or serve any part of, or copies such a term from the book. Nobody names themselves to a term whose first day has passed.
- Nobody sees the town's records until the secretary has found them on the roll. An account that's unlinked can do no more than a newcomer's, until it's linked or given a role.
- An admin is always left.
- Your phone and your city or neighborhood are seen only by you, the secretary, and someone with whom you have agreed to an arrangement that still stands.
- A request and its notes are seen only by the holder, the stand-in and the secretary.

## Other rules
### Roles
- A **visitor** can only sign in or join. A **newcomer** has an account, and waits to be found on the roll.
- A **member** is on the roll, and sees the roll, the posts, the terms and the history.
- A **resident** is a member who lives in town. They choose posts to cover, offer to stand in, and answer requests.
- A **holder** is a member who was named to a term. If they live abroad they ask residents, and answer offers.
- The **secretary** keeps the records, says who lives in town, lets newcomers in, and approves arrangements. An **admin** does all of that, and gives out roles.

### The roll
- Someone can be on the roll, be named and serve in person with no account. They need one to agree to an arrangement.
- Disabling an account unlinks it. Unlinking takes away its role at once, as the dialog says, and ends the open requests that it had agreed to. Linking or enabling it again brings back neither. Its address is mailed, and the list of corrections gives the person, the secretary and the day, with no email address and no reason.
- Withdrawing an unused invitation is neither mailed nor listed, and nor is disabling an account that isn't linked.
- No two people on the roll, and no two posts, have the same name. A person or a post that is in the records can't be removed.
- A renaming is listed just if the person holds or serves a term, past or to come, or the post has one. Even a changed accent counts. The list gives both names, the secretary and the day, with no reason.

### Terms
- A day is a day in Oaxaca, wherever the reader is. A term includes its first day and its last.
- Several people may hold one post at once.
- A holder who lives in town is put down to serve in person, so has to be free and rested for the whole term, including any days that have passed. One who lives abroad may be named while resting. They need a stand-in, unless they say that they'll come back to serve, for days on which they have rested.
- Someone whose own term still needs a server isn't free to stand in during it.
- The forms for naming and for the book suggest a last day from the post and the first day, and it follows them. One that was typed stays, whatever else is changed, until it's emptied.
- The history marks a term that the secretary copied from the town's book. One that's too late for the book is refused with the start day.

### Rest
- Nobody is named until the rest period has been entered. It is in whole months, and is the same for every post. A rest of two months after June 15 runs through August 15. After a month's last day, or into a month that's too short, it runs to the month's end.
- The town's **start day** is the day on which its rest period was first entered, and is shown beside it. A town that was saved without one gets it at its next naming or copy from the book, and at no other step.
- A new rest period applies to whatever is settled from then on, counting from each person's last day served. A settled term that it leaves short of rest is pointed out to the secretary.
- A short part earns the whole rest, counted from its last day. One person may serve several parts of a term with no rest between them.
- A term's screen and an arrangement's card give **the rest after someone's last part,** and none if the rest period is 0.
- Everywhere else a rest **runs on**: its end counts from a later part of theirs in the same term, if that begins during the rest or on the day after it, and so on. Likewise, "Serving through" runs on across their parts of a term that have no day between them.

### Credit
- A term's days served are added up over everyone who served it, and exactly half earns no credit. All of its days are counted, unless it was under way on the start day. Then the earlier days that nobody is down for are left out.
- Until a term ends, its screen shows how many of its counted days are covered, past or to come. If that wouldn't earn the credit, it says how many more are needed, or that too few uncovered days are left, counting today.
- An ended term that has any day unserved shows its count, even if all of those days were left out, as in "61 of 61 days served".

### Parts
- Asking, offering and serving in person are each for a **part**, from a first day to a last. Its days have to be within the term, today or later, and all uncovered, and its server has to be free and rested for just those days. Anything else is refused with its reason, and never trimmed.
- A term has at most five in-person parts that haven't begun. One that starts today has begun. A holder abroad can give up each separately until then.
- A term's screen lists every uncovered stretch from today on. Candidates are free for all of those days, for some, or for none. Someone who is free for some is shown with each unbroken run, and someone who is free for none with what keeps them from the first stretch. Open requests don't affect who is free.
- Each form starts with its server's longest run, the earliest if there's a tie. Asking and offering are no longer suggested, on the term's screen or the resident's first, once the two have requests open for all of the resident's free days.
- The holder's first screen gives the days that still need someone, unless those are the whole term. It counts those who are free for all and for some separately. A resident's lists each term that they could serve any of, with their days unless those are the whole term.
- The history gives a server's days unless they're the whole term. So does the correction that strikes out a service, unless an older release saved it.

### Arrangements
- A holder may ask several residents who would cover the post, and any resident who is free and rested may offer. The same two people may have several requests open for a term, if those share no day. They can make five a day for it between them, counting those that have ended.
- Someone whose agreement would leave two arrangements waiting for the same day is told that another is waiting, but not whose or for which days.
- A part is **settled** when it's approved, when a holder is put down in person, or when a resident is named. That closes the term's open requests that share a day with it. It also closes the server's open requests to stand in for other terms, if it overlaps their remaining days or leaves no rest between. Each says why it was closed, and striking the term out doesn't bring it back.
- A request that something else is holding up, such as a longer rest period, stays open with a warning. If both sides have agreed, nobody else can agree on its days until it's ended.
- If an arrangement is approved after its part has begun, the service starts on the day of approval. Once its days are over, it can't be approved. Its card gives the days of the service beside those that were agreed, when they differ.
- An approved arrangement **stands** until the last day of its service, which may have been cut short. A request stands until it's ended or its days have passed.
- A phone belongs to the account that saved it. The other side sees it only while that account is the one that agreed, and is still that person's. If someone gets a new account after the approval, it sees the other side's.
- Either side may back out of each part until its service begins. After that only the secretary can end it, with a correction.
- While a stand-in lives abroad and their service hasn't ended, the secretary's and the holder's first screens point that term out. The service stays until someone ends it.

### Corrections
- A secretary or an admin who holds or serves a term isn't offered its corrections, and is told that another has to make them.
- A correction and an approval keep the name that their secretary had on the day, whatever becomes of that account. One that an older release saved without a name keeps the one that it showed at the upgrade.
- A term with an approved stand-in can't be struck out until their service has been.
- The page asks once more just before a correction that takes away served days from before today, or that adds more than 90 days. It gives their number, and says that there's no undo. Canceling records nothing, and keeps what was typed.
- The days are counted when the correction is sent. If their number has changed by the time that it's confirmed, as it may overnight, the page asks again. A correction that would be refused gives its reason, with no warning first.

### Moving a handover
- The secretary can move the last day of a term that hasn't ended to a later one, with a reason. That's a correction, which gives both last days under the term's days as they were.
- A move is refused if the screen showed an outdated last day, or if the holder holds another term on any of the added days.
- Only a holder who is down in person for the old last day stays on, wherever they live, and the form says whether anyone will. Theirs becomes one longer part, and just the added days are settled, so the move is refused with the reason unless they're free and rested for those. Otherwise the added days need someone, and a stand-in can arrange them as another part.
- The added days count toward the credit, which waits for the new last day. So a move can leave a term short of a credit that it would have earned.

### Mail
- People are emailed, in Spanish and English, when they're named, when it's their turn to answer, and when an arrangement or a term of theirs is decided or corrected. Nobody is mailed about their own step. An email names nobody, and at most the post.
- When a holder who lives abroad puts themselves down in person, the other secretaries and admins are mailed, at most once a day for a term.
- When settling a part closes a request, its stand-in is mailed, and so is its holder if it was for another term.
- The holder and the server of a term that's copied from the book are mailed once each. So are the holder of a term that's moved, and a stand-in who is down for its old last day. A request that the move closes has its own mail.

### The page
- Every date can be read whole, on any screen from 360 px wide, in both languages.

### Saved data
- The server starts even on rows that break a rule, which only a faulty release could have saved. The secretary can strike them out, but nothing points them out.
