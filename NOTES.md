# Notes

## Open questions
The brief leaves these open. Each says what the app does today.

- **Is a pair "left unplayed" if it skated once, and only missed its second turn?** That turn is carried too. It goes behind the pairs that missed their first turn, and ahead of new requests. A pair that passed its first turn is treated just like one that played it. So asking for extra turns pays: with room for three turns, three pairs that always ask for two skate in five sessions out of six, and a pair that asks for one skates in three. The alternative is to put only pairs that had no turn at the front, and other carried turns behind the new first turns.
- **May a pair withdraw or change the turn that it's skating?** Yes, until the coach marks it. Their second turn is then their first. So a pair that skates and withdraws before the mark can be listed again ahead of a pair that hasn't skated, and one that withdraws when it's called avoids a pass. The alternative is to leave that turn to the coach.
- **Does a request that never had a chance earn priority?** Yes. One that's made in a session's last seconds is carried to the front of the next. The alternative is to close requests earlier.
- **What if a first turn is asked for while a second is being skated?** It goes to the front and is expected at once, as though the music were stopped. If the coach lets the other pair finish, it may drop below the line. The alternative is a button that says that a turn has begun.
- **Who is "the coach" in a club that has several?** The one who posted the session. Any other coach can take it over without asking, and is then the only one who can mark it. The alternative is to need its coach's consent, or an admin's.
- **Do the minutes run by the clock?** Yes, from the session's start. If the music falls behind, expected times slip and the line moves up. The coach can add minutes.
- **May an outsider tell when the club is busy?** Anyone can join, and an open page hears whenever something is saved, though not what. The alternative is to admit people only by invitation, in share/joining.stet.
- **Can two sessions run at once, on two rinks?** No. A club has one series of sessions, so that "the next session" always means one thing.

## Rules that must always hold

### Who may see and do what
- A visitor sees only the sign-in form.
- Someone who has joined, but isn't in a pair, sees no session, pair or turn.
- A skater in a pair sees every session, list and pair. They request, change and withdraw turns for their own pair only.
- A coach sees all that, and people's email addresses. Only a coach makes pairs, posts sessions, or handles requests for any pair.
- Only a session's own coach changes, cancels or finishes it.
- Only a session's own coach marks a turn played or passed, or takes a mark back.
- An admin is a coach who also gives out roles.

### The list
- No pair's second turn is listed ahead of another pair's first. The same goes for third turns and second ones, and so on.
- Among first turns, pairs left unplayed last time are at the front, in the order in which they were left. The rest go in the order in which they asked.
- The turns above the line always fit the session, along with those already played. With changeovers and by the clock, each is expected to end by the time that the session does.
- A turn that comes to the front, or above the line, needs its whole length from the time that's left, unless it's put back by undoing "Played".
- The line is drawn at the first turn that doesn't fit. A shorter turn never jumps it.
- The music that's marked played never adds up to more than the session's minutes.

### From one session to the next
- Every turn that's still waiting when a session is finished is carried into the next, once.
- A carried turn belongs to the pair that missed it, and no turn ever passes to another pair.
- A turn passed by choice earns no priority. It's never carried, and it counts as that pair's turn.
- A finished session and its turns never change.
- Nobody is in two pairs at once.

## Other rules
- A pair has a name that no other has, and up to two accounts. It may have none, and a coach then makes its requests.
- A run-through is up to 5:00 long, and a session has 5 to 720 minutes. So any one turn fits an empty session.
- A session may leave a changeover between turns, which counts toward the line.
- A session can't be posted or moved so that it's already over, is more than two years away, or overlaps one that isn't finished. If one of a weekly series would be, none is posted.
- "Start now" moves the next session's start to the present, and keeps its minutes.
- A pair can't ask for another turn while it has four waiting in that session, or once the music time is over.
- A turn keeps its place when its music is changed. Withdrawing it gives up that place, even if it was carried.
- The next session's front turn is taken to be on the ice since the last mark, or since it got to the front and above the line if that's later. Times slip only once it's overdue. In any other session, nobody has begun.
- Undoing "Played" puts the pair back on the ice, with the time that they had. After "Passed" is undone, they start afresh.
- Retiring a pair withdraws its waiting turns and frees its skaters. Its past turns stay.
- Turns are marked only once a session has started, and every earlier session has been finished or canceled. They can still be marked after its time is over.
- The coach may mark pairs out of order, even below the line, but each pair's own turns go in order. Only a pair's latest mark can be undone.
- A session can't be moved once a turn is marked, or cut to fewer minutes than have been played.
- Turns are carried when the coach finishes a session, and not when its time runs out. They're listed in the earliest session that isn't finished, and wait if there's none.
- A carried turn doesn't replace one that the pair has already asked for. That one becomes their second turn.
- Only a session with no marks can be canceled. Its own requests are dropped, and turns that were carried into it move on to the next.
- Times are shown in the device's time zone. A weekly series keeps its time of day in the zone of the coach who posted it.
- A pair's share covers the last ten finished sessions, and the history lists the last hundred.
