# Notes

These are the rules that must always hold, and then the others that neither SPEC.md nor README.md gives. A1 is pair A's first turn. The *next* session is the earliest that isn't finished, and the *front* turn is the first that's waiting on its list, above or below the line. Once turns can be marked, that turn is *being called*.

## Rules that must always hold

### Who may see and do what
- A visitor sees only the sign-in form.
- Someone who has joined, but isn't in a pair, sees no session, pair, turn, usual turn or absence.
- A skater in a pair sees every session, list and pair, with its usual turns and absences. They request, change and withdraw turns, and set usual turns and absences, for their own pair only.
- A coach sees all that, and people's email addresses. Only a coach makes pairs, posts sessions, or handles requests, usual turns and absences for any pair.
- Once a session has started, only a coach changes who's away from it. Any coach may.
- Only a session's own coach changes, cancels or finishes it, marks a turn played or passed, takes a mark back, or puts a pair back.
- Only a coach withdraws the turn that's being called, or changes its length. A skater who tries is told to ask the coach, and none of their change is saved. They may still change its dance and title.
- An admin is a coach who also gives out roles.

### The list
- No pair's second turn is listed ahead of another pair's first. The same goes for third turns and second ones, and so on.
- A round is everyone's first turns, or everyone's second turns, and so on. Every round takes the pairs in the same order:
  1. Pairs left unplayed last time, in the order in which they were left, so those from a session that was finished earlier go first. Such a pair had a turn carried, and had none played or passed in the session that it was carried from. It loses this place only by withdrawing all its carried turns.
  2. Pairs that have never had a turn played or passed in a finished session, in the order in which they asked.
  3. The rest, starting with the pair whose latest turn was longest ago.
- A pair's latest turn is its last played or passed turn in a finished session. The session that was finished earlier is longer ago. Within one session, the turn that was listed earlier is, whatever order the coach marked them in.
- A turn that's late or put back goes to the back of its own round instead, in the order in which that happened. It does so even if that leaves it first, or if it was carried or its pair was left unplayed. Putting A back in A1 B1 A2 B2 gives B1 A1 B2 A2, and in A1 B2 it stays first.
- A turn is late if it's asked for at or after the start that its session has now. A carried turn is never late, and nor is a usual turn that was added as its session became the next.
- Putting a pair back never adds, drops or marks a turn, and never moves another pair's turn down the list.
- Among first turns, a pair that was left unplayed, keeps a carried turn and hasn't been put back is ahead of every pair that wasn't left unplayed.
- Among pairs that have had a turn before, and ask before the start, asking sooner gains nothing.

### The line
- The turns above the line always fit the session, along with those already played. With changeovers and by the clock, each is expected to end by the time that the session does.
- The line is drawn at the first turn that doesn't fit. A shorter turn never jumps it.
- The music that's marked played never adds up to more than the session's minutes.

### The front turn's time
The front turn is taken to be on the ice, so its time may be in the past. In any session but the next, nobody has begun.
- No turn is expected to begin before it first came to the front.
- A turn that comes to the front, or above the line, starts afresh, so it needs its whole length from the time that's left. That includes a turn that's put back and is still first.
- Only undoing "Played" makes an exception. A turn that was marked played at the front and above the line gets back the time that it had, if the undo returns it to the front. So does one that was on the ice until another turn's mark pushed it below the line.
- A turn that stays at the front keeps its time. If what held it up is eased, as by a shorter changeover, a time that's still to come moves up as far as the present.
- Once a turn has been played, the front turn waits for one changeover after the later of two moments: the latest Played mark, and the session's start plus the whole lengths of the turns played. So a changeover that was planned between two played turns never delays a waiting one.
- A Played mark holds it up only until that mark is undone, and one from further down the list is no part of the time that an undo gives back. A pass further down the list doesn't hold it up at all.
- Otherwise its time slips only once it's overdue, and the line then moves up.

### From one session to the next
- Every turn that's still waiting on a session's list when it's finished is carried, once.
- A carried turn belongs to the pair that missed it, and no turn ever passes to another pair.
- A turn passed by choice earns no priority. It's never carried, and it gives the pair the same place in later sessions as playing it.
- Canceling a session changes nobody's place.
- A finished session, its turns, their order and who was away from it never change.
- Nobody is in two pairs at once.

### Usual turns and being away
- A top-up never takes a pair above its usual number of turns of any dance in that session.
- A pair has no turn on the list of a session that it's away from.
- Being away never loses a pair a carried turn or its place as left unplayed, and never earns it either. It leaves the pair's latest turn as it was.

## Other rules

### Pairs
- A pair has a name that no other has, and up to two accounts. It may have none, and a coach then makes its requests.
- Retiring a pair withdraws its waiting and kept turns, clears its usual turns and its absences from unfinished sessions, and frees its skaters. Its past turns and absences stay.
- A pair's share covers the last ten finished sessions, and the history lists the last hundred.

### Sessions
- A run-through is up to 5:00 long, and a session has 5 to 720 minutes. So any one turn fits an empty session.
- A session may leave a changeover between turns, which counts toward the line.
- A session can't be posted or moved so that it's already over, is more than two years away, or overlaps one that isn't finished. If one of a weekly series would be, none is posted.
- "Start now" moves the next session's start to the present, and keeps its minutes.
- A session can't be moved once a turn is marked, or cut to fewer minutes than have been played.
- Only a session with no marks can be canceled. Its own requests are dropped, and turns that were carried into it move on to the next.
- Times are shown in the device's time zone. A weekly series keeps its time of day in the zone of the coach who posted it.

### Asking, marking and carrying
- A pair can't ask for another turn while it has four waiting in that session, or once the music time is over.
- A turn keeps its place when its music is changed.
- When a turn is withdrawn, the pair's later turns each move up a round. A pair that has never had a turn is placed by the earliest request that it still has.
- A waiting turn is labeled "Put back" if it was, or else "Left unplayed last time" if that's what gave it its place, or else "Carried over" if it was carried. In a finished session and in the totals, "Left unplayed" is any turn that wasn't reached.
- Turns are marked only once a session has started, and every earlier session has been finished or canceled. They can still be marked after its time is over.
- The coach may mark pairs out of order, even below the line, but each pair's own turns go in order. Only a pair's latest mark can be undone.
- Turns are carried when the coach finishes a session, and not when its time runs out. They're listed in the next session, and wait if there's none.
- A carried turn doesn't replace one that the pair has already asked for. That one becomes their second turn.

### Putting a pair back
- "Not ready" is on the turn that's being called, while another pair has one waiting. It's refused if that turn is no longer first.
- It puts back all the turns that the pair then has waiting, in their own order. Its marked turns stay where they are, and one that it asks for afterward is an ordinary late request.
- While a put-back turn is first and the last of its round, the rinkside still shows it, and the coach is told that it can't go further back.
- A pair can be put back again, and there's no undo. A turn stays put back if it's marked and that's undone, or if it's kept while its pair is away and then returns.
- It isn't a mark, so the session can still be moved or canceled, and a turn that isn't reached is carried as any other is.
- A finished session keeps the order that it ended with. Latest turns go by that, and so does the order in which pairs were left unplayed.
- Otherwise it's forgotten once the session is finished, moved or canceled. "Restart the clock" moves a session, so it forgets too, but changing the minutes or taking it over doesn't.

### Usual turns
- A pair keeps up to four usual turns, in order, each with a dance, music title and length. Editing them alters no turn that's already listed.
- Only the next session is topped up with them. Every pair is as a session becomes the next, in the order in which the pairs were added. One pair is when its usual turns are saved, even unchanged, or it stops being away from that session. Nothing else tops a pair up.
- Each turn that the pair has in the session, carried, requested or marked, stands for one usual turn of the same dance. Those with the same title are matched first, and the rest take the earliest left. Titles are compared as pairs' names are, so capitals and stray spaces don't count.
- The unmatched usual turns are added in order, until four are waiting. Nothing is added for a pair that's away, or once the music time is over.
- An added turn is an ordinary request, made at that moment. If it's withdrawn, it returns only with another top-up.
- A turn that's added as its session becomes the next goes ahead of its pair's late request, which moves back a round.
- If an unfinished session stops being the next, its added turns are taken back, even those whose music was changed.
- A later session's screen says that usual turns are still to come, unless its music time is over.

### Being away
- A pair can be marked away from any unfinished session in which it has no marked turn, and that can be taken back.
- Several sessions can be chosen at once. If one of them is refused, none is changed. Choosing by dates or by weekday goes by the day on which each starts, on the device, and includes both dates.
- The pair's own requests for that session are dropped, after a warning, and new ones are refused. Taking the absence back doesn't restore them.
- Its carried turns are kept, on no list, until a session that it isn't away from is the next.
- A session's screen shows who's away, and the next session's shows how many turns are kept for each. The schedule shows skaters where they're away.
- Moving a session keeps who's away.
