# Notes

## Open questions
The brief and its tickets leave this open. It says what the app does today.

- **Does "the time that it had" include a delay from a mark that has since been undone?** Not if that mark was further down the list. In A1 B1 C1, marking C1 played by mistake moves A1 from 9:00 to 9:03. If A1 is then marked played too, and both marks are undone in either order, A1 is at 9:00 again. The alternative is 9:03, which would leave C1 below the line with nothing played.

## Rules that must always hold

### Who may see and do what
- A visitor sees only the sign-in form.
- Someone who has joined, but isn't in a pair, sees no session, pair, turn, usual turn or absence.
- A skater in a pair sees every session, list and pair, with its usual turns and absences. They request, change and withdraw turns, and set usual turns and absences, for their own pair only.
- A coach sees all that, and people's email addresses. Only a coach makes pairs, posts sessions, or handles requests, usual turns and absences for any pair.
- Once a session has started, only a coach changes who's away from it. Any coach may.
- Only a session's own coach changes, cancels or finishes it.
- Only a session's own coach marks a turn played or passed, takes a mark back, or puts a pair back.
- While a session's turns can be marked, only a coach withdraws the first waiting turn on its list, whether that's above or below the line. A skater is told to ask the coach to mark it as passed. They may withdraw any other waiting turn of theirs, even one that they've skated.
- Only a coach changes the length of the turn that's being called, which is that first waiting turn.
- An admin is a coach who also gives out roles.

### The list
- No pair's second turn is listed ahead of another pair's first. The same goes for third turns and second ones, and so on.
- A round is everyone's first turns, or everyone's second turns, and so on. Every round takes the pairs in the same order:
  1. Pairs left unplayed last time, in the order in which they were left, so those from a session that was finished earlier go first. Such a pair had a turn carried, and had none played or passed in the session that it was carried from. It loses this place only by withdrawing all its carried turns.
  2. Pairs that have never had a turn played or passed in a finished session, in the order in which they asked.
  3. The rest, starting with the pair whose latest turn was longest ago.
- A pair's latest turn is its last played or passed turn in a finished session. The session that was finished earlier is longer ago. Within one session, the turn that was listed earlier is, whatever order the coach marked them in.
- But a turn that's asked for at or after its session's start goes to the back of its round, in the order asked. That goes by the start that the session has now. A carried turn is never late, and nor is a usual turn that was added as its session became the next.
- A turn that's put back goes to the back of its round too, even if it was carried or its pair was left unplayed. Late requests and pairs that are put back go there in the order in which that happened.
- Putting a pair back never adds, drops or marks a turn, and never moves another pair's turn down the list.
- Among first turns, a pair that was left unplayed, keeps a carried turn and hasn't been put back is ahead of every pair that wasn't left unplayed.
- Among pairs that have had a turn before, and ask before the start, asking sooner gains nothing.
- The turns above the line always fit the session, along with those already played. With changeovers and by the clock, each is expected to end by the time that the session does.
- A turn that comes to the front, or above the line, needs its whole length from the time that's left, unless it returns by undoing "Played".
- No turn is expected to begin before it first came to the front.
- A changeover that was planned between two played turns never delays a waiting one.
- The line is drawn at the first turn that doesn't fit. A shorter turn never jumps it.
- The music that's marked played never adds up to more than the session's minutes.

### From one session to the next
- Every turn that's still waiting on a session's list when it's finished is carried, once.
- A carried turn belongs to the pair that missed it, and no turn ever passes to another pair.
- A turn passed by choice earns no priority. It's never carried, and it gives the pair the same place in later sessions as playing it.
- Canceling a session changes nobody's place.
- A finished session, its turns, their order and who was away from it never change.
- Nobody is in two pairs at once.

### Usual turns and being away
- A top-up never takes a pair above its usual number of turns of any dance in that session.
- A pair has no turn on the list of a session that it's away from.
- Being away never loses a pair a carried turn or its place as left unplayed, and never earns it either. It leaves the pair's latest turn as it was.

## Other rules
- Anyone may join, and an open page may hear that something was saved, though not what.
- A club has one series of sessions, so that "the next session" always means one thing.
- A session's coach is whoever posted it or took it over, and any coach may take over without asking.
- A session's minutes run by the clock, from its start. If the music falls behind, expected times slip and the line moves up. The coach can add minutes.
- A request in a session's last seconds counts like any other.
- A late first turn goes ahead of a second turn that's being skated, and is expected at once.
- A pair has a name that no other has, and up to two accounts. It may have none, and a coach then makes its requests.
- A run-through is up to 5:00 long, and a session has 5 to 720 minutes. So any one turn fits an empty session.
- A session may leave a changeover between turns, which counts toward the line.
- Once a turn has been played, the front turn is expected one changeover after the later of two moments: the latest Played mark, and the session's start plus the whole lengths of the turns played. Anything else that holds it up can make that later.
- A session can't be posted or moved so that it's already over, is more than two years away, or overlaps one that isn't finished. If one of a weekly series would be, none is posted.
- "Start now" moves the next session's start to the present, and keeps its minutes.
- A pair can't ask for another turn while it has four waiting in that session, or once the music time is over.
- A turn keeps its place when its music is changed. While it's being called, a skater may change its dance and title. If they change its length too, or alone, none of it is saved, and they're told to ask the coach.
- When a turn is withdrawn, the pair's later turns each move up a round. A pair that has never had a turn is placed by the earliest request that it still has.
- A waiting turn is labeled "Put back" if it was, or else "Left unplayed last time" if that's what gave it its place, or else "Carried over" if it was carried. In a finished session and in the totals, "Left unplayed" is any turn that wasn't reached.
- The next session's front turn is taken to be on the ice from the time that the marks allow, or since it got to the front and above the line if that's later. A pass further down the list doesn't hold it up. Times slip only once it's overdue. In any other session, nobody has begun.
- A turn that was at the front and above the line when it was marked played, and returns to the front by an undo, gets back the time that it had. Marks that still stand hold it up, and it slips once it's overdue. Any other turn that an undo brings to the front starts afresh, and so does one that it brings above the line for the first time there.
- When another turn's Played mark is undone, the front turn is no longer held up by it, but never begins before it came to the front.
- Retiring a pair withdraws its waiting and kept turns, clears its usual turns and its absences from unfinished sessions, and frees its skaters. Its past turns and absences stay.
- Turns are marked only once a session has started, and every earlier session has been finished or canceled. They can still be marked after its time is over.
- The coach may mark pairs out of order, even below the line, but each pair's own turns go in order. Only a pair's latest mark can be undone.
- A session can't be moved once a turn is marked, or cut to fewer minutes than have been played.
- Turns are carried when the coach finishes a session, and not when its time runs out. They're listed in the next session, which is the earliest that isn't finished, and wait if there's none.
- A carried turn doesn't replace one that the pair has already asked for. That one becomes their second turn.
- Only a session with no marks can be canceled. Its own requests are dropped, and turns that were carried into it move on to the next.
- Times are shown in the device's time zone. A weekly series keeps its time of day in the zone of the coach who posted it.
- A pair's share covers the last ten finished sessions, and the history lists the last hundred.

### Putting a pair back
- "Not ready" is on the first waiting turn, above or below the line, while turns can be marked and another pair has one waiting. It's refused if that turn is no longer first.
- It puts back all the turns that the pair then has waiting, in their own order. Its marked turns stay where they are, and one that it asks for afterward is an ordinary late request.
- Each goes to the back of its own round, even if that leaves it first. Putting A back in A1 B1 A2 B2 gives B1 A1 B2 A2. In A1 B2 it stays first, the rinkside still shows A, and the coach can mark B2 from its menu.
- The turn that's then at the front begins no earlier than that moment, even if it's the same one. While a put-back turn is first and the last of its round, the coach is told that it can't go further back.
- A pair can be put back again, and there's no undo. A turn stays put back if it's marked and that's undone, or if it's kept while its pair is away and then returns.
- It isn't a mark, so the session can still be moved or canceled, and a turn that isn't reached is carried as any other is.
- A finished session keeps the order that it ended with. Latest turns go by that, and so does the order in which pairs were left unplayed.
- Otherwise it's forgotten once the session is finished, moved or canceled. "Restart the clock" moves a session, so it forgets too, but changing the minutes or taking it over doesn't.

### Usual turns
- A pair keeps up to four usual turns, in order, each with a dance, music title and length. Editing them alters no turn that's already listed.
- Only the next session is topped up with them. Every pair is as a session becomes the next, in the order in which the pairs were added. One pair is when its usual turns are saved, even unchanged, or it stops being away from that session. Moving or lengthening the next session tops nobody up, even if its music time was over when it became the next.
- Each turn that the pair has in the session, carried, requested or marked, stands for one usual turn of the same dance. Those with the same title are matched first, and the rest take the earliest left. Titles are compared as pairs' names are, so capitals and stray spaces don't count.
- The unmatched usual turns are added in order, until four are waiting. Nothing is added for a pair that's away, or once the music time is over.
- An added turn is an ordinary request, made at that moment. If it's withdrawn, it returns only with another top-up.
- A turn that's added as its session becomes the next goes ahead of its pair's late request, which moves back a round.
- If an unfinished session stops being the next, its added turns are taken back, even those whose music was changed.
- A later session's screen says that usual turns are still to come, unless its music time is over.

### Being away
- A pair can be marked away from any unfinished session in which it has no marked turn, and that can be taken back.
- Several sessions can be chosen at once. If one of them is refused, none is changed. Choosing by dates or by weekday goes by the day on which each starts, on the device, and includes both dates.
- The pair's own requests for that session are dropped, after a warning, and new ones are refused. Taking the absence back doesn't restore them.
- Its carried turns are kept, on no list, until a session that it isn't away from is the next.
- A session's screen shows who's away, and the next session's shows how many turns are kept for each. The schedule shows skaters where they're away.
- Moving a session keeps who's away.
