# Reviews

The ticket "Five faults in the times and the line" has since fixed the three bugs below, and settled what was left for the owner.

## 2027-01-08, after "Put back a pair that isn't ready"

A1 is pair A's first turn, and | is the line. Unless it says otherwise, a session starts at 9:00 with 10 minutes and no changeover, turns are 3:00, and pairs ask before the start.

### Bugs
Both give wrong times and a wrong line, with no warning, after "Played" is undone. Neither loses a turn or changes the order.

**1. A turn that doesn't fit is shown above the line, and the front turn begins before it got there.**
- Input: the list is A1 B1 C1. At 9:02:00 the coach marks C1 played from its menu, by mistake. At 9:02:30 they press Not ready for A1. At 9:02:40 they undo C1's mark.
- Right answer: B1 C1 | A1, with B1 no earlier than 9:02:30. The ticket says that "the new front turn begins no earlier than that moment". A1 couldn't end before 9:11:30, and SPEC.md says that the turns above the line always fit. The program gives this answer if the undo comes before Not ready.
- It did: B1 C1 A1 |, at 9:00, 9:03 and 9:06. So every time is two and a half minutes early, and A is promised a turn. A1 falls below the line only when B1 is marked, at 9:05:30.
- Withdrawing A1 in place of Not ready also leaves B1 at 9:00.

**2. Undoing "Played" doesn't always give a pair back the time that it had.**
- Input: the list is A1 B1 C1 | D1, and A1 is marked played at 9:04. That leaves B1 C1 | D1, at 9:04 and 9:07. At 9:06:00, while B is still skating, the coach marks B1 played by mistake. They mark C1 passed at 9:06:05, undo that at 9:06:10, and undo B1's mark at 9:06:20.
- Right answer: B1 C1 | D1, at 9:04 and 9:07 again. NOTES.md says: "Undoing 'Played' returns the pair to the ice, with the time that they had."
- It did: B1 | C1 D1, with B1 at 9:06:10. C is below the line, though its turn fits.
- Pressing Not ready for C1 at 9:06:10, in place of passing it and undoing that, also leaves B1 at 9:06:10.

### For the owner to decide
The program follows NOTES.md in each of these, but they could hurt.
- **Not ready doesn't move the last pair of a round.** This is the open question in NOTES.md, and it can come up in any session that has second turns. A, B and C each ask for two turns in 15 minutes, and A1 and B1 are played on time, which leaves C1 A2 B2 | C2. Not ready for C1 at 9:06:30 gives C1 A2 | B2 C2. The rinkside still shows C and everyone's time is a turn late, which is what the ticket set out to cure, and the press has pushed B2 below the line. A second press is accepted too, and delays the times again. If the coach has A skate meanwhile, A2 isn't the called turn, so A's skater can withdraw it before it's marked.
- **"Restart the clock" brings back a pair that was just put back,** and its dialog doesn't say so. After the ticket's case 1, it turns B1 C1 D1 | A1 into A1 B1 C1 | D1.
- **A turn that overruns can't be marked played if the next session follows at once.** With A1 B1 C1 played and another session at 9:10, marking D1 played is refused with "Add minutes to the session first", and adding them is refused as an overlap. Unless the later session is moved, the coach has to record a pass, or leave D to be carried as unplayed though it skated.

### What was tried, and found right
- 15,000 random steps on the built server, against a new model written from NOTES.md. They posted, moved, started, finished and canceled sessions, and used requests, marks, undos, Not ready, absences, usual turns and retiring, with 26 kills and restarts. The order, the labels and every refusal matched. The model had no times, which were tried by hand in scenes.
- A visitor, a newcomer and another pair's skater calling the coach's exports; four Not ready presses at once; a call repeated with the same key; and inviting someone twice.
- Odd names, lengths and ids. The only blemish is that a 60-letter name with no spaces makes its own screen wider than a phone.
- In Chromium: double clicks and double taps on Not ready, adding minutes after "Start now", a weekly series across a clock change, and adding and removing usual turns.
- 200 pairs with four usual turns each, over 50 sessions, and 15 of those finished. Listing, putting back and finishing each took under 0.1 s.

## 2027-01-08, a second look at the same code

This looked where the review above didn't, and that one's bugs are still open. Here a session starts at 9:00 with 30 minutes, turns are 3:00, and nine pairs, A to I, each ask for one before the start.

### Bugs

**3. Raising the changeover during a session also charges it to every turn that's already been played.** It gives wrong times and a wrong line, with no warning.
- Input: the session has no changeover, and A1 to F1 are each marked played on time, the last at 9:18. That leaves G1 H1 I1 |, at 9:18, 9:21 and 9:24. The coach then opens "Edit or add minutes", and sets "Seconds between turns" to 60.
- Right answer: G1 H1 I1 |, at 9:19, 9:23 and 9:27 at the latest, so that I1 ends at 9:30. The earlier turns had no gaps, planned or real, and NOTES.md says that the front turn is "on the ice since the last mark". SPEC.md draws the line "where time runs out".
- It did: G1 | H1 I1, with G1 at 9:24. So G is told a time that's five minutes late, and two turns that fit are below the line. Later marks don't mend it. Once G1 is played at 9:22, the list is | H1 I1, with eight minutes left. At 9:26 the rinkside says "Out of time", though I1 still fits.

### For the owner to decide
- **A session that runs ahead of its plan never gets the time back.** With a changeover of 60 seconds from the start, the list ends G1 | H1 I1. If pairs really take 15 seconds to change over, F1 is marked at 9:19:15, and G is still told 9:24, so they may not be there when they're called. G1 is marked at 9:22:30, and the rinkside says "Out of time", though H1 would end at 9:26:30 even after a full changeover. The same goes for music that's stopped early: with no changeover, A1 marked at 9:00:30 leaves B1 at 9:03. A test asks for that, but NOTES.md says that the front turn is on the ice since the last mark, and doesn't say that times never move earlier.
- **A skater can change the called turn's length after skating it.** NOTES.md allows this, but it can get round the rule against withdrawing that turn. In 10 minutes, B1 and C1 are played, and at 9:08:50 A's skater changes A1 from 3:00 to 5:00. It falls below the line, and Played is refused for lack of music time. Unless the coach changes it back or adds minutes, finishing puts A first next time, as left unplayed. Changing a turn to 0:01 instead stops the coach's first press of Played, and after the second, the pair's share shows 0:01.

### What was tried, and found right
- Times and the line, which the model above left out: over 4,000 random steps in scenes, against a new model written from NOTES.md. They used requests, withdrawals, changes of length, marks, undoing "Passed", Not ready, absences, usual turns, changes of minutes and restarts. All matched. They never undid "Played", marked it early or changed the changeover.
- In Chromium, on the built server: double clicks and double taps on Played, Passed and Undo; dragging usual turns, even with a bad length typed; a reload in the middle of a request; and editing a pair as its skater's invitation is withdrawn.
- In scenes: 400 random presses from each of four screens, as a coach and as a skater; the rinkside through an outage and a restart; Played pressed while offline; a request for a pair that has just been marked away; and editing a session as it's started elsewhere.
- The history and the shares after 105 finished sessions, and the tables' pages with 69 pairs.
- An invitation by its mailed link, inviting someone who has already accepted, and ADMIN_EMAIL set to a skater's address, an invited one and a new one.
- A data file that's damaged or missing stops the server, and one that's cut short starts it with the earlier data and a warning in the log. A folder reached through a link works, and a second server on the same folder is refused.
