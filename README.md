# Whose Music Plays Next

This is a web app that shares out the music at an ice dance club's practices. Only one pair can skate to its own music at a time, and there's seldom time for everyone. So a coach posts a session with the minutes that are available, pairs ask for turns, and the app puts them in a fair order. Every pair's first turn comes before anyone's second, and a red line shows where time runs out. Turns that aren't reached are carried into the next session, where a pair that had no turn goes to the front.

The coach marks each turn played or passed, and everyone sees their expected time change. A pair that isn't ready can be put back to the end of its round. A pair can keep usual turns, which are asked for in each session for it, and can be marked away, which keeps its carried turns until it's back. There's also a display for the rinkside, and a record of each pair's share. NOTES.md has the rules in full.

## Run a practice

You need Stet, and Node 22.15 or later. Start the server from this folder. It saves the club in data/, and this password is only for trying it out.

    ADMIN_EMAIL=admin@example.com ADMIN_PASSWORD=a-password stet run --watch

1. **Sign in.** Open http://127.0.0.1:8081, and sign in as `admin@example.com` with the password `a-password`. That admin is the club's first coach.
2. **Add pairs.** Go to *Pairs*, and use *Add a pair* to add Ann & Al, Bo & Bea, Cy & Cat and Di & Dev. They need no accounts, since a coach can ask for their turns.
3. **Post a session.** Go to *Sessions*, and press *Post a session*. Name it First practice, have the music start tomorrow at 9:00 AM, give it 10 minutes for music, and press *Post*.
4. **Ask for turns.** Press *Request a turn*, choose a pair, give the length as 3:00, and press *Add to the list*. Do that twice for Ann & Al, and then once each for Bo & Bea, Cy & Cat and Di & Dev.
5. **See the list and the line.** Three turns fit. Ann & Al's second turn is behind every first turn, though they asked for it sooner.

       9:00 AM  Ann & Al
       9:03 AM  Bo & Bea
       9:06 AM  Cy & Cat
       ---- Time runs out at 9:10 AM ----
       –        Di & Dev
       –        Ann & Al   Second turn

6. **Mark turns.** Press *Start now* and then *Start*, so that you needn't wait for tomorrow. Press *Played* for Ann & Al, *Played* for Bo & Bea, and *Passed* for Cy & Cat. A pass uses no time, so Di & Dev move above the line.
7. **Finish.** Suppose that the ice is needed before they can skate. Press *Finish* and then *Finish it*, and the two waiting turns are carried.
8. **See who leads next time.** Post Second practice as in step 3, and ask for a turn of 3:00 for Cy & Cat and then for Bo & Bea. Di & Dev lead, since they had no turn. The others follow by whose last turn was longest ago, and a pass counts as a turn.

       9:00 AM  Di & Dev   Left unplayed last time
       9:03 AM  Ann & Al   Carried over
       9:06 AM  Bo & Bea
       ---- Time runs out at 9:10 AM ----
       –        Cy & Cat

In a real club, skaters ask for their own turns. Anyone may join with a code that's mailed to them, or a coach can invite them from *People*, and `stet run` prints that mail. They see nothing until a coach puts them in a pair. Admins give out roles, and can demote or disable each other.

## Limits

- A club has one series of sessions, which are run in order.
- A session's minutes run by the clock from its start, whether or not music is playing. The coach can add minutes.
- Music that's stopped early counts at its whole length, so the next pair isn't expected any sooner than if all of it had been played.
- A turn can't be marked played beyond the session's minutes, even if the next session leaves no room to add any.

## What's proved, and what's only tested

A rule that's *proved* holds for every input, and one that's *tested* has held for the cases that were tried. This command checks both kinds, and takes a few minutes.

    stet prove --thorough && stet test --thorough --scripts

A pair was *left unplayed* if it has a turn carried from a session in which it had none played or passed. The *rotation* orders pairs by how long ago their latest turn was. The *front* turn is the first that's waiting, and it's the *called* turn once turns can be marked. A session's *own coach* is whoever posted it or took it over, and any coach may take it over.

The proofs are about the server. They take sign-in and Stet's store to work as their authors say, and cover the calls that end without a panic. They say what a change may do, and it's only tested that a valid one is accepted.

### The order

These are proved of the list that's sent to a session's screen, the schedule and the rinkside. The claims start at `board_of` in src/board.stet.
- A coach, or a skater in a pair, can get any session's list. It has each of that session's turns once, and no others. Carried turns are listed in the earliest unfinished session.
- A pair has no turn on the list of a session that it's away from.
- No pair's second turn is ahead of another pair's first, and so on for later turns, even if a pair has been put back.
- In an unfinished session, each round goes in this order:
  1. pairs left unplayed, in the order in which they were left
  2. new pairs, in the order in which they asked
  3. the rest, by the rotation, and not by who asked first
  4. turns that are late or put back, in the order in which that happened
- So pairs left unplayed are at the front, unless they've been put back.
- Just the waiting turns in the first of those groups are labeled as left unplayed, and just those that were put back are labeled as that.

The order is worked out from what the server has recorded. It's only tested that it correctly records:
- the order in which turns were asked for, carried and put back, and in which sessions were finished
- when each turn was asked for, and which usual turns are excused from being late
- the order that a session ended with, which also says where a pair was left
- the rotation, for data from before there was one

It's also only tested that no two unfinished sessions start at once.

### The times and the line

These are proved, with times in whole seconds.
- The turns above the line, with those already played, fit the session's minutes.
- Each of them has a time within the session, a changeover after the one before, and is expected to end by the time that the session does.
- The front turn begins as early as is allowed by the music played, the marks, its request, the clock and the recorded time at which it came to the front.
- It waits for one changeover at most, however many turns have been played.
- The line is at the first turn that then couldn't end in time.

The front turn is taken to be on the ice, so its time may be in the past. Recording when it came to the front, when each mark was made, and the time that undoing "Played" gives back, is only tested. So it's only tested that no turn is expected to begin before it came to the front. If those records are wrong, so are the times, and a turn above the line may not fit the time that's really left.

### Every change

These are proved for every change that the server can make, and are also checked as each is saved. They're in src/rules.stet.
- Only a session's own coach marks a turn, undoes a mark or puts a pair back, and only until it's finished.
- A turn can't be moved to another session to get round that, and a carried one can only be marked in the next.
- Putting a pair back adds, drops, marks and changes no turn. It's forgotten once the session is finished, moved or canceled.
- Only a turn that was waiting when its session was finished is carried, so a passed one never is.
- A carried turn belongs to the pair that missed it, and no turn ever passes to another pair.
- A finished session never changes, and nor do its turns or who was away from it.
- No waiting turn is stranded in a finished or canceled session, and every turn's pair exists.
- Only its pair or a coach requests, changes or withdraws a turn, and only a coach withdraws the called one or changes its length.
- Only its pair or a coach changes usual turns or absences, and only a coach changes who's away once a session has started.
- Once there's a rotation, only finishing a session changes it.
- Only a coach changes pairs. Only its own coach changes a session, apart from taking it over.

### Single actions

Each of these is proved for one action, in src/closing.stet, src/marks.stet or src/away.stet.
- Finishing carries every turn that's waiting on the list, with its music, and changes no other. A pair that's away keeps the turns that it was owed, and gains no more.
- Finishing sends each pair that had a turn, whether played or passed, to the back of the rotation, in the order of their last turns on the list. It moves no other pair.
- Canceling loses no carried turn.
- Marking saves the mark that was chosen, on that turn alone.
- "Not ready" is accepted only for the called turn. It puts back all of that pair's waiting turns on the list, and no others.
- Marking a pair away removes only its own waiting requests in those sessions. Taking that back changes no turn, and adds no carried one.

### Usual turns

A top-up chooses the usual turns that a pair lacks in the next session, and adds them. These are proved of it, in src/top_up.stet.
- Given the turns that a pair has, it chooses only from its usual ones, and never goes above its usual number of any dance, or above four waiting. It chooses fewer only because of that limit of four.
- Adding them changes no other turn, and adds none for a pair that's away.
- Taking them back removes just the session's waiting turns that were recorded as added.

It's only tested that a top-up happens when it should, looks at the right turns, matches the right titles, and then really adds what it chose and records it as added. The same goes for when turns are taken back.

### Who sees what

These are proved in src/privacy.stet and src/access.stet.
- Someone who has joined, but is neither a coach nor in a pair that's still skating, is refused every call about pairs, sessions, turns, usual turns and absences. The refusal doesn't depend on what exists.
- A skater is refused in the same way if they try to change pairs, run a session or mark a turn.

That covers the calls that src/privacy.stet lists, so add each new one there. It says nothing of how long a call takes, and an open page is told whenever something is saved.

### Checked on every change, but not proved

The music that's played fits its session. A turn isn't carried twice. Putting a pair back moves no other pair's waiting turn down the list. What a top-up saves doesn't take a pair above its usual number of a dance. Nobody is in two pairs.

### Only tested

- Visitors are refused, and only coaches see accounts and email addresses.
- Requesting, changing, withdrawing and undoing do what was asked, as do posting and editing a session.
- The schedule and the rinkside show the right sessions, the right turns are shown as yours, and you're offered the right buttons.
- The history and the shares are right, and so is what's shown of who's away and how many turns are kept for them.
- A pair that was left unplayed has the same place after an absence.
- A pair is put back only if another is waiting, and its turns keep their own order on the list.

The other rules in NOTES.md are only tested too, as are two people acting at once, crashes, and everything on the page.

## The code

The server is in src/, the page is in site/src/, and share/ has what both need. Read src/turn.stet first, and then follow a session's list through these files:

1. src/next_session.stet says which session is next, and which turn is at its front and being called.
2. src/session_turns.stet gathers a session's turns, including those that are carried into it.
3. src/rotation.stet puts them in order of priority, and src/order.stet makes that into rounds.
4. src/lineup.stet gives them times and draws the line. src/on_ice.stet tells it when the front turn can have begun.
5. src/board.stet turns all that into what one member sees.

src/state.stet has the tables, which are private to it. src/access.stet says who may read them, and src/rules.stet how they may change. src/top_up.stet adds usual turns, and src/put_back.stet records who was put back. src/board_claims.stet, src/rotation_claims.stet and src/privacy.stet are only for proofs. Most of the other files export what the screens call. AGENTS.md says how to make a change, and where its tests go.

The page uses Stet's look, data table, dialogs, menus, toasts, MultiSelect, icons, and a sortable list for usual turns. It leaves out these parts:
- The data table, for the running order, which has a line across it and mustn't be re-sorted. The sessions that a pair may miss are a plain list too, since each is one label to tap, in date order.
- Sortable lists, for the running order, since the rules set the order, and nobody may drag a turn ahead.
- Tooltips and shortcuts, since it's used by touch at the rinkside.
- Tabs, since each screen has an address, and a coach needs the waiting and the marked turns together.

## Putting it online
Stet's pages are experimental, and `stet doc KNOWN.pages` lists their known bugs.

Back up your data before you upgrade, since an older release may then refuse it. Older data opens with nobody put back, and with no usual turns or absences if it's from before those. If it's from before there was a rotation, upgrade between sessions, because unfinished lists take the new order at once. Older data doesn't say what time a played turn had, so if you upgrade during a session and then undo an earlier Played mark, that turn starts afresh.

For a hosting service, run `stet release --verify --target x86_64-linux-gnu` and then `stet deploy docker`, which adds a Dockerfile and out/backup. Ship everything in out/, and give it these settings. `stet doc DEPLOY BACKUPS` has the rest.
- HOST=0.0.0.0 serves other machines, and PORT is 8080 by default. HOSTS lists the names that people call it by, separated by commas, such as notes.example.com or a router's nas.lan or nas.fritz.box. The server refuses any other, apart from an address or a local name such as localhost.
- STET_BEHIND_PROXY=https says that a proxy in front of it handles TLS. With no proxy, as on a local network, set it to `none`. Passwords and cookies then travel unencrypted.
- DATA is the folder that it saves in, which has to be on a disk that lasts. After the first start, set DATA_THERE=1, so that it won't start empty if that disk is missing. Back it up with `out/backup --from FOLDER --to NEW_FOLDER`, and never with cp.
- ADMIN_EMAIL and ADMIN_PASSWORD add an admin. Use an address that's yours, since its mail can reset the password. If no admin can sign in, a new address adds another.
- SMTP is the mail relay's HOST:PORT, and SMTP_LOGIN is user:password@HOST if it needs a login. MAIL_FROM is the sender's address, and SITE_URL is where a mail's links lead.
