# Whose Music Plays Next

An ice dance practice list for one club. A coach posts sessions with the minutes available for music, and pairs request run-throughs. First turns come before second turns, a red line shows where time runs out, and everyone sees their expected time change as the coach marks turns played or passed. Pairs take turns in rotation, and one that isn't ready can be put back to the end of its round. Turns that aren't reached are carried into the next session, where a pair that had no turn goes to the front. A pair can keep usual turns, which are asked for in each session for it, and can be marked away, which keeps its carried turns until it's back. There's also a display for the rinkside, and a record of each pair's share.

    ADMIN_EMAIL=you@example.com ADMIN_PASSWORD=… stet run --watch    # http://127.0.0.1:8081
    stet prove --thorough && stet test --thorough --scripts

Both need Node 22.15 or later. Sign in as that admin, who is the first coach, then add pairs and post a session. Skaters join with a mailed code, or are invited, and `stet run` prints the mail. They see nothing until a coach puts them in a pair. Admins give out roles, and can demote or disable each other.

NOTES.md has the rules, and the questions that the brief left open.

## How sure each rule is

**Proved for the list that the server sends,** to a session's screen, the schedule and the rinkside. Start at `board_of` in src/board.stet.
- A coach or a skater in a pair can get any session's list. It has each of that session's turns once and no others, and the earliest unfinished session has the carried turns too, apart from those of pairs that are away from it.
- A pair has no turn on the list of a session that it's away from.
- No pair's second turn is ahead of another pair's first, and so on for later turns, whoever has been put back.
- In an unfinished session, a pair that was left unplayed, and keeps a carried turn, is at the front unless it has been put back: only other such pairs' first turns are ahead of its first. Just those pairs' turns are flagged as left unplayed, apart from any that are late or put back. A waiting turn is flagged as put back just when it's saved as that.
- Each round there takes those pairs by the session that left them and then their place in it, then new pairs in the order of their requests, then the rest by their saved places in the rotation, and then turns that are late or put back, in the order in which that happened. So for the rest, when they asked before the start plays no part, unless two have the same place.
- Once turns can be marked, the first waiting turn is the one that a skater can't withdraw.
- The turns above the line, with those already played, fit the session's minutes. Each has a time within the session, a changeover after the one before, and ends by the time that the session does.
- The front turn begins as early as the music played, the marks, its request, any hold on it and the clock allow. The line is at the first turn that then couldn't end in time.

Times are in whole seconds, and the front turn's may be in the past, since it's taken to be on the ice. A hold keeps it from beginning before it got there. The order of requests and put-backs is that of their ids. The list also relies on these, which are only tested:
- The hold is set when it should be, and to the right time.
- Ids follow the order in which turns were left, asked for or put back, and so say which session was finished earlier.
- Just the turns that are added as a session becomes the next are saved as never late.
- A finished session keeps the order that it had, which also says where a pair was left.
- For data from before there was a rotation, it's filled in correctly as the server starts.
- No two unfinished sessions start at once, so one is the earliest.

**Proved for every change that the server can make** (src/rules.stet), and checked as each is saved.
- Only a session's own coach marks a turn or undoes a mark, and only until it's finished. A turn can't be moved to another session to get round that, and a carried one can only be marked in the next.
- Only a session's own coach puts a pair back, and only until it's finished. That adds, drops, marks and changes no turn.
- Once a session is finished, moved or canceled, no turn is saved as put back in it.
- Only a turn that was waiting when its session was finished is carried, so a passed one never is.
- A carried turn belongs to the pair that missed it, and no turn ever passes to another pair.
- A finished session never changes, and no turn or absence is added to it, changed in it or taken from it.
- Every waiting turn is carried, or is in an unfinished session. Every turn's pair exists.
- Only its pair or a coach requests, changes or withdraws a turn, and only a coach withdraws the one that's being called.
- Only its pair or a coach changes usual turns or absences, and only a coach changes who's away once a session has started.
- Once there's a rotation, only finishing a session changes it.
- Only a coach changes pairs. Only its own coach changes a session, though another may take it over.

**Proved for one action each** (src/closing.stet, src/marks.stet and src/away.stet). Finishing carries every turn that's waiting in the list, with its music, and touches no other. So it leaves a kept turn alone, and it carries nothing new for a pair that's away. It moves each pair that had a turn, whether played or passed, to a place of its own at the back of the rotation, by where its last one was listed, and moves no other pair. Canceling loses no carried turn. Marking saves the mark that was sent, on that turn alone. "Not ready" is accepted only for the turn that's being called, and puts back all of that pair's waiting turns on the list, and no others. Marking a pair away removes only its own waiting requests in those sessions, and taking that back changes no turn and adds no carried one. That a valid change is accepted is only tested, for these and all the others.

**Proved about top-ups** (src/top_up.stet). Given the turns that a pair has, those that are chosen are among its usual ones, and never take it above its usual number of any dance, or above four waiting. Only that limit leaves it short of a dance. Adding them changes no other turn, and adds none for a pair that's away. Taking them back removes just the session's added turns that are waiting. When all this happens, and which title is matched, are only tested.

**Proved about who sees what** (src/privacy.stet and src/access.stet).
- Someone who has joined, but is neither a coach nor in a pair that's still skating, is refused every call about pairs, sessions, turns, usual turns and absences. The refusal doesn't depend on what exists.
- A skater is refused in the same way if they try to change pairs, run a session or mark a turn.

That covers the calls that src/privacy.stet lists. One that's added later can't read those tables without a `Member`, which only a coach or such a skater gets. The proofs trust sign-in to say who is calling. They say nothing of timing, and an open page is told whenever something is saved.

**Checked on every change, but not proved.** The music that's played fits its session. A turn isn't carried twice. Putting a pair back moves no other pair's waiting turn down the list. What a top-up saves doesn't take a pair above its usual number of a dance. Nobody is in two pairs.

**Only tested.** That visitors are refused, that only coaches see accounts and email addresses, which buttons each person is offered, which sessions the schedule and the rinkside show, the history and the shares, who's shown as away and how many turns are kept, that a pair's place as left unplayed is the same after an absence, that a pair's turns keep their own order when it's put back, that another pair has to be waiting for that, the other rules in NOTES.md, two people acting at once, crashes, and everything on the page.

The proofs take Stet's store to work as its authors say, and cover the calls that end without a panic.

## The code

Start at src/turn.stet, src/rotation.stet, src/order.stet and src/lineup.stet. src/state.stet has the tables, which are private to it, src/access.stet says who may read them, src/top_up.stet adds usual turns, src/put_back.stet sends a pair's turns to the back, and src/on_ice.stet keeps track of when the front turn can have begun. src/board_claims.stet, src/rotation_claims.stet and src/privacy.stet are only for proofs. The other files in src/ export what the screens in site/src/ call, and share/ has what both sides need. Run `stet accept` after changing a saved type.

The page uses Stet's look, data table, dialogs, menus, toasts, MultiSelect, icons, and a sortable list for usual turns. It leaves out these parts:
- The data table, for the running order, which has a line across it and mustn't be re-sorted. The sessions that a pair may miss are a plain list too, since each is one label to tap, in date order.
- Sortable lists, for the running order, since the rules set the order, and nobody may drag a turn ahead.
- Tooltips and shortcuts, since it's used by touch at the rinkside.
- Tabs, since each screen has an address, and a coach needs the waiting and the marked turns together.

## Putting it online
Stet's pages are experimental, and `stet doc KNOWN.pages` lists their known bugs.

Back up your data before you upgrade, since an older release may then refuse it. Older data opens with nobody put back, and with no usual turns or absences if it's from before those. If it's from before there was a rotation, upgrade between sessions, because unfinished lists take the new order at once.

For a hosting service, run `stet release --verify --target x86_64-linux-gnu` and then `stet deploy docker`, which adds a Dockerfile and out/backup. Ship everything in out/, and give it these settings. `stet doc DEPLOY BACKUPS` has the rest.
- HOST=0.0.0.0 serves other machines, and PORT is 8080 by default. HOSTS lists the names that people call it by, separated by commas, such as notes.example.com or a router's nas.lan or nas.fritz.box. The server refuses any other, apart from an address or a local name such as localhost.
- STET_BEHIND_PROXY=https says that a proxy in front of it handles TLS. With no proxy, as on a local network, set it to `none`. Passwords and cookies then travel unencrypted.
- DATA is the folder that it saves in, which has to be on a disk that lasts. After the first start, set DATA_THERE=1, so that it won't start empty if that disk is missing. Back it up with `out/backup --from FOLDER --to NEW_FOLDER`, and never with cp.
- ADMIN_EMAIL and ADMIN_PASSWORD add an admin. Use an address that's yours, since its mail can reset the password. If no admin can sign in, a new address adds another.
- SMTP is the mail relay's HOST:PORT, and SMTP_LOGIN is user:password@HOST if it needs a login. MAIL_FROM is the sender's address, and SITE_URL is where a mail's links lead.
