# Whose Music Plays Next

An ice dance practice list for one club. A coach posts sessions with the minutes available for music, and pairs request run-throughs. First turns come before second turns, a red line shows where time runs out, and everyone sees their expected time change as the coach marks turns played or passed. Turns that aren't reached go to the front of the next session. There's also a display for the rinkside, and a record of each pair's share.

    ADMIN_EMAIL=you@example.com ADMIN_PASSWORD=… stet run --watch    # http://127.0.0.1:8081
    stet prove --thorough && stet test --thorough --scripts

Both need Node 22.15 or later. Sign in as that admin, who is the first coach, then add pairs and post a session. Skaters join with a mailed code, or are invited, and `stet run` prints the mail. They see nothing until a coach puts them in a pair. Admins give out roles, and can demote or disable each other.

NOTES.md has the rules, and the questions that the brief left open.

## How sure each rule is

**Proved for the functions that make a list** (src/order.stet and src/lineup.stet). Finding a session's turns, and showing the result, are only tested.
- Each turn is in the order once, and no pair's second turn is ahead of another pair's first.
- The turns above the line, with those already played, fit the session's minutes.
- Given when the front turn begins, the line is at the first turn that doesn't fit. Working out that beginning from the clock is only tested.

**Proved for every change that the server can make** (src/rules.stet).
- Only a session's own coach marks a turn or undoes a mark, and only until it's finished.
- Only a turn that was left waiting is carried, so a passed one never is.
- Only its pair or a coach requests, changes or withdraws a turn.
- Only a coach changes pairs. Only its own coach changes a session, though another may take it over. A finished session's details never change.

**Checked on every change.** The music that's played fits its session. Finishing leaves none of a session's own requests waiting, and carries each unplayed turn once. Nobody is in two pairs.

**Only tested.** That carried turns reach the front of the next session in order, the order of later rounds, who can see what, two people acting at once, crashes, and everything on the page.

## The code

Start at src/turn.stet, src/order.stet and src/lineup.stet. src/state.stet has the tables, which are private to it, and src/access.stet says who may read them. The other files in src/ export what the screens in site/src/ call, and share/ has what both sides need. Run `stet accept` after changing a saved type.

The page uses Stet's look, data table, dialogs, menus, toasts, MultiSelect and icons. It leaves out these parts:
- The data table, for the running order, which has a line across it and mustn't be re-sorted.
- Sortable lists, since the rules set the order, and nobody may drag a turn ahead.
- Tooltips and shortcuts, since it's used by touch at the rinkside.
- Tabs, since each screen has an address, and a coach needs the waiting and the marked turns together.

## Putting it online
Stet's pages are experimental, and `stet doc KNOWN.pages` lists their known bugs.

For a hosting service, run `stet release --verify --target x86_64-linux-gnu` and then `stet deploy docker`, which adds a Dockerfile and out/backup. Ship everything in out/, and give it these settings. `stet doc DEPLOY BACKUPS` has the rest.
- HOST=0.0.0.0 serves other machines, and PORT is 8080 by default. HOSTS lists the names that people call it by, separated by commas, such as notes.example.com or a router's nas.lan or nas.fritz.box. The server refuses any other, apart from an address or a local name such as localhost.
- STET_BEHIND_PROXY=https says that a proxy in front of it handles TLS. With no proxy, as on a local network, set it to `none`. Passwords and cookies then travel unencrypted.
- DATA is the folder that it saves in, which has to be on a disk that lasts. After the first start, set DATA_THERE=1, so that it won't start empty if that disk is missing. Back it up with `out/backup --from FOLDER --to NEW_FOLDER`, and never with cp.
- ADMIN_EMAIL and ADMIN_PASSWORD add an admin. Use an address that's yours, since its mail can reset the password. If no admin can sign in, a new address adds another.
- SMTP is the mail relay's HOST:PORT, and SMTP_LOGIN is user:password@HOST if it needs a login. MAIL_FROM is the sender's address, and SITE_URL is where a mail's links lead.
