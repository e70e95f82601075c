# Is It Converging

A chemistry lab's board for week-long calculations. Once a day, researchers enter each run's step count and error. The board charts them, and labels the run improving, swinging, stalled or unwatched.

- **Board** has every running calculation, with its chart. An improving one says how long it would take at its pace.
- **My runs** is the daily round. It reads `3,2e-5` and `0.32D-04` alike, and says what a figure will do before it's saved.
- **Review** shows a group leader which runs have gone longest without a new best. They ask an owner to stop or defend one, and the owner decides.
- **Archive** has the runs that have ended. Each run also has its own screen, with its readings, corrections and history.

NOTES.md has the rules, and begins with five questions that the brief left open.

## Starting it

    ADMIN_EMAIL=you@example.com ADMIN_PASSWORD='a long password' stet run --watch

Open http://127.0.0.1:8081, sign in with those, and invite the lab from People, in the menu under your name. Nobody can join uninvited. Until mail is set up, each invitation's link is printed in the terminal. Admins give out roles, and any admin can demote or disable another. That command and the tests need Node 22.15 or later.

    stet prove --thorough
    stet test --thorough --scripts    # also needs Chromium and Python 3

Start reading at share/verdict.stet, which decides the labels. src/state.stet has the rules for saved data, src/access.stet says who may do what, and site/ is the page.

## What's proved, and what's only tested

| Proved | Only tested |
|-|-|
| Only its owner can change, stop, resume or delete a run, and it never changes hands | That an owner's changes are saved as they asked |
| Recording, correcting or removing a reading leaves the steps rising and the dates in order | The words of each refusal |
| The check on a new reading accepts it just when the run is still going and has room, its step rises, and its date is possible | Reading a typed figure, and working out today's date in Finland |
| Any series of readings gets the label that NOTES.md gives it, and only a run that was marked stopped is labeled so | That each screen shows that label for that run |
| A stopped run's readings don't change, and a run with a record isn't deleted | |
| Changing an earlier reading, a target or a start, stopping and resuming each add to the run's history, which is never rewritten | What the entry says |
| The server sorts the leader's list by days without a new best and drops nothing, and each silent day adds one to that count | Which runs are on the list, the day that each count starts from, and the order on the page |
| Only a leader asks or withdraws, only the owner answers, and nothing that was said is changed | That only one request waits at a time, and that stopping answers it |
| The two functions that hand out a run's requests do so only for its owner, a leader or an admin | That a colleague can't tell from any reply that one was made |

That no reading is dated in the future, or before its run's start, is checked on every change. Accounts, mail, the archive, the charts, the pace and the rest of the page are only tested. The tests include stale screens, simultaneous calls, lost replies, crashes and restarts.

## Stet's parts
The page uses Stet's look, data_table, dialog, menus, toasts, tooltips, relative_time, avatar and icons. There's no part for charts, so they're drawn here. Three that might fit were left out:
- zoomable would magnify a chart's dots and labels too, where "Close-up" redraws its axes.
- tabs isn't needed, since each section has an address, and the board's tallies are filters that can all be off.
- combobox picks one item, where the board's search narrows the cards.

## Putting it online
Stet's pages are experimental, and `stet doc KNOWN.pages` lists their known bugs.

For a hosting service, run `stet release --verify --target x86_64-linux-gnu` and then `stet deploy docker`, which adds a Dockerfile and out/backup. Ship everything in out/, and give it these settings. `stet doc DEPLOY BACKUPS` has the rest.
- HOST=0.0.0.0 serves other machines, and PORT is 8080 by default. HOSTS lists the names that people call it by, separated by commas, such as notes.example.com or a router's nas.lan or nas.fritz.box. The server refuses any other, apart from an address or a local name such as localhost.
- STET_BEHIND_PROXY=https says that a proxy in front of it handles TLS. With no proxy, as on a local network, set it to `none`. Passwords and cookies then travel unencrypted.
- DATA is the folder that it saves in, which has to be on a disk that lasts. After the first start, set DATA_THERE=1, so that it won't start empty if that disk is missing. Back it up with `out/backup --from FOLDER --to NEW_FOLDER`, and never with cp.
- ADMIN_EMAIL and ADMIN_PASSWORD add an admin. Use an address that's yours, since its mail can reset the password. If no admin can sign in, a new address adds another.
- SMTP is the mail relay's HOST:PORT, and SMTP_LOGIN is user:password@HOST if it needs a login. MAIL_FROM is the sender's address, and SITE_URL is where a mail's links lead.
