# Is It Converging

A chemistry lab's board for week-long calculations. Once a day, researchers enter each run's step count and error. The board charts them, and labels the run improving, swinging, stalled or unwatched.

- **Board** has every running calculation, with its chart. An improving one says how long it would take at its pace. A card also says if its owner has been asked about it or has defended it, and when. The Asked tally narrows the cards to those that need an answer, and the search looks in the message behind each badge. Requests are private, so a researcher gets all of that only for their own runs.
- **My runs** is the daily round. It reads `3,2e-5` and `0.32D-04` alike, and says what a figure will do before it's saved.
- **Review** shows a group leader which runs have gone longest without a new best. They ask an owner to stop or defend one, and the owner decides.
- **Archive** has the runs that have ended. Each run also has its own screen, with its readings, corrections and history.

When a job is restarted, its owner types the job's own count and marks that reading as *continued* or as a *new attempt*. Charts run along each reading's total, which is its count plus the last count before each restart so far. **A counter is always taken to have begun again from zero,** so if a continued job kept its count, leave the reading unmarked, or its steps are added twice. The label and the pace go by the current attempt, and the best figure by the whole run.

A new reading is refused if its step count, error and date all equal those of the run's latest, so one that's entered on two devices is saved once. **Only the latest reading is compared.** A repeat of an earlier one is saved if it follows the other rules, and so is one with the next day's date.

NOTES.md has the rules.

## Starting it

    ADMIN_EMAIL=you@example.com ADMIN_PASSWORD='a long password' stet run --watch

Open http://127.0.0.1:8081, sign in with those, and invite the lab from People, in the menu under your name. Nobody can join uninvited. Until mail is set up, each invitation's link is printed in the terminal. Admins give out roles, and any admin can demote or disable another. That command and the tests need Node 22.15 or later.

    stet prove --thorough
    stet test --thorough --scripts    # also needs Chromium and Python 3
    slow/put_online.py                # makes a release, which those two don't

Start reading at share/verdict.stet, which decides the labels. src/state.stet has the rules for saved data, src/access.stet says who may do what, and site/ is the page.

## What's proved, and what's only tested

The proofs are about what the server saves and sends, and the rules that the page shares with it. Four things that many of them rely on are only tested:
- Each screen shows what it was sent, offers the right buttons, and keeps up while it's open.
- Dates are worked out in Finnish time.
- Signing in finds the right person.
- A researcher's role ranks below a leader's, in src/roles.stet.

| Proved | Only tested |
|-|-|
| Every run sent to the Board, My runs, Review or its own screen has its saved readings, and the label that NOTES.md gives it | That it has its owner's name |
| The Board and Review have exactly the runs that aren't stopped or converged, and whose owner hasn't left. The Archive has all the others | That no run is listed twice, that disabling someone counts as leaving, which runs are in My runs, and the Archive's columns |
| The page and the labels agree on what a new low is. A run that's still watched and running is improving exactly when one of its last three readings sets one | That the preview, the chart and the table mark the right readings |
| Nothing from before a new attempt counts toward improving, swinging or stalled. A run without restarts is judged as one attempt, and its totals are its counts | The pace, the close-up, the shading, the attempt's number, and the count of attempts since the best |
| Days without a new best count from the run's best reading, or from its start if it has no readings. Silence, marks and readings that set no new best never hold that count back, though correcting or removing a reading can. Only leaders and admins get Review's list, with the highest count first | The order on the page |
| Only its owner can change, stop, resume or delete a run, or add to its history, and it never changes hands. An owner can stop a running calculation whatever has been asked, unless its readings or history have changed since they looked | That edits, corrections and resuming are saved as they were asked for |
| Totals are added up as described above, always rise, and stay within a trillion. The first reading has no mark, and dates never go back. No change puts a date in the future, or a reading before its run's start | The words of each refusal, that each total is shown beside its own reading, and that dates can be mended after the server's clock is set back |
| The check on a new reading passes exactly when the run is still going and has room, the step, mark, total and date follow NOTES.md, and it doesn't repeat the latest reading. No change adds such a repeat. A recorded reading is saved as it was sent, and leaves every request as it was | That recording goes by that check, and so takes every valid reading and none on a converged run. Also understanding a typed figure |
| A correction changes only the reading whose id it names. A removal takes only the very reading that was seen, and changes nothing in the others but the next one's mark, which follows NOTES.md | That no id is used twice in a run, that the page sends the right one, and that a valid correction or removal is accepted |
| A stopped run's readings don't change. An owner can delete a run exactly when it has no reading, request or history, and the page only does so after a yes in a dialog | |
| Recording a restart, changing a saved reading, a target or a start, stopping and resuming each add to the run's history, which is never rewritten | What the entry says, and that a mark which passes on gets an entry of its own |
| Only a leader asks or withdraws, only the owner answers, and nothing that was said is changed. One request waits at a time, and none on a stopped run | That a valid request, withdrawal or defense is accepted |
| If the last thing said about a running calculation is a request or a defense, its owner, the leaders and the admins are all sent those words and their age in calendar days. That's the same for a card as for Review. Nobody else is sent one, and no other run has one | The wording of the badge and of Review, the Asked tally and the search. Also that My runs lists each request that needs an answer, and the messages shown there and on a run's screen |
| Each message's age is worked out as a badge's is: in calendar days, and in minutes or hours for its first 24 hours | That My runs and a run's screen are sent those ages, and how the page words them |
| Each try at a request's mail either has the relay accept it, or fails | That a request queues a mail, and that one which fails is tried again. Also that none goes after an answer or a withdrawal, while the run is off the board, or a second time when it comes back |
| A colleague can't tell what was said about someone else's run, or whether anything was, from any of the eight queries about runs. Nor can they by trying to ask, withdraw, defend, stop or delete. But what an owner writes when stopping a run is in its history for all to read, even if it answers a request | That no other reply gives it away. A new query is only covered once it's added to src/privacy.stet |

The rules for saved data, in src/state.stet, are proved of each change. They aren't proved of rows that were already saved or come from a backup. The proofs take Stet's store and its page runtime on trust.

Two rules aren't proved, but are checked on every change: only a leader can set someone else's name, and only a leader can mark someone as having left.

Accounts, invitations, other mail, the charts, the pace and the rest of the page are only tested. The tests include stale screens, lost replies, crashes, server restarts, the widest names on a phone, and labs that earlier versions saved. With `--thorough` they run each of five races over 200 times. Nothing checks what a colleague could learn from timing, such as when their open page refreshes.

## Stet's parts
The page uses Stet's look, data_table, dialog, menus, toasts, tooltips, avatar and icons. There's no part for charts, so they're drawn here. Four that might fit were left out:
- relative_time counts days of 24 hours by the device's clock, so it could disagree with a card about a request's age.
- zoomable would magnify a chart's dots and labels too, where "Close-up" redraws its axes.
- tabs isn't needed, since each section has an address, and the board's tallies are filters that can all be off.
- combobox picks one item, where the board's search narrows the cards.

## Putting it online
Stet's pages are experimental, and `stet doc KNOWN.pages` lists their known bugs.

For a hosting service, run `stet release --verify --target x86_64-linux-gnu` and then `stet deploy docker`, which adds a Dockerfile and out/backup. The second needs tools that some copies of Stet leave out, and without them it says that stet-service-files "isn't beside this stet". The server, out/main, runs without that step. Ship everything in out/, and give it these settings. `stet doc DEPLOY BACKUPS` has the rest.
- HOST=0.0.0.0 serves other machines, and PORT is 8080 by default. HOSTS lists the names that people call it by, separated by commas, such as notes.example.com or a router's nas.lan or nas.fritz.box. The server refuses any other, apart from an address or a local name such as localhost.
- STET_BEHIND_PROXY=https says that a proxy in front of it handles TLS. With no proxy, as on a local network, set it to `none`. Passwords and cookies then travel unencrypted.
- DATA is the folder that it saves in, which has to be on a disk that lasts. After the first start, set DATA_THERE=1, so that it won't start empty if that disk is missing.
- ADMIN_EMAIL and ADMIN_PASSWORD add an admin. Use an address that's yours, since its mail can reset the password. If no admin can sign in, a new address adds another.
- SMTP is the mail relay's HOST:PORT, and SMTP_LOGIN is user:password@HOST if it needs a login. MAIL_FROM is the sender's address, and SITE_URL is where a mail's links lead. Nobody can be invited until mail is set up.

Back up DATA with `out/backup --from FOLDER --to NEW_FOLDER`. If you have no out/backup, stop the server, run `cp -a FOLDER NEW_FOLDER`, and start it again. Never use cp while it's running. To open a backup, start the server with DATA set to that folder and DATA_THERE=1. It then saves there, so keep another copy. A version from before restarts won't open data that this one has saved, so take a backup before upgrading from one.

`slow/put_online.py` follows these steps in a fresh clone. The release, the released server, and opening a copy that was made while it was stopped have all been tried that way. **These are untried,** since they need Docker or tools that the offline copy of Stet lacks:
- `stet deploy docker`, its Dockerfile and the image.
- out/backup, and opening a backup that it made.
- `--verify`'s check of the machine code. The release ends with "passed, but not verified".
