# Is It Converging

A chemistry lab's board for week-long calculations. Once a day, researchers enter each run's step count and error. The board charts them, and labels the run improving, swinging, stalled or unwatched.

- **Board** has every running calculation, with its chart. An improving one says how long it would take at its pace. A card also says if its owner has been asked about it or has defended it, and when. The Asked tally narrows the cards to those that need an answer, and the search looks in the message behind each badge. Requests are private, so a researcher gets all of that only for their own runs.
- **My runs** is the daily round. It reads `3,2e-5` and `0.32D-04` alike, and says what a figure will do before it's saved.
- **Review** shows a group leader which runs have gone longest without a new best. They ask an owner to stop or defend one, and the owner decides.
- **Archive** has the runs that have ended. Each run also has its own screen, with its readings, corrections and history.

When a job is restarted, its owner types the job's own count and marks that reading as *continued* or as a *new attempt*. Charts run along each reading's total, which is its count plus the last count before each restart so far. **A counter is always taken to have begun again from zero,** so if a continued job kept its count, leave the reading unmarked, or its steps are added twice. The label and the pace go by the current attempt, and the best figure by the whole run.

NOTES.md has the rules.

## Starting it

    ADMIN_EMAIL=you@example.com ADMIN_PASSWORD='a long password' stet run --watch

Open http://127.0.0.1:8081, sign in with those, and invite the lab from People, in the menu under your name. Nobody can join uninvited. Until mail is set up, each invitation's link is printed in the terminal. Admins give out roles, and any admin can demote or disable another. That command and the tests need Node 22.15 or later.

    stet prove --thorough
    stet test --thorough --scripts    # also needs Chromium and Python 3

Start reading at share/verdict.stet, which decides the labels. src/state.stet has the rules for saved data, src/access.stet says who may do what, and site/ is the page.

## What's proved, and what's only tested

| Proved | Where that stops, and tests take over |
|-|-|
| Each run that the server sends for the board, My runs, the leader's list or the run's own screen has its saved readings, and the label that NOTES.md gives it | Working out today's date in Finland, and that each screen shows what it was sent |
| The board and the leader's list have just the runs that aren't stopped or converged, and whose owner hasn't left. The archive has just the others | That no run is listed twice, that disabling someone counts as leaving, which runs are in My runs, and the archive's columns |
| The page's test for a new low is the one that the labels go by. Figures count as improving just when one of the last three passes it | That the preview, the chart and the table apply it to the right reading |
| Nothing from before a new attempt counts toward improving, swinging or stalled. A run without restarts is one attempt, whose new lows are its new bests and whose totals are its counts | The pace, the close-up, the shading, the attempt's number, and the count of attempts since the best |
| Days without a new best count from the last reading that beat all the run's earlier ones, or from the start of a run that has none. Neither silence nor a reading that sets no new best holds that count back, and marks alter neither it nor the best. The server gives the list just to leaders and admins, with the highest count first | The order on the page |
| Only its owner can change, stop, resume or delete a run, or add to its history, and it never changes hands. An owner can stop a running calculation whatever has been asked, unless its readings or history have changed since they looked | That signing in finds the right person, and that edits, corrections and resuming are saved as they were asked for |
| Recording, correcting or removing a reading leaves the totals rising and within a trillion, the first reading unmarked, and the dates in order. The function that gives the page its totals follows the rule above. No change puts a date in the future, or a reading before its run's start | The words of each refusal, that each total is shown beside its own reading, and that dates can be mended after the server's clock is set back |
| The check on a new reading accepts it just when the run is still going and has room, its step rises or is a restart's count of 1 or more, it isn't a marked first reading, its total fits, and its date is possible. One that's accepted is saved as it was sent, and leaves every request as it was | Reading a typed figure |
| A correction changes only a reading with the id that it names. A removal takes only a reading that's exactly the one seen, id included, and changes nothing in the others but the next one's mark, which follows NOTES.md | That no id is used twice in a run, that the page sends the right one, and that a fair correction or removal is accepted |
| A stopped run's readings don't change. An owner can delete a run just when it has no reading, request or history, and the page only does so after a yes in a dialog | When the Delete button is offered |
| Recording a restart, changing an earlier reading, a target or a start, stopping and resuming each add to the run's history, which is never rewritten | What the entry says, and that a mark which passes on gets an entry of its own |
| Only a leader asks or withdraws, only the owner answers, and nothing that was said is changed. One request waits at a time, and none on a stopped run | That a fair request, withdrawal or defense is accepted, and who is offered which button |
| Each run that the server sends for a card or for Review has its waiting request or latest defense, with those words and their age in calendar days, just when it's running, that was the last thing said, and the reader is its owner, a leader or an admin. So at any one moment, each of those readers is sent the same, and it's "Asked" just when they're offered a way to answer or withdraw | Working out the dates in Finland, the words on the badge and on Review, the Asked tally, the search, and that an open page keeps up |
| None of the eight queries about runs gives a colleague a different answer because of what was said about someone else's run. Nor does trying to ask about, withdraw, defend, stop or delete that run | That no other reply gives it away. The proof only covers a new query once that's added to src/privacy.stet |

The proofs go by each role's rank in src/roles.stet, so that a researcher doesn't count as a leader is only tested. The rules in src/state.stet are proved of each change, and not of rows that were already saved or come from a backup. The proofs take Stet's store and its page runtime on trust.

Two rules aren't proved, but are checked on every change: only a leader can set someone else's name, and only a leader can mark someone as having left.

Accounts, invitations, mail, the charts, the pace and the rest of the page are only tested. The tests include stale screens, lost replies, crashes, server restarts and a lab that was saved before runs could be restarted. With `--thorough` they run each of four races over 200 times. Nothing checks what a colleague could learn from timing, such as when their open page refreshes.

## Stet's parts
The page uses Stet's look, data_table, dialog, menus, toasts, tooltips, relative_time, avatar and icons. There's no part for charts, so they're drawn here. Three that might fit were left out:
- zoomable would magnify a chart's dots and labels too, where "Close-up" redraws its axes.
- tabs isn't needed, since each section has an address, and the board's tallies are filters that can all be off.
- combobox picks one item, where the board's search narrows the cards.

## Putting it online
Stet's pages are experimental, and `stet doc KNOWN.pages` lists their known bugs.

For a hosting service, run `stet release --verify --target x86_64-linux-gnu` and then `stet deploy docker`, which adds a Dockerfile and out/backup. Ship everything in out/, and give it these settings. `stet doc DEPLOY BACKUPS` has the rest.
- HOST=0.0.0.0 serves other machines, and PORT is 8080 by default. HOSTS lists the names that people call it by, separated by commas, such as notes.example.com or a router's nas.lan or nas.fritz.box. The server refuses any other, apart from an address or a local name such as localhost.
- STET_BEHIND_PROXY=https says that a proxy in front of it handles TLS. With no proxy, as on a local network, set it to `none`. Passwords and cookies then travel unencrypted.
- DATA is the folder that it saves in, which has to be on a disk that lasts. After the first start, set DATA_THERE=1, so that it won't start empty if that disk is missing. Back it up with `out/backup --from FOLDER --to NEW_FOLDER`, and never with cp. A version from before restarts won't open data that this one has saved, so take a backup before upgrading from one.
- ADMIN_EMAIL and ADMIN_PASSWORD add an admin. Use an address that's yours, since its mail can reset the password. If no admin can sign in, a new address adds another.
- SMTP is the mail relay's HOST:PORT, and SMTP_LOGIN is user:password@HOST if it needs a login. MAIL_FROM is the sender's address, and SITE_URL is where a mail's links lead. Nobody can be invited until mail is set up.
