# Is It Converging

This is a board for a chemistry lab whose calculations run for a week or more, until an error figure falls below a target. Once a day, each researcher enters the step count and the error of each of their runs. The board charts those readings, and shows which runs are getting anywhere. The group leader sees which have gone longest without a new best, and can ask their owners to stop or defend them. Only a run's owner can stop it.

A reading sets a *new low* if its error is lower than all those before it. Each running calculation has one of four labels:
- **Improving** means that one of its last three readings set a new low.
- **Swinging** means that none of those three did, and that they go up and down.
- **Stalled** means that none of those three did, and that they don't go up and down.
- **Unwatched** means that it has no readings, or that its latest is three or more days old.

A run leaves the board when its latest error is below its target, when its owner stops it, or when its owner leaves the lab.

## Trying it
You need Stet, and Node 22.15 or later. Start the app from this folder:

    ADMIN_EMAIL=you@example.com ADMIN_PASSWORD='a long password' stet run

1. **Sign in.** When it says that it's listening, open http://127.0.0.1:8080, and sign in with that address and password. You're an admin, who can do all that a group leader can.
2. **Invite a researcher,** since nobody can join uninvited. Choose People from the menu under your name. Enter `Aino` and `aino@example.com`, and press Invite. No mail is set up yet, so her link is printed in the terminal.
3. **Become Aino.** Open that link in a private window, so that you stay signed in as the admin in the first. Enter a password such as `another long password`, and press "Set password". Then press "Sign in with it", and sign in as aino@example.com.
4. **Add a run.** Press "New run", enter `Ozone` as its name and `1e-8` as its target error, and press "Add to the board".
5. **Record its readings.** Go to My runs, and enter each of these rows, pressing Record after each. You would usually enter one a day.

   | Step count | Error | The card then says |
   |-|-|-|
   | 100 | 1e-3 | Improving |
   | 200 | 4e-3 | Improving |
   | 300 | 2e-3 | Improving |
   | 400 | 3e-3 | Swinging |

   The run is swinging because its last three readings go down and up, and none of them beats the first.
6. **Ask about it as a leader.** In the first window, go to Review, and press "Ask the owner" beside Ozone. Write `Is it stuck?`, and press "Send the request". Review now says "Waiting". In Aino's window, My runs says "Ozone needs your answer", and offers "Defend it" and "Stop it".

What you've entered is saved in the folder data/.

## The screens
- **Board** has a card for every running calculation, with its chart. An improving one says how long it would take at its pace. A card also has a badge if its owner has been asked about it or has defended it. The Asked tally narrows the cards to those that need an answer, and the search looks in the message behind each badge. Requests are private, so a researcher gets all of that only for their own runs.
- **My runs** is the daily round. It reads `3,2e-5` and `0.32D-04` alike, and says what a figure will do before it's saved.
- **Review** shows a group leader which runs have gone longest without a new best.
- **Archive** has the runs that have left the board.
- **People** is where leaders invite and disable researchers. Admins also give out roles there, and any admin can demote or disable another.

Each run also has its own screen, with its readings, corrections and history.

## When a job is restarted
Its owner types the job's own count, and marks that reading as *continued* or as a *new attempt*. A new attempt has new lows of its own, so the label and the pace go by the current attempt. The best figure goes by the whole run. Charts run along each reading's total, which is its count plus the last count before each restart so far.

NOTES.md has the exact rules.

## What's proved, and what's only tested
A proof covers every input, where a test covers only those that it tries. The proofs are about what the server saves and sends, and about the rules that the page shares with it. They take Stet's store and its page runtime on trust. The rules for saved data are proved of each change, but not of rows that were already saved or that come from a backup.

Many of the proofs rely on four things that are only tested:
- Each screen shows what it was sent, offers the right buttons, and keeps up while it's open.
- Dates are worked out in Finnish time.
- Signing in finds the right person.
- A researcher's role ranks below a leader's.

### Labels and lists
These are proved:
- Every run that's sent to the Board, My runs, Review or its own screen has its saved readings, and the label that NOTES.md gives it.
- The Board and Review have exactly the runs that aren't stopped or converged, and whose owner hasn't left. The Archive has all the others.
- The page and the labels agree on what a new low is. A run that's still watched and running is improving exactly when one of its last three readings sets one.
- Nothing from before a new attempt counts toward improving, swinging or stalled. A run without restarts is judged as one attempt, and its totals are its counts.
- Days without a new best count from the run's best reading, or from its start if it has no readings. Silence, marks and readings that set no new best never hold that count back, though correcting or removing a reading can.
- Only leaders and admins get Review's list, and it's sent with the highest count first.

These are only tested:
- A run has its owner's name, and isn't listed twice. Disabling someone counts as their leaving.
- My runs has the right runs, the Archive has the right columns, and Review's page keeps the order that it was sent.
- The preview, the chart and the table show the right readings as new lows.
- The pace, the close-up, the shading, the attempt's number and the count of attempts since the best are right.

### Runs and readings
These are proved:
- Only its owner can change, stop, resume or delete a run, or add to its history, and it never changes hands.
- An owner can stop a running calculation whatever has been asked, unless its readings or history have changed since they looked.
- Totals are added up as described above, always rise, and stay within a trillion. The first reading has no mark, and dates never go back. No change puts a date in the future, or a reading before its run's start.
- The check on a new reading passes exactly when the run is still going and has room, the step, mark, total and date follow NOTES.md, and it doesn't repeat the latest reading. No change adds such a repeat.
- A recorded reading is saved as it was sent, and leaves every request as it was.
- A correction changes only the reading whose id it names. A removal takes only the very reading that was seen, and changes nothing in the others but the next one's mark, which follows NOTES.md.
- A stopped run's readings don't change.
- An owner can delete a run exactly when it has no reading, request or history, and the page only does so after a yes in a dialog.
- Recording a restart, changing a saved reading, a target or a start, stopping and resuming each add to the run's history, which is never rewritten.

These are only tested:
- Recording goes by that check, and so takes every valid reading and none on a converged run. A typed figure is understood, and each refusal has the right words.
- A valid correction or removal is accepted. Edits, corrections and resuming are saved as they were asked for.
- No reading's id is used twice in a run, and the page sends the right one.
- Each total is shown beside its own reading.
- Dates can be mended after the server's clock is set back.
- An entry in the history says the right thing, and a mark that passes on gets an entry of its own.

### Requests
These are proved:
- Only a leader asks or withdraws, only the owner answers, and nothing that was said is changed. One request waits at a time, and none on a stopped run.
- If the last thing said about a running calculation is a request or a defense, its owner, the leaders and the admins are all sent those words and their age in calendar days. That's the same for a card as for Review. Nobody else is sent one, and no other run has one.
- Each message's age is worked out as a badge's is: in calendar days, and in minutes or hours for its first 24 hours.
- Each try at a request's mail either has the relay accept it, or fails.
- A colleague can't tell what was said about someone else's run, or whether anything was, from any of the eight queries about runs. Nor can they by trying to ask, withdraw, defend, stop or delete. But what an owner writes when stopping a run is in its history for all to read, even if it answers a request.

These are only tested:
- A valid request, withdrawal or defense is accepted, and My runs lists each request that needs an answer.
- My runs and a run's screen are sent the right messages, with those ages.
- Badges, ages and Review are worded rightly, and the Asked tally and the search work.
- A request queues a mail, and one that fails is tried again. None goes after an answer or a withdrawal, while the run is off the board, or a second time when it comes back.
- No other reply gives a request away. A new query is only covered by the proof once it's added to src/privacy.stet.

### The rest
Two rules aren't proved, but are checked on every change: only a leader can set someone else's name, and only a leader can say that someone has left.

Accounts, invitations, other mail, the charts and the rest of the page are only tested. The tests include stale screens, lost replies, crashes, server restarts, the widest names on a phone, and labs that earlier versions saved. With `--thorough` they run each of five races over 200 times. Nothing checks what a colleague could learn from timing, such as when their open page refreshes.

## Putting it online
For a hosting service, run `stet release --verify --target x86_64-linux-gnu` and then `stet deploy docker`, which adds a Dockerfile and out/backup. The second needs tools that some copies of Stet leave out, and without them it says that stet-service-files "isn't beside this stet". The server, out/main, runs without that step. Ship everything in out/, and give it these settings. `stet doc DEPLOY BACKUPS` has the rest.
- HOST=0.0.0.0 serves other machines, and PORT is 8080 by default. HOSTS lists the names that people call it by, separated by commas, such as board.example.com or a router's nas.lan. The server refuses any other, apart from an address or a local name such as localhost.
- STET_BEHIND_PROXY=https says that a proxy in front of it handles TLS. With no proxy, as on a local network, set it to `none`. Passwords and cookies then travel unencrypted.
- DATA is the folder that it saves in, which has to be on a disk that lasts. After the first start, set DATA_THERE=1, so that it won't start empty if that disk is missing.
- ADMIN_EMAIL and ADMIN_PASSWORD add an admin. Use an address that's yours, since its mail can reset the password. If no admin can sign in, a new address adds another.
- SMTP is the mail relay's HOST:PORT, and SMTP_LOGIN is user:password@HOST if it needs a login. MAIL_FROM is the sender's address, and SITE_URL is where a mail's links lead. Nobody can be invited until mail is set up.

### Backing it up
Back up DATA with `out/backup --from FOLDER --to NEW_FOLDER`. If you have no out/backup, stop the server, run `cp -a FOLDER NEW_FOLDER`, and start it again. Never use cp while it's running.

To open a backup, start the server with DATA set to that folder and DATA_THERE=1. It then saves there, so keep another copy. A version from before restarts won't open data that this one has saved, so take a backup before upgrading from one.

### What hasn't been tried
`slow/put_online.py` follows these steps in a fresh clone. The release, the released server, and opening a copy that was made while it was stopped have all been tried that way. These three steps are untried, since they need Docker or tools that the offline copy of Stet lacks:
- `stet deploy docker` hasn't been tried, and nor have its Dockerfile and the image.
- out/backup hasn't been run, so no backup that it made has been opened.
- `--verify` hasn't checked the machine code, so the release ends with "passed, but not verified".

## Known limits
These are faults in the page:
- A card can break a figure of 14 digits or more inside its power of ten. The run's own screen shows it in one piece.
- A card's step labels run together once counts are in the millions.
- If you type a date in a reading's form, leave the screen and press Back, the date comes back folded away, and Record saves it.
- Stet's pages are experimental, and `stet doc KNOWN.pages` lists their known bugs.

These follow from the rules, but may surprise you:
- A restarted job's counter is always taken to have begun again from zero. If a continued job kept its count, leave the reading unmarked, or its steps are added twice.
- A reading that's entered on two devices is saved once, but only the latest reading is compared. A repeat of an earlier one is saved if it follows the other rules, and so is one with the next day's date.
- An owner can turn a stalled run to Improving by starting a new attempt, or by removing its best reading. Only its history tells a leader why.
- A figure can't be pasted as the app prints it, so write 3.2×10⁻⁵ as `3.2e-5`. A two-digit year is saved as it's typed, as the year 27.
- A run's history gives its times by the reader's own time zone, and not by Finland's.
- Anyone can take the same name as a colleague.
- Disabling someone who hasn't accepted their invitation ends their link, so they have to be invited again.

## Working on it
Start reading at share/verdict.stet, which decides the labels. src/state.stet has the rules for saved data, src/access.stet says who may do what, and site/ is the page. AGENTS.md says where the tests are. These commands check a change:

    stet prove --thorough
    stet test --thorough --scripts    # also needs Node, Chromium and Python 3
    slow/put_online.py                # makes a release, which those two don't

`stet run --watch` takes each edit as you make it. It serves the page on port 8081, so change the 8080 in a printed link to that.

The page uses Stet's look, data_table, dialog, menus, toasts, tooltips, avatar and icons. There's no part for charts, so they're drawn here. Four parts that might fit were left out:
- relative_time counts days of 24 hours by the device's clock, so it could disagree with a card about a request's age.
- zoomable would magnify a chart's dots and labels too, where "Close-up" redraws its axes.
- tabs isn't needed, since each section has an address, and the board's tallies are filters that can all be off.
- combobox picks one item, where the board's search narrows the cards.
