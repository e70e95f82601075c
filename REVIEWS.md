# Reviews

## 2027-01-08, at ba1da2f

I found three small bugs. None loses a reading, gives a wrong label or shows someone what isn't theirs.

### Bugs, worst first

**1. A held-up request mail is never sent if its run leaves the board for a while.**
- Input: the mail relay is down, and a leader asks about a stalled run whose target is 1e-8. Its owner records 1e-9 by mistake, and removes that reading ten minutes later. Then the relay comes back.
- Right answer: one mail to the owner. The request needs an answer again, NOTES.md says that a mail "is tried again for just as long as its request needs an answer", and the leader was told that the owner "will get an email".
- What it did: five hours later no mail had gone, and the request was still waiting. The same happens if the owner is disabled and then enabled ten minutes later. Without either step, the mail goes, even across a server restart.

**2. My runs gives one request two different ages.**
- Input: a leader asks on Monday at 11:00, Finnish time. The owner opens My runs on Wednesday at 01:00.
- Right answer: 2 days in both places. NOTES.md says that "a day is a calendar day in Finland".
- What it did: the request says "1 day ago", and the run's card below it says "Asked 2 days ago".

**3. A long name without spaces pushes Review's buttons out of sight, and widens My runs.**
- Input: a leader asks about a run that's named like a job file, `FeMoco_CASSCF_54e_36o_def2TZVP_DKH2_broken_symmetry_BS7_restart3`. That's 64 of the 80 characters allowed.
- Right answer: the name wraps, as it does on its card.
- What it did: in a window 1280 px wide, Review's table has to be scrolled sideways to reach its buttons, and "Withdraw" is cut to "Wi". At 360 px, the owner's My runs is 617 px wide.

### For the owner to decide
I saw each of these, and each could be what you want. README.md or NOTES.md names the first six.
- **A stalled run can be made to look better.** One new attempt with a far worse error turns it to Improving. So can removing its best reading, which also lowers its days without a new best. Only its history tells a leader why.
- **Loosening the target ends a request.** The run leaves Review, the archive calls it Converged, and the leader isn't told.
- **A mistyped exponent with an earlier date** takes a run straight out of My runs and into the archive.
- **A continued job that kept its count is added twice** if it's marked. Step 400 and then a continued 500 gives a total of 900, without a warning.
- **A colleague's Board says "0 Asked"** while a request is waiting on someone else's run. That's the open question in NOTES.md.
- **An old defense comes back** as the badge when its run is stopped and resumed.
- **The same restart can be recorded twice,** as from two open tabs, where a repeat of an unmarked reading is refused. Step 400 and then a continued 50, twice, gives a total of 500 and not 450. The copy also counts among the last three readings.
- **A typed date can be saved unseen.** Type an earlier date in a reading's form, go to the Board, and press Back. The date is still in the form but folded away, and Record saves it.
- **Anyone can take a colleague's name,** even the leader's, and their runs then appear under it.

### What I tried
- **Labels:** 2,100 random readings and removals on the built server, with ties, restarts and gaps. Labels, marks and days without a new best all matched a separate model of NOTES.md.
- **Callers:** a stranger, a colleague and a leader reaching above their rank, eight requests at once, and a repeated reading across a restart. Also inviting someone twice or once they're disabled, 138 accounts, and other values of ADMIN_EMAIL.
- **Data and mail:** a journal cut in half, which the server refuses to open, a clock set back, and a relay that's down or refuses one address.
- **The page:** odd ways to write figures and counts, a Finnish browser in another time zone, double clicks, lost replies, corrections from two tabs, and dialogs left open while their subject changes. Also deleting without a yes, badges against Review across midnight, CSVs, and 600 random steps.
- **Size:** with ten runs of 1,000 readings and the longest notes, Chromium drew the Board in 3.5 s and Review in 2 s.

## 2027-01-08, a second review, at a68a5d7

I looked where the first review didn't, and found three more bugs. The first keeps the app from being put online as README.md says. The other two are about how a card is drawn.

### Bugs, worst first

**1. The app can't be released, deployed or backed up by README.md's steps.**
- Input: in a fresh clone, `stet release --verify --target x86_64-linux-gnu`, and then `stet deploy docker`.
- Right answer: a release in out/, a Dockerfile and out/backup, as "Putting it online" says.
- What it did: after two minutes, the release ended with "FAILED: 5 errors. Nothing was built." They're unproved guards in src/logbook.stet, at lines 75, 86, 105, 146 and 191. `stet deploy docker` and `stet deploy backup` then refuse, since out/ has no release. So there's no out/backup, which is the only way to back up that README.md allows.
- It failed in two clones, and so does a plain `stet release`. It also fails at 5996658, from before restarts. `stet build` and `stet prove --thorough` pass, and the gate makes no release.

**2. A chart's step labels run together once counts are in the millions.**
- Input: seven daily readings, at steps 1500000, 3000000 and so on up to 10500000. Open the Board in a window 1280 px wide.
- Right answer: labels that can be read, even if there are fewer. That's the spec's week-long run, and counts may go up to a trillion.
- What it did: the card's axis is one string of digits, `150000030000004500000…`, and the last two labels overlap. With counts a tenth as large, they just fit.

**3. A card breaks a long figure in the middle of its "10".**
- Input: record `0.12345678901277D-02`, as pasted from a program's output. Open the Board in a window 1280 px wide.
- Right answer: 1.2345678901277×10⁻³, with the power of ten in one piece, as on the run's own screen.
- What it did: under "Latest", one line says "1.2345678901277×1" and the next "0⁻³". Likewise 1.4285714285714286e-3 gets a second line of "6×10⁻³", which looks like a figure of its own.

### For the owner to decide
I saw each of these, and each could be what you want.
- **A two-digit year is taken as it's typed.** Typing 01/04/27 under Started saves the year 27, without a warning. Until it has a reading, such a run heads Review with some 730,000 days, and its screen says only "started Jan 8, 27" or the like.
- **The app refuses its own way of writing a figure.** Pasting 3.2×10⁻⁵ into Error gives "This must be a figure above zero". NOTES.md promises only 3.2×10^-5.
- **A history goes by the reader's clock.** From Tokyo, a run's history says that it was stopped on Jan 9 at 1:12 AM, while the Archive says Jan 8. NOTES.md has days in Finnish time "wherever the reader is", but doesn't speak of times of day.
- **A leader's open request closes if its run moves to another page of Review.** That takes over 25 runs, and someone else's new best. Nothing is sent, and a notice gives back what was typed.
- **Disabling someone who's invited ends their link for good.** Once they're enabled they still show as Invited, and "Forgot your password?" mails them nothing. They have to be invited again.

### What I tried
All of this was on the built server, with Chromium and a mail relay, apart from the cases under Time, which were scenes.
- **Accounts:** links after disabling, withdrawing and a change of password, odd addresses, and a leader inviting or withdrawing an invited admin. Also two admins removing each other at once, one idempotency key from two people, and a form posted from another site.
- **Sessions:** a session that ends on a private screen where someone else then signs in, and Back or a second tab after signing out. No request's words showed.
- **Forms:** refusals in folded fields, a date half typed, a mark across Back and a reload, and typing during a slow save. Also a defense sent offline, jumping between runs with a dialog open, Review reordering under one, and made-up addresses.
- **Time:** Record pressed offline and left overnight, a restart whose replies were lost for ten minutes, and a Board left open into summer time.
- **Data and mail:** killing the server while four callers recorded restarts, which lost no reading or history entry that was acknowledged. Also line breaks in a mailed name, and missing mail settings.
- **Size and looks:** an Archive of 2,400 runs and a history of 1,000 entries, each drawn in under 0.2 s. Also charts from 1e-30 to 1e29, and six screens at 360 and 768 px.
- **Not tried:** the Docker image, and making or restoring a backup, because of bug 1.
