# Reviews

## 2027-01-08, at ba1da2f

I found three small bugs. None loses a reading, gives a wrong label or shows someone what isn't theirs.

### Bugs, worst first

**1. A held-up request mail is never sent if its run leaves the board for a while.**
- Input: the mail relay is down, and a leader asks about a stalled run whose target is 1e-8. Its owner records 1e-9 by mistake, and removes that reading ten minutes later. Then the relay comes back.
- Right answer: one mail to the owner. The request needs an answer again, NOTES.md says that a mail "is tried again for just as long as its request needs an answer", and the leader was told that the owner "will get an email".
- What it did: five hours later no mail had gone, and the request was still waiting. The same happens if the owner is disabled and then enabled ten minutes later. Without either step, the mail goes, even across a server restart.

**2. My runs gives one request two different ages.**
- Input: a leader asks on Monday at 11:00, Finnish time. The owner opens My runs on Wednesday at 01:00.
- Right answer: 2 days in both places. NOTES.md says that "a day is a calendar day in Finland".
- What it did: the request says "1 day ago", and the run's card below it says "Asked 2 days ago".

**3. A long name without spaces pushes Review's buttons out of sight, and widens My runs.**
- Input: a leader asks about a run that's named like a job file, `FeMoco_CASSCF_54e_36o_def2TZVP_DKH2_broken_symmetry_BS7_restart3`. That's 64 of the 80 characters allowed.
- Right answer: the name wraps, as it does on its card.
- What it did: in a window 1280 px wide, Review's table has to be scrolled sideways to reach its buttons, and "Withdraw" is cut to "Wi". At 360 px, the owner's My runs is 617 px wide.

### For the owner to decide
I saw each of these, and each could be what you want. README.md or NOTES.md names the first six.
- **A stalled run can be made to look better.** One new attempt with a far worse error turns it to Improving. So can removing its best reading, which also lowers its days without a new best. Only its history tells a leader why.
- **Loosening the target ends a request.** The run leaves Review, the archive calls it Converged, and the leader isn't told.
- **A mistyped exponent with an earlier date** takes a run straight out of My runs and into the archive.
- **A continued job that kept its count is added twice** if it's marked. Step 400 and then a continued 500 gives a total of 900, without a warning.
- **A colleague's Board says "0 Asked"** while a request is waiting on someone else's run. That's the open question in NOTES.md.
- **An old defense comes back** as the badge when its run is stopped and resumed.
- **The same restart can be recorded twice,** as from two open tabs, where a repeat of an unmarked reading is refused. Step 400 and then a continued 50, twice, gives a total of 500 and not 450. The copy also counts among the last three readings.
- **A typed date can be saved unseen.** Type an earlier date in a reading's form, go to the Board, and press Back. The date is still in the form but folded away, and Record saves it.
- **Anyone can take a colleague's name,** even the leader's, and their runs then appear under it.

### What I tried
- **Labels:** 2,100 random readings and removals on the built server, with ties, restarts and gaps. Labels, marks and days without a new best all matched a separate model of NOTES.md.
- **Callers:** a stranger, a colleague and a leader reaching above their rank, eight requests at once, and a repeated reading across a restart. Also inviting someone twice or once they're disabled, 138 accounts, and other values of ADMIN_EMAIL.
- **Data and mail:** a journal cut in half, which the server refuses to open, a clock set back, and a relay that's down or refuses one address.
- **The page:** odd ways to write figures and counts, a Finnish browser in another time zone, double clicks, lost replies, corrections from two tabs, and dialogs left open while their subject changes. Also deleting without a yes, badges against Review across midnight, CSVs, and 600 random steps.
- **Size:** with ten runs of 1,000 readings and the longest notes, Chromium drew the Board in 3.5 s and Review in 2 s.
