# Notes

## Open questions for the owner
None.

## Rules that must always hold
Who may see and do what:
- A visitor sees nothing. People get in only by invitation.
- A researcher sees every run in the lab, with its readings and its history.
- Only its owner can change a run or its readings, add to its history, or mark it stopped, whatever a leader has asked. A run never changes hands.
- A group leader is also a researcher. They see which runs have gone longest without a new best, and invite and disable researchers. An admin can do what a leader can, and gives out roles.
- A request and its answer are seen only by the run's owner, the leaders and the admins, whether on a screen, on a badge, in the Asked tally or through the search. What an owner writes when stopping a run is in its history, for all to read.

Runs and readings:
- A reading may be marked as the first after a restart, which is either continued or a new attempt. A run's first reading has no mark.
- A marked reading's step count is at least 1. Any other's is above the one before.
- A reading's total is its count plus the last count before each restart so far. Totals rise with each reading, and none passes a trillion.
- Dates never go back. No reading is given a date in the future, or one before its run started.
- A reading that's sent twice in a row is saved once: a new one is refused if its step count, error and date all equal the latest one's, whatever their marks and notes. A marked repeat is told that it's already recorded, even if the run has since ended, and an unmarked one that steps must rise. Only a new reading is judged, so two that are alike may stay, or come of a correction or a removal.
- A correction or a removal never reaches another reading than the one that was chosen, however alike they are, and even from a stale screen.
- A stopped run's readings don't change.
- A run can be deleted only if it has never had a reading, a request or an entry in its history.
- Nobody records a restart, changes an earlier reading or its mark, moves a target or a start, or stops or resumes a run, without that showing in its history. The history is never rewritten.

Labels:
- A run begins as attempt 1, and only a new attempt starts another.
- A reading sets a new low if it's lower than every earlier one of its attempt, and a new best if it's lower than every earlier one of the run. An attempt's first always sets a new low, and a tie sets neither.
- A run is stalled when the last three readings of its current attempt set no new low, unless they alternate up and down, which makes it swinging. If one of them sets a new low, it's improving.
- Three readings alternate when the middle one is above both of the others, or below both. So 1, 2, 3, 2 is swinging, and 1, 2, 2, 3 is stalled.
- Any change counts, however small. A run that creeps down by 0.01% a day is improving, and one that jitters as little is swinging.
- A run is unwatched when it has no readings, or its latest is three or more days old. Weekends count. That label replaces improving, swinging and stalled.
- A run has converged when its latest error is below its target. Being equal isn't enough.
- Days without a new best are counted up to today, from the best reading's date, or from the start of a run that has none. Keeping quiet never stops that count, and marks alter neither it nor the best.

Requests:
- Only a leader can ask or withdraw, and never about their own run. Only the owner can answer, by defending the run or stopping it, and a restart is no answer.
- A run has at most one request waiting, and a stopped run has none. What has been said is never changed.
- A request never alters a label, the days without a new best, or the order of the cards or of Review.
- A running calculation's badge goes by the last thing said about it, and never disagrees with Review. A waiting request gives "Asked", and a defense "Defended". After a withdrawal, or a stop that answered the request, there's none. A converged run has none either.
- Every screen gives a message the same age in calendar days. A badge always shows days, while Review, My runs and a run's screen show minutes or hours for the first 24 hours. Ages go by the server's clock, so they keep up on an open screen, and stand still while it's offline.
- An owner whose request needs an answer is mailed about it once, as a link without the leader's words. A mail that's held up or refused is tried again until its request is answered or withdrawn. It waits while the run is off the board, and goes some minutes after the run comes back. Answers and withdrawals aren't mailed.

## Other rules that a user would notice
Days and figures:
- A day is a calendar day in Finland, wherever the reader is.
- If the server's clock is set back, a run may be left with dates in the future. Its owner can still stop it, and can mend those dates, earliest first. Until then it takes no new reading, and may show a negative count of days.
- An error or a target is from 1e-30 to 1e30, so never zero or negative. It may be written as 0.000032, 3.2e-5, 0.32D-04 or 3.2×10^-5. A comma is always a decimal mark.

Runs and readings:
- A reading is today's unless it's given an earlier date, and a day may have several. A run takes up to 1,000 readings, and none once it has converged.
- An owner can resume a run that they've stopped. One that has converged can't be stopped.
- An owner can correct or remove any reading, even after the run has converged, which may put it back on the board. The history shows what it was before, including its note.
- A correction can add, change or clear a mark, if the rules for counts and totals still hold afterwards.
- A removed reading's mark passes to the next reading, if there is one. If that has its own, a new attempt wins over continued. A reading that becomes the run's first loses its mark.
- A converged run stays in My runs for the day that its latest reading is dated. So a mistyped exponent with an earlier date sends it straight to the archive, where it can still be corrected.
- Nobody can stop the runs of someone who has left. They leave the board while that account is disabled, but aren't marked stopped, and can't be asked about.

Requests:
- A leader can ask about any running calculation, whatever its label, and can ask again after an answer. A defense needs a reason.
- A request needs no answer while its run has converged. So an owner can end a request by loosening the target. The history shows the new target, but the leader isn't told.
- A defense keeps its badge until the next request, however old it is. If the run is stopped and resumed meanwhile, the badge comes back.

Screens:
- An improving run's pace is how fast its current attempt's lowest error fell over that attempt's last three readings. The days that it needs count from its latest reading.
- The close-up and the shaded last three go by the current attempt alone. Nothing is shaded until an attempt has four readings, and the table calls its first reading "First".
- A restart is drawn at its marked reading, and no line joins one attempt to the next.
- Each small chart on Review spans at least a factor of ten, and a narrower run is centered in it, on its log scale.
- Review says what an unwatched run with readings was when last seen, and how many attempts were begun after the best reading. An attempt that began with the best reading isn't one of those.
- The Asked tally counts the runs that are waiting for an answer, which count under their labels too. All five tallies follow the search, and only one is on at a time.
- The Board's search looks in a run's name, owner, method and place, and in the message behind its badge, but in no earlier one. Every word has to be found, in any of those.
- A name wraps wherever it's shown, even with no spaces in it. Only the reader's own, in the top bar, is cut short.
