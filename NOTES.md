# Notes

## Open questions for the owner
Each has been decided for now, as it says here.
1. **What counts as "alternate up and down"?** Only the last three readings are compared, so the middle one has to be above both of the others, or below both. 1, 2, 3, 2 is swinging. Equal neighbors don't alternate, so 1, 2, 2, 3 is stalled.
2. **How small a change counts?** Any. A run that creeps down by 0.01% a day is improving, as the brief's rule has it, and one that jitters as little is swinging. So an improving run also shows how long its pace would take to reach the target.
3. **When is a run unwatched?** When it has no readings, or its latest is three or more days old. Weekends count. That label replaces the other three, since old figures say little about the run today.
4. **Is "once a day" a limit?** No. A second reading on the same day is accepted, and counts as any other does.
5. **Who stops the runs of someone who has left?** Nobody, since only the owner can. They leave the board while that account is disabled, but aren't marked stopped, and can't be asked about.
6. **Can an owner end a request by loosening the target?** Yes. The run then counts as converged, so it leaves the leader's list and needs no answer. Its history shows the new target, but the leader isn't told. The request could instead wait until it's answered.
7. **How long does a converged run stay in My runs?** For the day that its latest reading is dated. So a mistyped exponent that's entered with an earlier date sends the run straight to the archive, where it can still be corrected. Keeping it for the day of entry would mean saving that day too.

## Rules that must always hold
Who may see and do what:
- A visitor sees nothing. People get in by invitation.
- A researcher sees every run in the lab, with its readings and its history, and changes only their own.
- A group leader is also a researcher. They see which runs have gone longest without a new best, ask owners to stop or defend them, withdraw such requests, and invite and disable researchers.
- An admin can do what a leader can, and gives out roles.
- A request and its answer are seen only by the run's owner, the leaders and the admins. What an owner writes when stopping a run is in its history, for all to read.

Runs and readings:
- Only the owner can mark a run stopped, whatever the leader has asked.
- Only the owner can change a run or its readings, or add to its history, and a run never changes hands.
- Step counts rise with each reading, and dates never go back.
- No reading is given a date in the future, or one before its run started.
- A run can be deleted only if it has never had a reading, a request or an entry in its history.
- A stopped run's readings don't change.
- Nobody changes an earlier reading, moves a target or a start, or stops or resumes a run, without that showing in its history. The history is never rewritten.

Labels:
- A reading sets a new low if it's lower than every earlier one. The first always does, and a tie never does.
- A run is stalled when its last three readings set no new low, unless they alternate up and down, which makes it swinging. If one of them sets a new low, it's improving.
- A run has converged when its latest error is below its target. Being equal isn't enough.
- Keeping quiet about a run never stops its count of days without a new best.

Requests:
- Only a leader can ask or withdraw, and never about their own run, and only the owner can answer.
- A run has at most one request waiting, and a stopped run has none. What has been said is never changed.

## Other rules that a user would notice
- A day is a calendar day in Finland, wherever the reader is.
- If the server's clock is set back, a run may be left with dates in the future. Its owner can still stop it, and can mend those dates, earliest first. Until then it takes no new reading, and may show a negative count of days.
- An error or a target is from 1e-30 to 1e30, so never zero or negative. It may be written as 0.000032, 3.2e-5, 0.32D-04 or 3.2×10^-5. A comma is always a decimal mark.
- A reading is today's unless it's given an earlier date. A run takes up to 1,000 readings, and none once it has converged.
- Days without a new best are counted up to today, from the best reading's date, or from the start of a run that has none.
- An improving run's pace is how fast its best error fell over its last three readings. The days that it needs count from its latest reading.
- An owner can resume a run that they've stopped. One that has converged can't be stopped.
- An owner can correct or remove any reading, even after the run has converged, which may put it back on the board. The history shows what it was before, including its note.
- A leader can ask about any running calculation, whatever its label, and can ask again after an answer. A defense needs a reason, and stopping the run is an answer too. A request needs no answer while the run has converged.
- A request is also mailed to the owner, as a link without the leader's words. Answers and withdrawals aren't mailed, and a mail that's held up or refused is tried again for just as long as its request needs an answer.
