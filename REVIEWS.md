# Reviews

## 2027-01-08, of commit 5d9bb56

I drove the built page in Chromium. Logs below are on the example line, with " / " between their lines. Day and Late are TICKET.md's.

### What I tried

- About 30 odd logs: newest first, over midnight, fractions of a second, quoted CSV, a byte order mark, one line, exactly 24 hours, and the same lines twice.
- 126 random logs, with random answers, splits and joins, then kept, reopened, removed, counted as others and undone. Downtime, breaks, cases, refusals and History's download matched a separate count, and none of 168 suggestions was a late alarm.
- Editing an answered log, a wrong palletizer's tag, double clicks, keys under a dialog, two tabs, full storage and a killed browser.
- History from 320 to 1280 pixels wide, where nothing scrolled sideways. With 15,000 alarms and 500 stoppages, the queue opened in 3 seconds, and an answer took about 1.

### Bugs

Both lose work, and both need an unusual moment. I found none in the figures.

**1. Answering "Replace your line?" can delete a kept shift that another tab has reopened.**
- Input: Keep Day. In Line setup, change the cases an hour to 2000. Press Try a sample shift, and leave its question open. In a second tab, reopen Day from History. Back in the first, press Use the example line.
- Right: Day survives, or she's asked about it. The question speaks only of the line's setup, and README.md says that reopening never loses a shift.
- Seen: The sample takes Day's place in both tabs, with no warning, and History says "No shifts have been kept". Undo in the first tab brings Day back, but after a reload it's gone for good. If the second tab pastes and answers Late instead, that log and its answers go the same way.

**2. A shift that's reopened and kept again drops out of History if the browser is then killed.**
- Input: Keep Day, reopen it, and wait 70 seconds. Change its answer to Changeover and keep it. History shows "Changeover, 10m 00s". Kill the browser about a second later, and open the page again.
- Right: History has Day once, with Changeover. README.md says that after a kill, a shift that was just kept may be open as well, but "History still counts it once, and refuses a second keep". A first keep does behave so.
- Seen, in both of two tries: History says "No shifts have been kept". Day is open, with its old answer of Carton jam. A second keep is accepted, and History then has Carton jam, so the correction that she had kept is lost without a word.

### For the owner to decide

README.md names or allows most of these, but each could hurt a user.

1. **A stop during the overlap still refuses the shift,** which is README.md's open question. Add `13:59:00 PACK ALARM Carton jam / 14:00:00 PAL STOP / 14:02:00 PAL RUN` to both Day and Late, as one panel would export it. Late is refused, though it overlaps by 6 minutes, and she's back to deleting lines by hand. The page's own advice can lead here too. If Day ends stopped, and Late's first RUN is at 14:30, she's told to "add a STOP at 13:58:00", and is then refused for that very second.
2. **A shift that begins stopped can lose that time with no caution.** `13:58:00 PAL NOTE Start / 14:20:00 PAL RESTART failed / 14:30:00 PAL RUN` gives 10 minutes, where the failed restart suggests 32. A first RUN gets a caution, and a first failure doesn't.
3. **Other words for a restart's outcome change the downtime with no caution.** `07:00:00 PAL STOP / 07:01:00 PAL RESTART aborted / 07:30:00 PAL RUN` gives 1 minute and not 30. `07:05:00 PAL RUN after power fail` leaves the palletizer stopped until its next RUN, which added 55 minutes in my log.
4. **Other units for a RATE are taken as cases an hour, with no caution.** After `RATE 40 cases/mins`, a stop of 10 minutes costs 7 cases and not 400.
5. **Other words for waiting give a wrong "Good fit".** `06:59:00 PACK ALARM Carton jam / 06:59:58 PAL ALARM Infeed empty / 07:00:00 PAL STOP` blames the palletizer. `PAL ALARM Waiting for load removal` matches "waiting for load", so the page says that it ran out of cases, and passes over a film break at the wrapper.
6. **A newest-first log with no dates is misread if two lines are 12 hours or more apart.** `18:03:00 PAL NOTE End / 06:00:00 PAL STOP / 05:59:00 PACK ALARM Carton jam / 05:58:00 PAL RUN` becomes a night shift with no stoppage. There are cautions, but none asks for dates. It happens at exactly 12 hours too, where README.md asks for dates only beyond that.
7. **A change of the clocks gets no caution.** On the night that they go forward, a real stop of 10 minutes, from 01:55 to 03:05, costs 1h 10m and 2,100 cases.
8. **"Failed restarts" can be too high.** Joining two stoppages counts the 40-minute run between them as one. Pasting the same lines twice counts one `RESTART failed` as two. The downtime is right in both.
9. **An overlap is in the logged hours twice.** Day and Late cover 16h 03m, and History divides by 16h 09m. At the limit, that makes 8-hour shifts look about 3% better per hour, which can turn "Same" into "Better".

## 2027-01-08, of commit 1989d0b

The code is the same as in the review above, so its two bugs are still open. I drove the built page in Chromium, and looked where that review didn't.

### What I tried

- Suggestions at the edges of their thresholds, and editing a log after a join.
- About 25 odd logs: extra columns, mistyped tags, a 12-hour clock, and two exports pasted together. Also files that were cut short, empty or not UTF-8, odd numbers in Line setup, dates typed a key at a time, and Ctrl+Z in a field.
- 360 random steps of pasting, answering, editing, Line setup, keeping, reopening, removing and "Count as". Each Undo, Redo and reload gave back the right work and History. A tab that was frozen, or returned to by Back, caught up with another's changes.
- Printing to PDF, which had every row for up to 1,096 shifts and causes. History opened in under 2 seconds with that many logs of 100 KB. A stoppage with 3,500 restarts opened in 3 seconds, and moving its Split slider took 4.
- The queue, the Ranking and their dialogs at 320, 390 and 768 pixels wide, where nothing scrolled sideways.

### Bugs

Both are in the suggested cause. I found none in the totals, and no new way to lose a shift.

**1. A palletizer that has been starved for over a minute is said not to be waiting, and is blamed as a "Good fit".**
- Input: `06:00:00 PAL RUN / 06:57:30 PACK ALARM Carton jam / 06:58:30 PAL ALARM Infeed starved / 06:59:59 PAL ALARM Idle timeout / 07:00:00 PAL STOP / 07:09:00 PACK CLEAR / 07:09:50 PAL CLEAR / 07:10:00 PAL RUN / 14:00:00 PAL NOTE End`
- Right: "Case packer: Carton jam". "Infeed starved" has one of the line's phrases, and is on from before the stop until 07:09:50. The jam's timing fits. README.md says that when the palletizer was waiting for one side and a fault there fits, the suggestion is a fault on that side. It gives no limit on how long the wait may have lasted.
- Seen: "Palletizer: Idle timeout", "Good fit", and "The palletizer wasn't waiting for another machine". The chart below shows the starved alarm, and marks the jam "Not what the palletizer waited for". With the starved alarm at 06:59:00 the jam is suggested, and at 06:58:59 it isn't. So a palletizer that idles for over a minute before it stops will be misread in this way each time.
- The wrong side can be blamed too. Put the starved alarm at 06:58:59, and `06:56:30 WRAP ALARM Film low` in place of the timeout. The wrapper is suggested as a "Close call", and "The palletizer gave no reason as it stopped".

**2. Adding the rest of a log undoes her join, and then suggests an alarm from the middle of that stoppage.**
- Input: Paste `06:00:00 PAL RUN / 06:59:00 PACK ALARM Carton jam / 07:00:00 PAL STOP / 07:10:00 PAL RUN / 07:11:00 WRAP ALARM Film break / 07:12:00 PAL STOP / 07:20:00 PAL NOTE Still down`. Join the second stoppage to the first, and confirm Carton jam. In Edit log, add `07:30:00 PAL RUN / 14:00:00 PAL NOTE End`.
- Right: One stoppage of 28m 00s to confirm again, with Carton jam suggested. README.md calls it proved that "An edit never cuts in two a stoppage that she had whole", and says that if a log carries a stoppage on, "the whole of it is asked about again".
- Seen: Two stoppages, with no word that the join has gone. The second has "Film break" as a "Good fit", though that began 11 minutes into the stoppage that she had made. Confirming both ranks the wrapper first, with 18m 00s and 540 cases. It also happens in a reopened shift, when the joined stoppage's last RUN is corrected by one second. Undo brings the join back, but takes the edit away. If the owner wants a changed stoppage to be grouped afresh, then those two sentences are wrong instead.

### For the owner to decide

README.md allows these or leaves them open, but each could hurt a user. None of the first six gets a caution.

1. **A panel that logs its actual speed makes stops cost nothing.** `07:00:00 PAL STOP / 07:00:00 PAL RATE 0 / 07:10:00 PAL RUN / 07:10:00 PAL RATE 1800` loses 10 minutes and 0 cases, where the line's speed gives 300.
2. **A STOP or RUN with a mistyped tag is ignored.** `07:00:00 PLA STOP / 07:10:00 PAL RUN` in a running shift gives no stoppage, and so does `PAL: STOP`. A mistyped RUN made a stop of 5 minutes last 55. An unknown tag is pointed out only on an ALARM line.
3. **`FAULT CLEARED` is read as a new fault.** With `06:50:00 PACK FAULT Carton jam / 06:59:00 PACK FAULT CLEARED Carton jam / 07:00:00 PAL STOP`, the suggestion is "Case packer: CLEARED Carton jam", as a "Good fit".
4. **A column after the text becomes part of the alarm.** In `06:58:00,PACK,ALARM,Carton jam,1002 / 06:58:05,PACK,CLEAR,Carton jam,1003`, the CLEAR clears nothing. So "Carton jam,1002" is a "Good fit" for a stop at 07:00:00, and each such jam is a different cause.
5. **A newest-first log is misread if lines of one second are still oldest first,** as a spreadsheet's sort can leave them. `14:00:00 PAL NOTE End / 07:30:00 PAL RUN / 07:05:00 PAL RUN / 07:05:00 PAL STOP / 07:00:00 PAL STOP / 06:00:00 PAL RUN` gives 5 minutes and not 30. An alarm just after a STOP is likewise taken to be before it, and is suggested.
6. **A log with no line at the shift's start and end inflates the time per hour.** `07:09:00 PACK ALARM Carton jam / 07:10:00 PAL STOP / 07:20:00 PAL RUN` costs 54m 33s per logged hour, where an 8-hour shift gives 1m 15s. The trends go by that figure, so a quiet shift can look worse than a bad one.
7. **History doesn't say that a reopened shift is missing from it.** Its totals just fall until that shift is kept again.
8. **A date far in the future is accepted.** After a shift is kept as 2072-01-05 in place of 2027-01-05, History opens on that shift alone.
9. **Of two files that are dropped together, only the first is read,** and the page doesn't say so.
