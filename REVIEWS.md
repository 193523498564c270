# Reviews

## 2027-01-08, of commit 5d9bb56

I drove the built page in Chromium. Logs below are on the example line, with " / " between their lines. Day and Late are TICKET.md's.

### What I tried

- About 30 odd logs: newest first, over midnight, fractions of a second, quoted CSV, a byte order mark, one line, exactly 24 hours, and the same lines twice.
- 126 random logs, with random answers, splits and joins, then kept, reopened, removed, counted as others and undone. Downtime, breaks, cases, refusals and History's download matched a separate count, and none of 168 suggestions was a late alarm.
- Editing an answered log, a wrong palletizer's tag, double clicks, keys under a dialog, two tabs, full storage and a killed browser.
- History from 320 to 1280 pixels wide, where nothing scrolled sideways. With 15,000 alarms and 500 stoppages, the queue opened in 3 seconds, and an answer took about 1.

### Bugs

Both lose work, and both need an unusual moment. I found none in the figures.

**1. Answering "Replace your line?" can delete a kept shift that another tab has reopened.**
- Input: Keep Day. In Line setup, change the cases an hour to 2000. Press Try a sample shift, and leave its question open. In a second tab, reopen Day from History. Back in the first, press Use the example line.
- Right: Day survives, or she's asked about it. The question speaks only of the line's setup, and README.md says that reopening never loses a shift.
- Seen: The sample takes Day's place in both tabs, with no warning, and History says "No shifts have been kept". Undo in the first tab brings Day back, but after a reload it's gone for good. If the second tab pastes and answers Late instead, that log and its answers go the same way.

**2. A shift that's reopened and kept again drops out of History if the browser is then killed.**
- Input: Keep Day, reopen it, and wait 70 seconds. Change its answer to Changeover and keep it. History shows "Changeover, 10m 00s". Kill the browser about a second later, and open the page again.
- Right: History has Day once, with Changeover. README.md says that after a kill, a shift that was just kept may be open as well, but "History still counts it once, and refuses a second keep". A first keep does behave so.
- Seen, in both of two tries: History says "No shifts have been kept". Day is open, with its old answer of Carton jam. A second keep is accepted, and History then has Carton jam, so the correction that she had kept is lost without a word.

### For the owner to decide

README.md names or allows most of these, but each could hurt a user.

1. **A stop during the overlap still refuses the shift,** which is README.md's open question. Add `13:59:00 PACK ALARM Carton jam / 14:00:00 PAL STOP / 14:02:00 PAL RUN` to both Day and Late, as one panel would export it. Late is refused, though it overlaps by 6 minutes, and she's back to deleting lines by hand. The page's own advice can lead here too. If Day ends stopped, and Late's first RUN is at 14:30, she's told to "add a STOP at 13:58:00", and is then refused for that very second.
2. **A shift that begins stopped can lose that time with no caution.** `13:58:00 PAL NOTE Start / 14:20:00 PAL RESTART failed / 14:30:00 PAL RUN` gives 10 minutes, where the failed restart suggests 32. A first RUN gets a caution, and a first failure doesn't.
3. **Other words for a restart's outcome change the downtime with no caution.** `07:00:00 PAL STOP / 07:01:00 PAL RESTART aborted / 07:30:00 PAL RUN` gives 1 minute and not 30. `07:05:00 PAL RUN after power fail` leaves the palletizer stopped until its next RUN, which added 55 minutes in my log.
4. **Other units for a RATE are taken as cases an hour, with no caution.** After `RATE 40 cases/mins`, a stop of 10 minutes costs 7 cases and not 400.
5. **Other words for waiting give a wrong "Good fit".** `06:59:00 PACK ALARM Carton jam / 06:59:58 PAL ALARM Infeed empty / 07:00:00 PAL STOP` blames the palletizer. `PAL ALARM Waiting for load removal` matches "waiting for load", so the page says that it ran out of cases, and passes over a film break at the wrapper.
6. **A newest-first log with no dates is misread if two lines are 12 hours or more apart.** `18:03:00 PAL NOTE End / 06:00:00 PAL STOP / 05:59:00 PACK ALARM Carton jam / 05:58:00 PAL RUN` becomes a night shift with no stoppage. There are cautions, but none asks for dates. It happens at exactly 12 hours too, where README.md asks for dates only beyond that.
7. **A change of the clocks gets no caution.** On the night that they go forward, a real stop of 10 minutes, from 01:55 to 03:05, costs 1h 10m and 2,100 cases.
8. **"Failed restarts" can be too high.** Joining two stoppages counts the 40-minute run between them as one. Pasting the same lines twice counts one `RESTART failed` as two. The downtime is right in both.
9. **An overlap is in the logged hours twice.** Day and Late cover 16h 03m, and History divides by 16h 09m. At the limit, that makes 8-hour shifts look about 3% better per hour, which can turn "Same" into "Better".
