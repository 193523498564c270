# Why the Palletizer Stopped

This page is for the end of a shift at a bottling plant. The palletizer, which stacks the cases, raises a dozen alarms whenever it stops, often because of another machine. The operator pastes in the shift's log, and the page folds it into a short queue of stoppages and suggests a cause for each. She confirms or corrects them, and gets a ranking of causes by lost time and cases. The page has no server, and keeps everything in the browser.

## Work one shift

Start the page with `stet run --watch`, which needs Node 22.15 or later, and open http://127.0.0.1:8080.

1. Paste this log, and press **Find the stoppages**.

   ```
   06:00:00  PAL   RUN
   06:57:36  PACK  ALARM    Carton magazine jam
   06:58:38  PAL   ALARM    Infeed starved
   06:58:40  PAL   STOP
   07:03:40  PAL   RESTART  failed
   07:05:40  PACK  CLEAR    Carton magazine jam
   07:06:40  PAL   RUN
   09:00:00  PAL   STOP
   09:15:00  PAL   RUN
   14:00:00  PAL   NOTE     End of shift
   ```

2. The queue has two stoppages. For the first, the page suggests "Case packer: Carton magazine jam" as a "Good fit". The second is a planned break, and needs no answer. Press **Confirm**.
3. The **Ranking** opens. The palletizer stopped for 23m 00s in all, of which 8m 00s is explained, 0s is unexplained and 15m 00s is planned breaks. It lost 240 cases, all to the jam. You can copy the ranking as a handover note, download it or print it.
4. Press **New shift**, give the day, and press **Keep this shift** to add it to **History**. **Clear this shift** drops it instead.

**Try a sample shift** opens a longer log. For your own plant, give its machines, speed and breaks in **Line setup**, and check its panel against the [limits](#limits). `?` lists the keys. Tab indents in the log's field, so press Escape and then Tab to leave it.

## The rules

### Reading the log

A line has a 24-hour time, a machine's tag, an event and any text, with spaces, tabs, commas, semicolons or bars between. A date such as 2027-01-08 may come first, and the newest line may be at the top. The events are ALARM or FAULT, CLEAR or CLEARED, STOP or STOPPED, RUN or RUNNING or START or RESTART, RATE, and NOTE or INFO or ACK or RESET. A line that can't be read is pointed out, and left out.

The shift runs from the log's first line to its last. A log is refused if that's over 24 hours, or if it never says whether the palletizer is running. An alarm is on until its first CLEAR.

A RUN of the palletizer's, by any of its four names, reports a failure if its text has the whole word "fail" or "failed", in any capitals. A word is a run of letters, so "failsafe" and "failure" don't count. A failure does all that a STOP would.

A RATE gives cases an hour in plain digits, with a separator before any unit. It's multiplied by 60 if all that follows is `cpm`, `cases/min`, `cases/minute`, `cases per min` or `cases per minute`. Any other RATE with the whole word "min", "minute", "cpm" or "bpm" is left out, with advice to give cases an hour. Capitals don't matter in either. A RATE of over 4,294,967,295 cases an hour is left out too.

### Stoppages and what they cost

The palletizer is running until its first STOP or failure. After each, every second until the next run, or the log's end, is downtime. A stop that's over within its own second begins no stoppage, so an alarm just after it can explain the next one.

A run of under 60 seconds, or as many as Line setup gives, is a failed restart. It isn't downtime, and doesn't end its stoppage. Each reported failure counts as a failed restart too, even one that begins its stoppage. But a start and its own failure count once within a stoppage, and once in each part if a split comes between them. A failure is a start's own if it ends that run, or if it's the first within five seconds after the STOP that did, with no start between. Those five seconds include fractions, and a repeated STOP doesn't begin them again.

Stopped time inside a planned break goes to the break, even over midnight or after a fault, and costs no cases. Every other stopped second costs cases at the rate of that moment. Cases are added exactly, and each figure is then rounded to the nearest by itself, so the rows may not add up.

### Suggesting a cause

An alarm says that its machine is *waiting* if its text has one of the line's phrases anywhere, in any capitals. Any other alarm is a *fault* of its own machine. If an alarm has phrases for several sides, the first of these wins. The example line has these phrases:

- For pallets or sheets, it has "no pallet", "no sheet", "waiting for pallet" and "waiting for sheet".
- For room downstream, it has "backed up", "discharge blocked", "outfeed full" and "waiting for wrapper".
- For bottles or cases, it has "starved", "no cases", "waiting for case", "waiting for bottle", "waiting for product" and "waiting for load".

Two kinds of alarm are never suggested, though she can choose them herself:

- One is too late if it's logged after the STOP, even in the same second or after a restart. For a part that's split off, a repeated STOP or a failure in its first second counts as its STOP.
- One is over if it was cleared before the stop by more than its machine's travel time and five seconds. The palletizer, and a machine that isn't in the layout, have no travel time. A wait that's over doesn't count either.

The palletizer's waits say which side to look on. A wait counts if it began in the minute before the stop, or up to 15 minutes before with no downtime between. An older one doesn't, even if it's still on. The palletizer's other alarms, and other machines' waits, are timed from the stop alone.

A fault on that side *fits* if it began at least a quarter of its travel time before the stop, and at most twice that time and a minute before that side's earliest wait. If the palletizer wasn't waiting, its own alarms in the last minute are the ones that fit. If it raised none, a fault on any side may fit, timed from the stop.

The earliest fault that fits is suggested. If the palletizer waited for several sides, that's on the first of them that has one. It's a "Good fit", or a "Close call" if another machine's fault fits too. If none fits, the page offers the next best as "Only a guess", or nothing. A waiting palletizer's own faults never fit, and don't prompt a hint to split.

"Break ran long" is suggested for a stoppage that's mostly a planned break and lost more time after it than before, unless a fault fits or the palletizer had just raised one of its own.

### Answering, splitting and joining

For each stoppage she can **Confirm**, **Choose another**, say that she **Can't tell**, **Split** it, or **Join** it to the last. Its time is unexplained until it has a cause that she has given or confirmed.

After a split, the first part keeps the answer. After a join, the earlier stoppage's answer stands for both, and the later one's is dropped even if the earlier has none. Neither changes any other stoppage. A split at a join undoes it.

The ranking has one row for each cause that cost any time, with the most time first. A machine's total is that of its rows. Causes are one if their tags match and their words differ only in capitals, in spaces at the ends, or in how an accent was typed.

### Editing the log or the line

An edited log is lined up with the old one by date if both have dates, so changing the date asks for every answer again. Otherwise it's lined up by the clock, on the day when the two overlap the most.

An answer is kept just when its stoppage has the same stops and runs, and doesn't now go on for longer at either end, even after a failed restart. Otherwise the whole stoppage is asked about again. A split outlasts an edit even if it has no answer. Raising the seconds that a restart has to run doesn't join an answered stoppage to another, so the later one's suggestion can be an alarm from during the first.

A join's sides are all of its stoppage before it, and all after. The join holds while each side still has some of its stopped time, and takes in any stop between them. Elsewhere, an edit cuts a stoppage only at a run that now holds. A run that already held inside a stoppage counts as a join, as when an older version saved it, or an answer kept it whole after those seconds were lowered.

If the palletizer is given a tag that the log doesn't have, the shift is closed until the tag is put back, and the page asks before another log clears its answers. A reopened shift can't be given such a tag.

### Keeping, reopening and removing

Keeping stores a shift's log, answers, figures and line setup under the day that it began, which she gives if the log has no dates. She's told first if any stoppages are still to confirm.

A shift is refused if it overlaps a kept one by more than 15 minutes, counting the whole seconds that both logs cover. It's also refused if either log lies wholly within the other, however short it is, and even at the very start or end. The refusal names the earliest kept shift in the way, and gives a long overlap's length and the limit. A shift that's refused, or that the browser can't store, stays open with its answers, and History is unchanged.

**Reopen**, which is offered when no shift is open, moves a kept shift back to the queue with its log, date, answers, joins and own setup. Line setup then changes that shift alone, and the plant's setup returns when it's kept or cleared. Keeping it again checks for overlaps, and offers its old date if its log has none. Clearing it drops it from History too. **Remove** asks first, and then drops a kept shift.

### History

History lists the kept shifts dated From to To, inclusive, and ranks them together, with the same totals, note and printing as one shift. A shift over midnight counts whole on its date. Each time that she opens History, it covers the seven days that end on the latest shift's date, and follows that shift until she changes a date.

A second that any of those shifts has as stopped goes to the first to begin that has it, with that shift's answer, rate and breaks. A later shift's stoppage keeps its other seconds, and isn't counted if it has none. The list still gives each shift's own downtime, so History says how much it left out as repeated. A second that three shifts have is left out twice.

A row is named as in the latest of these shifts that has it. It shows its time lost per logged hour, to the nearest second, halves up. Beside that is the same figure for as many days just before From, which are worked out by themselves. The row is "Worse", "Better" or "Same" as the two shown figures compare, or "New" if it cost nothing then. Causes that cost time only then are listed apart, as "Gone". If those days have no logged time, nothing is compared.

**Count as** puts one row, with any causes under it, under another row, whose name stays. Either may be "Gone". That holds for all dates and for shifts kept later, in History alone. If these days have only the causes under a row, it has the name that she chose it by. **Separate** takes out one cause, and leaves any that came along with it.

The download has a line for each stoppage that's counted, oldest first. The line starts at its first counted second, and names the cause as its row does.

### Saving, Undo and tabs

Her work survives a reload, and tabs share it. A log that's pasted on the first screen waits there until it's used or the tab is closed. Undo takes back the last 200 changes of any kind, until the page is reloaded or another tab makes one.

If another tab has changed the log or the line since its form was opened, saving that form asks first. If another tab opens a shift while a question waits that was asked with none open, agreeing leaves that shift alone, and the page says so. "Remove it" still removes a kept shift, unless that's the one that was opened.

Saved stoppages that fit their log come back exactly. If the log turns out to have more downtime, those that haven't changed keep their answers. If a RATE that's now left out was its first or last line, and that moves the shift's start or cuts a stoppage short, every answer is asked for again.

An older version didn't store which seconds a kept stoppage is made of, so those come from its log. If that no longer gives its figures, its lost time is taken to come first, at an even rate, and then its break. A kept shift that can't be read is pointed out and left out, and one whose log can't be read stays in History and can't be reopened.

## Limits

The page has only been tried in Chromium, on made-up logs, and never on a printer. Stet's pages are experimental, and the thresholds for suggestions haven't been tuned on a real line.

Check your panel's log for these, and correct it where they apply. The page gives no warning unless this says so.

- **Only two words report a failure.** `RESTART aborted` is a run, and `RUN after power fail` is a failure.
- **Other units are taken as cases an hour.** That includes `40 cases/m`, `40 cases/mins` and `40 cases/s`.
- **A RATE has to be the normal speed.** If the panel logs `RATE 0` as it stops, that stop costs no cases.
- **The phrases may not be your panel's.** "Infeed empty" blames the palletizer as a "Good fit", and "Waiting for load removal" points upstream. Change them in Line setup. A saved line keeps its own, so if it shows a bare "waiting for", replace its lists with those above.
- **A STOP or RUN with a mistyped tag is ignored,** as with `PLA` or `PAL:`. An unknown tag is pointed out only on an alarm.
- **`FAULT CLEARED` is a new fault,** since an event is one word.
- **A column after the text is part of it.** With a serial number there, a CLEAR clears nothing, and each alarm is a different cause.
- **A shift that begins stopped needs a STOP at its start.** The page cautions if the palletizer's first sign is a later RUN, but not if it's a failed restart.
- **Times are taken as they're written.** When the clocks go forward, a stop from 01:55 to 03:05 costs 1h 10m.
- **Lines that are over 12 hours apart need dates.** The page says so only if the oldest line is first. With the newest first, a gap of exactly 12 hours is misread too.
- **A newest-first log has to be newest first within each second.** A spreadsheet's sort may not leave it so, and then a STOP and a RUN, or an alarm, change places.
- **The log needs a line at the shift's start and end.** Otherwise its logged time is short, and its time lost per hour is too high.

The page itself has these limits:

- "Failed restarts" can be too high. The run between two joined stoppages counts as one, however long it is, and a failure that's pasted twice counts twice.
- An overlap is in the logged hours of both shifts. That can make 8-hour shifts look up to about 3% better per hour.
- History doesn't say that a reopened shift is missing from its totals.
- A date far in the future is accepted, and History then opens on that shift.
- Of several files that are dropped together, only the first is read.
- Kept shifts are in this browser alone, and go if its data for the site is cleared.
- A killed browser can forget a minute of changes to the open shift. A shift that was just kept may then be open too, as it may if the tab closes during a keep. History still has it once, as last kept. Keeping the old copy is refused, and clearing it leaves History alone.

## What's proved, and what's only tested

`stet prove` proves the claims, and `stet test` runs the tests, some of which need Chromium. The proofs begin once the log's text has been read, and end with the figures and the cause that the page is given to show. None covers a calculation that crashes. The files with the claims are in brackets, and promises.stet joins them up.

These must always hold, and are proved:

- **Every stopped second belongs to exactly one cause, a planned break or the unexplained total** (timeline.stet, queue.stet, ledger.stet).
- **An alarm that began after a stoppage is never suggested as its original cause,** even after a split or a join (diagnose.stet, reviews.stet).
- **Splitting or joining never changes the total downtime,** or the total of cases lost (queue.stet).
- **History counts every stopped second of its shifts exactly once** (periods.stet, repeats.stet, history.stet). Finding the seconds of a shift that an older version kept is only tested.
- **"Count as" never changes any of the five totals** (history.stet).

These must always hold too, and are only tested. The tests of keeping include two tabs, full storage and lost saves.

- **A kept shift's figures never change unless she reopens it.**
- **No shift is ever doubled, and no kept one is lost unless she removes it, clears it or undoes the keep.**
- **Keep always obeys the check for overlaps, and a refusal changes nothing.** The check itself is proved.

Of the other rules, each subject has some that are proved and some that are only tested:

| Subject | These are proved | These are only tested |
|-|-|-|
| The log | Which logs are refused, and when each alarm is on (timeline.stet). | Reading its text, including failures, units, days and the order of lines with the same time. |
| Costs | Which seconds are downtime or a break, and the cases that they cost (timeline.stet, reviews.stet). | The count of failed restarts. |
| Suggestions | Which waits count, that an alarm that's over isn't suggested, that the earliest fit on its side is, and when that's a "Good fit". Also that waiting takes a phrase, that no phrase is missed, and that a break is blamed only if more was lost after it (diagnose.stet, layout.stet, reviews.stet). | The choice among several sides or phrases, the suggestion when no fault fits, "Close call" against "Only a guess", the hints, the example's phrases, and looking up a machine by its tag. |
| Answers | What a split or a join does to them. Each row's figures, the order by time, and a machine's total (queue.stet, ranking.stet). | Which spellings are one cause, a cause's name, ties, and the order "By cases". |
| Edits | Which answers and joins are kept, and where a stoppage may be cut. Saved stoppages that fit come back, and no saved answer moves to another stoppage (carrying.stet). | The day that an undated log is lined up on, unanswered splits, that nothing more is joined than has to be, an older version's joins, and which answers are kept if the saved stoppages don't fit. |
| Keeping | The check for overlaps, and that a kept shift has all of its queue's time and cases. It reopens with its stoppages, answers and joins, if its log still reads the same (overlaps.stet, kept.stet). | Working out a shift's start and end, and what a refusal says. |
| History | Which shifts and earlier days it covers, each row's figures, what "Count as" and "Separate" move, the rounding per hour, and "Gone" (periods.stet, history.stet, links.stet, trends.stet). | Its first dates, its rows' names, its logged and repeated time, the other trends, and its download. |

Everything that the page draws, saves, prints and exports is only tested, as is its handing the right things to the rules. Speed was measured by hand: with 15,000 alarms an answer takes about half a second, and History opens on 1,096 kept shifts in less. A real kill of the browser was tried by hand on an earlier version.

## The code

The page is written in Stet, and its code is in site/src.

- rules/ has the rules, with no vars or views. logged.stet, fitting.stet and carried.stet have only spec functions, which the claims judge the code by.
- state/ has the state. session.stet holds the open shift, and edits.stet changes it. moves.stet starts, keeps, reopens and removes shifts, by way of steps.stet and of shelf.stet, which stores the kept ones. questions.stet asks first, and undoing.stet has Undo's steps.
- views/ draws it all.

A file's tests are beside it, and their shared logs and steps are in rules/helpers.tests and views/helpers.tests.

The page uses Stet's look, icons, data_table, code_view, uploads, undo, combobox, dialog, tabs, toasts, tooltips and shortcuts. It leaves out sortable, since the machines' order follows from their distances. A stoppage has few enough causes to show them all as buttons, so only "Count as" has a combobox. The machines in Line setup are a form and not data_table's grid, so that a half-filled row can wait for Save.
