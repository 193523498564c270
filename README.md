# Why the Palletizer Stopped

A page for the end of a shift at a bottling plant. It folds a flood of alarms and failed restarts into a short queue of stoppages, suggests a cause for each, and ranks the confirmed causes by lost time and cases. It has no server, and keeps the open shift and the finished ones in the browser.

It's written in Stet, whose pages are experimental. It has only been tried in Chromium, and only on made-up logs.

    stet run --watch    # serves it on port 8080, and needs Node 22.15 or later
    stet prove          # proves the claims
    stet test           # runs the tests, some of which need Chromium

## Using it

1. Paste a log, or press **Try a sample shift**. For your own plant, give its machines, speed and breaks in **Line setup**. Tab indents in the log's field, so press Escape and then Tab to leave it.
2. For each stoppage, **Confirm** the suggestion, **Choose another**, say that you **Can't tell**, **Split** it, or **Join** it to the last. The last 200 changes can be undone, until the page is reloaded or another tab makes one. `?` lists the keys.
3. Read the **Ranking**. Copy it as a handover note, download it or print it.
4. Press **New shift**, and then **Keep this shift** or **Clear this shift**. **History** ranks the kept shifts' causes over any days.

A line of the log has a 24-hour time, a machine's tag, an event and any text:

    06:57:36  PACK  ALARM    Carton magazine jam
    06:58:38  PAL   ALARM    Infeed starved
    06:58:40  PAL   STOP
    07:03:40  PAL   RESTART  failed
    07:05:40  PACK  CLEAR    Carton magazine jam
    07:06:55  PAL   RUN
    10:47:00  PAL   RATE     3000
    14:00:00  PAL   NOTE     End of shift

Spaces, tabs, commas, semicolons or bars separate the columns. A date such as 2027-01-08 may come first, and the newest line may be at the top. FAULT, CLEARED, STOPPED, START, RESTART, RUNNING, INFO, ACK and RESET are understood too. A line that can't be read is pointed out, and left out.

A RATE is in plain digits, with a separator before any unit, and gives cases an hour. If all that follows the number is `cpm`, `cases/min`, `cases/minute`, `cases per min` or `cases per minute`, in any capitals, the rate is 60 times the number. Any other RATE line whose text has the whole word "min", "minute", "cpm" or "bpm", in any capitals, is pointed out and left out, with advice to give cases an hour. A RATE is left out too if it comes to more than 4,294,967,295 cases an hour.

The page knows just those units and words. So `RATE 40 cases/m`, `RATE 40 cases/mins` and `RATE 40 cases/s` are each 40 cases an hour, with no warning. If your panel writes such lines, correct them in the log.

A RUN, RUNNING, START or RESTART line of the palletizer reports a failure if its text has the whole word "fail" or "failed" anywhere, in any capitals. A word is a run of letters, so "failsafe" and "failure" don't count. Such a line does all that a STOP would, and the palletizer is stopped until its next run. The seconds between a start and its failure are running time, and within one stoppage the two count as one failed restart.

No list covers every panel's wording, and the page knows just those two words. So `RESTART aborted` is a run, and `RUN after power fail` is a failure. If your panel writes such lines, correct them in the log.

When a STOP ends a start's run, the first failure that's reported within five seconds after that STOP, with no start between, belongs to that start. Within one stoppage they count as one failed restart, and if a split comes between the STOP and the failure, each part counts one. The five seconds include any fractions that the log gives, and a repeated STOP doesn't begin them again. Any other failure counts by itself.

## Kept shifts and History

**Keeping** stores a shift's log, answers and figures, with the line's setup as it then is. Its date is the day that it began, which she gives if the log has no dates. Stoppages still to confirm count as unexplained, and she's told so first. A shift stays open if the browser can't store it, or if a kept one stands in its way.

A shift may overlap each kept one by up to 15 minutes. The overlap is the time that both logs cover, in whole seconds. It's refused, and the earliest kept shift that stands in its way is named, if:
- The overlap is longer. The message gives its length and the limit.
- Either log lies wholly within the other, however short it is. That includes the same start or the same end, and so a copy.

**History** covers the kept shifts dated From to To, inclusive: at first, the seven days that end on the latest one's date. A shift over midnight counts whole on its date. History lists those shifts, and has the Ranking's totals, rows, note and printing for all of them together. Cases are added exactly, and each figure is then rounded once. Its download has a row for each stoppage, oldest first.

A second that several of those shifts have as stopped counts once. It goes to the one that began first, with that shift's answer, rate and breaks. A later shift's stoppage keeps its other seconds, and its line in the download starts at the first of them. With none left, it isn't counted and has no line. The list of shifts still gives each one's own downtime, so History says under it how much it left out as repeated. The days that are compared with are worked out in the same way, by themselves.

Causes share a row if their tags match, and their words differ only as those that a shift ranks as one may: in capitals, in spaces at the ends, or in how an accent was typed. The row is named as in the latest of these shifts that has it.

Each row has its time lost per logged hour, to the nearest second, halves up. A shift's logged time runs from its first line to its last. Beside that is the same figure for as many days just before From, with "Worse", "Better" or "Same" as the two shown figures compare, or "New" if the cause cost nothing then. Causes that cost time only then are listed apart, as "Gone". If those days have no logged time, nothing is compared.

- **Count as** puts one row's cause under another row, whose name stays, along with any already under it. That holds for all dates and for shifts kept later, in History alone. She can **Separate** each again.
- **Reopen**, offered when no shift is open, moves a kept shift back to the queue, with its log, date, answers and own setup. Line setup then changes that shift alone, and the plant's setup returns when the shift is kept or cleared.
- **Remove** asks first, and then drops a kept shift.

Undo takes back each of these, and a keep. All of it survives a reload, and tabs share it.

These must always hold:
- Every stopped second of the shifts that History covers is counted exactly once: under one row, planned breaks or unexplained.
- A kept shift's figures never change unless she reopens it, and keeping or reopening never loses or doubles it.
- The page never loses a kept shift unless she removes it, clears it or undoes the keep.
- "Count as" never changes any of the five totals.
- A shift that overlaps any kept one by more than 15 minutes is never kept.
- A shift that's refused stays open with its answers, and History is unchanged.

Where the tickets were silent:
- A log of one second's lines lies within a shift even at that shift's very start or end.
- If just one of two logs has a stop in their overlap, it counts for that shift. A second that three shifts have is left out twice.
- An older version didn't store which seconds a stoppage is made of, so for its shifts they come from the log. If that no longer gives the stoppage's figures, its lost time is taken to come first, at an even rate, and then its break.
- Each shift keeps its whole logged time, so an overlap is in the logged hours of both.
- History's dates follow the latest shift until she changes one, and start afresh each time that she opens History.
- Its download names each cause as its row does, so it follows "Count as". Each line's cases are rounded by themselves.
- A cause that's "Gone" can be counted as another, and others as it. If these days have only the causes under a row, the row has the name that she chose it by.
- Separating a cause takes out that one alone. Any that came along with it stay where they are.
- Clearing a reopened shift drops it from History too. Keeping it again checks it for overlaps, and if its log has no dates, offers its old date for her to keep or change.
- A reopened shift can't be given a palletizer's tag that its log doesn't have, since that would close it.
- Kept shifts are in this browser alone, and go if its data for the site is cleared. One that can't be read is pointed out, and left out.
- A browser that's killed can forget a minute of changes to the open shift. A shift that was just kept, or kept again, may then be open as well, as it may if the tab closes during the keep. History still has it once, as it was last kept. Keeping the old copy is refused, and clearing it leaves History alone.

## The rules, and what's proved

Each rule is in bold, and what follows it is proved unless it says otherwise. The files with the claims are in brackets, and promises.stet joins them up.

The proofs begin once the log's text has been read, and end with the figures and the cause that the page is given to show. So reading, drawing and saving are only tested, as the list at the end says. No proof covers a calculation that crashes.

### One shift

**Every stopped second belongs to exactly one cause, a planned break or the unexplained total.** Each stopped second is in exactly one stoppage, and a cause gets just the time of the stoppages that it was given. Stopped time goes to a break just when the clock is inside one, even over midnight, and then never to a cause. Explained time, unexplained time and breaks add up to the downtime (timeline.stet, queue.stet, ledger.stet).

**An alarm that began after a stoppage is never suggested as its original cause.** That holds after a split or a join too. A suggested alarm is an ALARM line from the stoppage's first second or before, and comes ahead of any STOP or failure in that second. The only other suggestion is "Break ran long", which needs more time lost after a break than before it (promises.stet, reviews.stet).

**Splitting or joining stoppages never changes the total downtime.** Nor does it change the total of cases lost, or any other stoppage (queue.stet, promises.stet).

**After a STOP or a failed restart, every second until the next run, or the log's end, is downtime.** No other second is. A log is refused just when it's over 24 hours long, or never says whether the palletizer is running (timeline.stet).

**When the palletizer was waiting for one side and a fault there fits, the suggestion is a fault on that side.** "How a cause is suggested", below, says which waits count, for up to 15 minutes, and what fits. For any stoppage that needs an answer (diagnose.stet, promises.stet):
- The palletizer is said to have been waiting just when it has a wait that counts.
- The suggestion is the earliest fault that fits on its side. If the palletizer wasn't waiting, it's the earliest of all that fit.
- It's called a "Good fit" just when it fits and no other machine's fault does.
- An alarm that was cleared well before the stop is never suggested. Each ALARM line is an alarm, which ends at its first CLEAR (timeline.stet).

Looking up a machine's side and distance by its tag is only tested.

**A machine is taken to be waiting only if its alarm has one of the line's phrases, and then for that phrase's side.** No phrase is missed, whatever the line's setup (layout.stet, diagnose.stet). Which side wins, when an alarm has phrases for several, is neither proved nor tested.

**Each stopped second outside a break costs cases at the rate of that moment.** That holds for each stoppage, each cause, the unexplained time and the whole shift. Each figure is rounded to the nearest case by itself, so the rows may not add up exactly (timeline.stet, reviews.stet, ranking.stet).

**Each row of the ranking has its own cause's time, cases and count of stoppages.** Each cause that cost any time has just one row, and the most time comes first. A machine's total is that of its rows (ranking.stet).

**An answer stays with its own stoppage** (carrying.stet).
- After the log or the line is edited, an answer is kept just when its stoppage has the same stops and runs, and doesn't now go on for longer. It stays at the same time of day, and on the same date if both logs have one.
- An edit never undoes a join while each side of it still has some of its stopped time. Away from a join, it cuts a stoppage only at a run that now holds.
- Saved stoppages that still fit the log come back exactly, with their joins. Even if they don't fit, no answer moves to another stoppage.

### History

**Every stopped second of the shifts that History covers is counted exactly once.** A kept shift has all of its queue's stopped seconds and lost cases, and History takes just the shifts that are dated in its days, oldest first. Each stoppage is counted with its own answer, and with just those of its seconds that no earlier one of these shifts has as stopped. The rows, planned breaks and unexplained time add up to all that's counted. Each cause that cost any time is in just one row, which has its own stoppages' time, count and cases (promises.stet, periods.stet, repeats.stet, history.stet). Finding the seconds of a shift that an older version kept is only tested.

**"Count as" never changes any of the five totals.** It moves just the chosen row and what's under it, and "Separate" moves just one cause (history.stet, links.stet).

**A shift that overlaps any kept one by more than 15 minutes is never kept.** Only the check is proved. It objects just when the overlap is longer than that, or one log lies within the other. It finds the earliest shift that's in the way (kept.stet). Working out each shift's start and end from its date and times is only tested, and so is that Keep obeys the check.

**A reopened shift has the stoppages, answers and joins that it was kept with** (promises.stet). This assumes that the page still reads the shift's log as it did then.

**Time lost per logged hour is rounded to the nearest second, halves up.** The days that it's compared with are as many, and come just before. A row is "Gone" just when its cause cost time only in those days (trends.stet, periods.stet).

### Only tested

- Reading the log's text: which words report a failure, a RATE's unit, which day a line with no date is on, and the order of lines with the same time.
- Which spellings count as one cause, both in a shift's ranking and in History.
- The example line's phrases, and the label that Line setup shows each list under.
- The suggestion when no fault fits, including when "Break ran long" takes an alarm's place. Also the choice of side when the palletizer waited for several, and "Close call" against "Only a guess".
- The count of failed restarts, the hints, and a cause's name.
- Which day an edited log with no dates is lined up on, that an edit keeps a split that has no answer, and that it joins nothing more than it has to. Also finding the joins of a shift that an older version saved, and which answers are kept when the saved stoppages don't fit the log.
- That keeping, reopening, removing and Undo never lose or double a shift, even with two tabs, full storage or lost saves, and that a kept shift's figures don't change.
- What a refusal says, and that a refused shift stays open and leaves History alone.
- History's first dates, its rows' names, its download, its logged time, how much it says was repeated, and "Worse", "Better", "Same" and "New".
- That the page hands the right things to the rules (session.stet), and all that it draws, saves and exports, including the order "By cases".

History's print styles are tested in Chromium, and nothing has been tried on a printer. With 270 shifts of the sample's size, History opened in 0.2 seconds there, and answering took no longer. Adding up 1,096 shifts that each share a stop with the next took 0.2 seconds too. That was measured by hand, and a real kill of the browser was tried by hand.

## How a cause is suggested

The palletizer's own alarms say whether it was waiting for cases, for pallets or for room, and so which side to look on. The suggestion is the earliest fault on that side whose timing fits its machine's distance: from a quarter of its travel time before the stop, back to twice that time and a minute before that side's earliest wait that counts. If the palletizer wasn't waiting, both are measured from the stop. If none fits, the page offers the next best as "Only a guess", or nothing. These thresholds are judgment, and haven't been tuned on a real line.

A wait of the palletizer's counts if it began in the minute before the stop, or up to 15 minutes before with no downtime between, unless it was cleared well before the stop. An older one doesn't count, even if it's still on. The palletizer's other alarms, and other machines' waits, are timed from the stop alone.

An alarm says that its machine is waiting if one of the line's phrases is anywhere in its text, in any capitals. The example line has these:

- For bottles or cases: starved, no cases, waiting for case, waiting for bottle, waiting for product, waiting for load.
- For pallets or sheets: no pallet, no sheet, waiting for pallet, waiting for sheet.
- For room downstream: backed up, discharge blocked, outfeed full, waiting for wrapper.

An alarm with none of them is a fault of its own machine, even if it says "waiting for". No list covers every panel, so other wording has to be added in **Line setup**. If an alarm has phrases from several lists, pallets or sheets come first, and then room downstream. A line that's already saved keeps its own phrases, so if Line setup shows a bare "waiting for", replace its lists with these.

An alarm that was cleared well before the stop is passed over, even as a guess. That means by more than its machine's travel time and five seconds, or just five seconds for the palletizer or a machine that isn't in the layout. If the palletizer wasn't waiting, its own alarms are the ones that fit, and if it raised none, a fault on any side may.

While the palletizer was waiting, its own alarms come after a fitting fault on that side, whichever began first. They don't make a "Close call", or prompt a hint to split. If it waited for several sides, the page looks on the first of them that has a fitting fault, and one that fits on another of them makes a "Close call".

## Where the brief was silent

- A suggestion counts as unexplained until it's confirmed.
- Stopped time inside a planned break always goes to the break, even if a fault came first. It costs no cases.
- A run of under 60 seconds is a failed restart, and Line setup can change that. Its seconds aren't downtime.
- A reported failure that begins a stoppage counts as one of that stoppage's failed restarts.
- A stoppage that's mostly a planned break, and lost more time after it than before, is suggested as "Break ran long", unless a fault fits or the palletizer had just raised one of its own.
- An alarm that's logged after the STOP is too late, even in the same second, and even if a restart comes between. For a part that's split off, a repeated STOP or a failure in its first second counts as its STOP. The operator can still choose such an alarm herself.
- A stop that's over within its own second has no downtime, and doesn't begin a stoppage. So an alarm just after it can explain the next stop.
- After a split the first part keeps the answer, and after a join the earlier stoppage's answer stands for both. The later answer is dropped even if the earlier stoppage has none, and Undo brings it back.
- A join holds through any edit of the log or the line, while each side of it still has some of its stopped time, and takes in any stop between the two. If its stops or runs have changed, the whole of it is asked about again. Away from a join, an edit may still part a stoppage at a run that now holds.
- The sides of a join are all of its stoppage before it, and all after. A split there undoes it. If a stoppage already has a run that held inside it, that counts as a join, as when an older version saved it, or an answer kept it whole after the seconds that a restart has to run were lowered.
- An edited log is lined up with the old one by date if both have dates, so changing the date asks for every answer again. Otherwise it's by the clock, on the day when the two overlap the most.
- If an edited log carries a stoppage on at either end, even after a restart that failed, the whole of it is asked about again. Raising the seconds that a restart has to run doesn't join a stoppage that she has answered to another. The later one keeps its own suggestion, which can be an alarm from during the first.
- If a saved shift's log turns out to have more downtime than its saved stoppages, those that haven't changed keep their answers. If a RATE that's now left out was its first or last line, and that moves the shift's start or cuts a stoppage short, every answer is asked for again.
- A log that's pasted on the first screen waits there until it's used or the tab is closed.
- If the palletizer is given a tag that the log doesn't have, the shift is closed until the tag is put back. The page asks before another log clears its answers.
- Tabs share the shift. If another tab has changed the log or the line since its form was opened, saving that form asks first.
- If another tab opens a shift while a question waits that was asked with none open, agreeing leaves that shift as it is, and the page says so. "Remove it" still removes a kept shift, unless that's the one that was opened.
- The shift runs from the log's first line to its last, for at most 24 hours. The palletizer is running until the log says STOP or reports a failure.
- Times are taken as they're written, so correct a log in which the clocks change. Lines that are over 12 hours apart need dates, and the page says so if a log with its oldest line first could have such a gap.

## The code

site/src/rules has the rules, with no vars or views. site/src/session.stet has the state, site/src/shelf.stet stores the kept shifts, and site/src/views draws it all.

The page uses Stet's look, icons, data_table, code_view, uploads, undo, combobox, dialog, tabs, toasts, tooltips and shortcuts. It leaves out sortable, since the machines' order follows from their distances. A stoppage has few enough causes to show them all as buttons, so only "Count as" has a combobox. The machines in Line setup are a form and not data_table's grid, so that a half-filled row can wait for Save.
