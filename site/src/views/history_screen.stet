// What the kept shifts of any days cost, all together.
import browser
import time
import ../rules/handover
import ../rules/periods { Period, last_week }
import ../rules/stoppage { Cause }
import ../rules/trends { Span }
import ../rules/wording { duration }
import ../state/session
import ../state/shelf
import ./count_dialog { CountDialog }
import ./ranking_screen { Totals }
import ./share_buttons { ShareButtons }
import ./shift_list { ShiftList }
import ./trend_tables { GoneTable, TrendTable }

data Dates { from: time.Date?, to: time.Date? }

pub view HistoryScreen() {
  // Until she gives a date, they follow the latest shift.
  var chosen: Dates? = none
  live week = last_week(session.kept)
  live dates = @chosen else Dates { from: @week?.0, to: @week?.1 }

  task read_shelf {
    restart on shelf.version

    await shelf.read()
  }

  <main class="history">
    <h1>"History"</h1>
    if shelf.status == :unread {
      <p class="panel empty" role="status">"Reading the kept shifts…"</p>
    } else if shelf.status == :refused {
      <p class="alert danger" role="alert">"This browser wouldn’t let the kept shifts be read."</p>
    } else {
      if shelf.unreadable > 0 {
        <p class="alert warning">
          "{shelf.unreadable.with_noun("kept shift", "kept shifts")} can’t be read, and the figures are without that time."
        </p>
      }
      if session.kept.is_empty() {
        <p class="panel empty">
          "No shifts have been kept. To keep one, press New shift when it’s finished."
        </p>
      } else {
        <div class="dates screen-only">
          <label>
            "From"
            <input
              type="date"
              value={@dates.from}
              on.input={@chosen = Dates { ..@dates, from: value }}
            />
          </label>
          <label>
            "To"
            <input
              type="date"
              value={@dates.to}
              on.input={@chosen = Dates { ..@dates, to: value }}
            />
          </label>
        </div>
        if @dates.from is some(from) and @dates.to is some(to) {
          if Period.of(from, to) is some(period) {
            <Days period={period} dates="from {from} to {to}"/>
          } else {
            <p class="panel empty">"The dates are reversed. “From” has to be on or before “To”."</p>
          }
        } else {
          <p class="panel empty">"Give both dates."</p>
        }
      }
    }
  </main>
}

view Days(period: Period, dates: Str) {
  var counting: Cause? = none  // The row whose "Count as" she pressed.
  live shifts = period.shifts(session.kept)
  live now = Span.of(@shifts, session.links)
  live before = Span.of(period.before().shifts(session.kept), session.links)
  live rows = @now.report.ranks + @now.gone(@before)
  live moved = @rows.first_where(it => it.key == @counting)
  live covered = "{@shifts.size.with_noun("shift", "shifts")} {dates}"
  live days_before = if period.days() == 1 {
    "the day before"
  } else {
    "the {period.days().with_commas()} days before"
  }

  // Another tab may take the row away while she's choosing.
  task forget_row {
    run while @counting is not none and @moved is none

    @counting = none
  }

  fn download() {
    sheet = handover.stoppage_sheet(@shifts, session.links)
    Files.download(File([sheet], "palletizer-stoppages.csv"))
  }

  if @shifts.is_empty() {
    <p class="panel empty">"There are no shifts {dates}."</p>
  } else {
    <header>
      <p class="muted covered">
        "{@covered}, with {duration(@now.logged)} logged. "
        if @before.logged > 0 {
          "Compared with {duration(@before.logged)} in {@days_before}."
        } else {
          "No time was logged in {@days_before}, so nothing is compared."
        }
      </p>
      <ShareButtons report={@now.report} covered={@covered} on.download={download()}/>
    </header>
    <Totals report={@now.report}/>
    <section class="panel stack">
      <TrendTable now={@now} before={@before} on.count={@counting = value}/>
    </section>
    <GoneTable now={@now} before={@before} on.count={@counting = value}/>
    <section class="panel stack">
      <ShiftList shifts={@shifts}/>
      if @now.repeated > 0 {
        <p class="muted repeated">
          "History has left out {duration(@now.repeated)} as repeated. "
          "A second that several shifts have as stopped goes to the one that began first."
        </p>
      }
    </section>
    if @moved is some(moved) {
      <CountDialog moved={moved} rows={@rows} on.close={@counting = none}/>
    }
  }
}
