// What the shift cost, and what's most to blame.
import browser
import extra/data_table
import ../rules/handover
import ../rules/ranking { Rank, Report }
import ../rules/wording { duration }
import ../state/session
import ./line_map { LineMap }
import ./share_buttons { ShareButtons }

pub view RankingScreen() {
  live report = Report.of(session.reviews, session.line)
  live covered = wording.shift_name(session.shift, session.date)

  fn download() {
    Files.download(File([handover.spreadsheet(@report)], "palletizer-causes.csv"))
  }

  <main class="report">
    <header>
      <div>
        <h1>"Why the palletizer stopped"</h1>
        <p class="muted">{@covered}</p>
      </div>
      <ShareButtons report={@report} covered={@covered} on.download={download()}/>
    </header>
    if session.waiting_count > 0 {
      <p class="alert warning">
        "{session.waiting_count.with_noun("stoppage", "stoppages")} still to confirm. Until then, that time counts as unexplained."
      </p>
    }
    <Totals report={@report}/>
    <section class="panel stack">
      <RankTable report={@report}/>
    </section>
    if @report.by_machine().first() is some(worst) {
      <section class="panel stack">
        <h2>"Where the trouble started"</h2>
        <LineMap
          line={session.line}
          captions={Map.of(@report.by_machine(), it => (it.0, duration(it.1)))}
          suspect={worst.0}
        />
      </section>
    }
  </main>
}

pub view Totals(report: Report) {
  live ledger = report.ledger

  <section class="panel stack">
    <dl class="totals">
      <div><dt>"Stopped in all"</dt><dd>{duration(report.downtime)}</dd></div>
      <div>
        <dt><i class="swatch is-explained"></i>"Explained"</dt>
        <dd>{duration(@ledger.explained())}</dd>
      </div>
      <div>
        <dt>
          <i class="swatch is-unknown"></i>
          if @ledger.waiting > 0 { <i class="swatch is-waiting"></i> }
          "Unexplained"
        </dt>
        <dd>{duration(@ledger.unexplained())}</dd>
      </div>
      <div>
        <dt><i class="swatch is-planned"></i>"Planned breaks"</dt>
        <dd>{duration(@ledger.breaks)}</dd>
      </div>
      <div><dt>"Cases lost"</dt><dd class="cases">{report.cases.with_commas()}</dd></div>
    </dl>
    <div class="shares">
      <i
        class="swatch is-explained"
        style.width="{percent(@ledger.explained(), report.downtime)}%"
      ></i>
      <i class="swatch is-unknown" style.width="{percent(@ledger.unknown, report.downtime)}%"></i>
      <i class="swatch is-waiting" style.width="{percent(@ledger.waiting, report.downtime)}%"></i>
      <i class="swatch is-planned" style.width="{percent(@ledger.breaks, report.downtime)}%"></i>
    </div>
  </section>
}

// `more` draws the cells of `more_columns`, and for the field "name", what goes below a row's name.
pub view RankTable(
  report: Report,
  more_columns: List<data_table.Column> = [],
  more: view(Rank, Text) = view(_, _) {},
) {
  var is_by_cases = false

  // Beside more columns, a bar goes under its figure.
  live is_crowded = not more_columns.is_empty()
  live time_width: data_table.Width? = if @is_crowded { 116 } else { none }
  live cases_width: data_table.Width? = if @is_crowded { 92 } else { none }

  // A header would sort with the least first, which a ranking never wants.
  live columns = [
    data_table.column("name", "Cause", sortable: false, cell_class: "wrap"),
    data_table.column("stoppages", "Stoppages", sortable: false, width: 100),
    data_table.column("seconds", "Time lost", sortable: false, width: @time_width),
    data_table.column("cases", "Cases lost", sortable: false, width: @cases_width),
  ] + more_columns

  live rows = if @is_by_cases { report.ranks.sorted_by(it => -it.cases) } else { report.ranks }
  live table = data_table.table(@rows, rank => "{rank.id}", @columns, is_paged: false)
  live most_seconds = report.ranks.map(it => it.seconds).max() else 0
  live most_cases = report.ranks.map(it => it.cases).max() else 0

  <header>
    <h2>"What cost the most"</h2>
    <div class="segmented screen-only" role="group" aria-label="Order">
      <button aria-pressed={not @is_by_cases} on.click={@is_by_cases = false}>"By time"</button>
      <button aria-pressed={@is_by_cases} on.click={@is_by_cases = true}>"By cases"</button>
    </div>
  </header>
  <data_table.Table
    class.crowded={@is_crowded}
    class.in-pane={@is_crowded}
    table={@table}
    label="Causes"
    empty="No cause has been confirmed yet."
  >
    view cell(rank, field) {
      match field {
        "name" => {
          <strong class="cause">{rank.name}</strong>
          more(rank, field)
        }
        "seconds" => <Gauge
          label={duration(rank.seconds)}
          width={percent(rank.seconds, @most_seconds)}
        />
        "cases" => <Gauge
          class="cases"
          label={rank.cases.with_commas()}
          width={percent(rank.cases, @most_cases)}
        />
        "stoppages" => "{rank.stoppages}"
        else => more(rank, field)
      }
    }
  </data_table.Table>
  <small class="muted footnote">
    if report.unexplained_cases > 0 {
      "The unexplained time cost {report.unexplained_cases.with_noun("case", "cases")}. "
    }
    "Cases go by the line’s rate at the time, and each figure is rounded by itself."
  </small>
}

view Gauge(label: Str, width: F64, ...span) {
  <span class="gauge" ...><b>{label}</b><span><i style.width="{width}%"></i></span></span>
}

fn percent(part: Int, whole: Int) -> F64 {
  if whole == 0 { 0.0 } else { 100.0 * F64(part) / F64(whole) }
}
