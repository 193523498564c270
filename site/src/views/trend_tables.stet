// History's rows, each beside what its cause cost in the days before.
import extra/data_table
import ../rules/ranking { Rank }
import ../rules/stoppage { Cause }
import ../rules/trends { Span }
import ../rules/wording { duration }
import ./count_dialog { Members }
import ./ranking_screen { RankTable }

fn figure_column(field: Str, label: Str, width: data_table.Width) -> data_table.Column {
  data_table.column(field, label, sortable: false, width: width, numeric: true, has_data: false)
}

const trend_column = figure_column("trend", "Trend", 84)

const actions_column = data_table.actions_column("Correct", width: 96)

pub view TrendTable(now: Span, before: Span, on.count: Cause) {
  live comparing: List<data_table.Column> = if before.logged > 0 {
    [figure_column("before", "Days before", 100), trend_column]
  } else {
    []
  }

  live columns = [figure_column("now", "Per logged hour", 120)] + @comparing + [actions_column]

  <RankTable report={now.report} more_columns={@columns}>
    view more(rank, field) {
      match field {
        "name" => <Members row={rank}/>
        "now" => "{duration(now.per_hour(rank.seconds))}"
        "before" => "{duration(before.per_hour(before.seconds(rank.key)))}"
        "trend" => if now.trend(rank, before) is some(trend) {
          <span
            class="badge"
            class.danger={trend == :worse}
            class.success={trend == :better}
            class.warning={trend == :new}
          >
            {trend.label}
          </span>
        }
        else => <CountButton row={rank} on.click={on.count(rank.key)}/>
      }
    }
  </RankTable>
}

pub view GoneTable(now: Span, before: Span, on.count: Cause) {
  live columns = [
    data_table.column("name", "Cause", sortable: false, cell_class: "wrap"),
    figure_column("before", "Per logged hour, days before", 220),
    trend_column,
    actions_column,
  ]

  live gone = now.gone(before)
  live table = data_table.table(@gone, rank => "{rank.id}", @columns, is_paged: false)

  if not @gone.is_empty() {
    <section class="panel stack">
      <h2>"What cost time only in the days before"</h2>
      <data_table.Table table={@table} label="Causes that are gone">
        view cell(rank, field) {
          match field {
            "name" => {
              <strong class="gone">{rank.name}</strong>
              <Members row={rank}/>
            }
            "before" => "{duration(before.per_hour(rank.seconds))}"
            "trend" => <span class="badge success">"Gone"</span>
            else => <CountButton row={rank} on.click={on.count(rank.key)}/>
          }
        }
      </data_table.Table>
    </section>
  }
}

view CountButton(row: Rank, ...button) {
  <button class="small screen-only" aria-label="Count {row.name} as" ...>"Count as"</button>
}
