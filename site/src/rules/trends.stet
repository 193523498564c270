// Compares some days with those just before. They may have more or fewer shifts, so it goes by the
// time lost per logged hour.
import ./history { report_on }
import ./kept { Kept }
import ./links as linking { Links }
import ./ranking { Rank, Report }
import ./stoppage { Cause }

pub table Trend | label: Str {
  worse         | "Worse"
  better        | "Better"
  same          | "Same"
  new           | "New"
}

// What some shifts cost, and how many seconds their logs cover. `repeated` is how much of their own
// downtime the report leaves out, since an earlier one of them has it too.
pub data Span { report: Report, logged: Int, repeated: Int }

// `shifts` has the oldest first.
pub fn Span.of(shifts: [Kept], links: Links) -> Span {
  report = report_on(shifts, links)
  Span {
    report,
    logged: shifts.sum(it => it.length),
    repeated: shifts.sum(it => it.downtime()) - report.downtime,
  }
}

// The time that a row's cause cost in these shifts, whichever span the row is from.
pub fn Span.seconds(self, key: Cause) -> Int {
  @report.ranks.first_where(it => it.key == key)?.seconds else 0
}

pub fn Span.per_hour(self, seconds: Int) -> Int {
  require @logged > 0

  // It's to the nearest second, and a half goes up.
  claim -@logged < 2 * (result * @logged - seconds * 3600) <= @logged

  (seconds * 7200 + @logged).floor_div(2 * @logged)
}

// Returns none if there's nothing to compare with.
pub fn Span.trend(self, row: Rank, before: Span) -> Trend? {
  if before.logged <= 0 { return none }
  earlier = before.seconds(row.key)
  if earlier == 0 { return :new }
  (now, then) = (@per_hour(row.seconds), before.per_hour(earlier))
  if now > then { :worse } else if now < then { :better } else { :same }
}

// The rows of the days before whose causes cost nothing in these.
pub fn Span.gone(self, before: Span) -> List<Rank> {
  claim every row: Rank {
    result.has(row)
      == (before.report.ranks.has(row) and every now in @report.ranks { now.key != row.key })
  }

  still_here = Set.of(@report.ranks.map(it => it.key))
  before.report.ranks.filter(it => not still_here.has(it.key))
}
