import ./helpers { break_shift, kept_of, night_shift, quiet_log }

fn quiet(date: Str, from: Str, to: Str) -> Kept { kept_of(quiet_log(from, to), date: date) }

test "a shift may overlap each kept one by 15 minutes, even over midnight, and the earliest in its way is named" {
  others = [kept_of(break_shift), kept_of(night_shift, date: "2026-12-28")]
  (date, from, to, clash) = each<(Str, Str, Str, (Int, Obstacle)?)>(
    ("2026-12-28", "06:00:00", "14:00:00", (0, :lies_within)),
    ("2026-12-28", "13:00:00", "21:00:00", (0, :long_overlap)),
    ("2026-12-28", "13:59:59", "22:00:00", none),
    ("2026-12-28", "13:45:00", "22:15:00", none),
    ("2026-12-28", "13:44:59", "22:00:00", (0, :long_overlap)),
    ("2026-12-28", "07:00:00", "08:00:00", (0, :lies_within)),
    ("2026-12-28", "05:00:00", "15:00:00", (0, :encloses)),
    ("2026-12-27", "22:00:00", "06:00:01", none),
    ("2026-12-27", "22:00:00", "06:15:01", (0, :long_overlap)),
    ("2026-12-28", "13:00:00", "23:00:00", (0, :long_overlap)),
    ("2026-12-28", "14:00:00", "22:00:01", none),
    ("2026-12-28", "13:58:00", "22:15:01", (1, :long_overlap)),
    ("2026-12-29", "05:00:00", "13:00:00", (1, :long_overlap)),
    ("2026-12-28", "14:00:00", "22:00:00", none),
    ("2026-12-29", "06:00:00", "14:00:00", none),
    ("2026-12-28", "13:59:00", "14:00:01", none),
  )
  expect find_clash(quiet(date, from, to), others.reversed())
    == clash.map(it => Clash { other: others[it.0], why: it.1 })
}

test "a log of one line can't be kept twice, or inside another shift, even at its very start or end" {
  brief = kept_of("{each("06:00", "07:00", "14:00")} PAL RUN", date: "2026-12-28")
  whole = kept_of(break_shift)
  expect find_clash(brief, [whole]) == Clash { other: whole, why: :lies_within }
  expect find_clash(whole, [brief]) == Clash { other: brief, why: :encloses }
  expect find_clash(brief, [brief]) == Clash { other: brief, why: :lies_within }
  expect find_clash(kept_of("14:00:01 PAL RUN", date: "2026-12-28"), [whole, brief]) is none
}
