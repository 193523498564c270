import ./helpers { break_shift, kept_of, night_shift, tied_log }
import ./kept { Loss }
import ./links as linking { Named }
import ./ranking { Rank }
import ./stoppage { Answer, Stoppage }

fn rows(report: Report) -> List<Text> {
  report.ranks.map(it => "{it.name}, {it.stoppages}, {it.seconds}s, {it.cases}")
}

fn totals(report: Report) -> List<Int> {
  ledger = report.ledger
  [report.downtime, ledger.explained(), ledger.unexplained(), ledger.breaks, report.cases]
}

test "shifts are added together, and a row is named as in the latest that has it" {
  report = report_on([kept_of(break_shift), kept_of(night_shift, date: "2026-12-28")], Links())
  expect totals(report) == [54 * 60, 36 * 60, 3 * 60, 15 * 60, 1950]
  expect rows(report)
    == ["Case packer: CARTON JAM, 2, 1200s, 900", "Stretch wrapper: Film break, 1, 960s, 960"]
}

test "half a case in each of two shifts is one case" {
  log = "06:00 PAL RUN\n06:09 PACK ALARM Carton jam\n06:10 PAL STOP\n06:10:01 PAL RUN"
  report = report_on([kept_of(log, date: "2027-01-03"), kept_of(log, date: "2027-01-04")], Links())
  expect rows(report) == ["Case packer: Carton jam, 2, 2s, 1"] and report.cases == 1
}

test "of two rows that tie, the cause that first cost any time comes first" {
  var shift = kept_of(tied_log, date: "2027-01-04")
  for index, what in ["Cleaning", "Changeover", "Cleaning"] {
    shift.losses[index].stoppage.answer = :caused_by(Cause { machine: "", what })
  }

  expect rows(report_on([shift], Links())) == ["Changeover, 1, 120s, 60", "Cleaning, 1, 120s, 60"]
}

// The slow model knows a cause by its `family`, which is written out here and not worked out.
table Reason | machine: Str | what: Str     | family: Int {
  jam        | "PACK"       | "Jam"         | 0
  loud_jam   | "PACK"       | " JAM"        | 0
  wrap_jam   | "WRAP"       | "Jam"         | 1
  cafe       | ""           | "Caf\u{e9}"   | 2
  split_cafe | ""           | "cafe\u{301}" | 2
  plain_cafe | ""           | "Cafe"        | 3
}

type Given = waiting | unknown | blamed(Reason)
type Few = Int where 0 <= it <= 3
data Stop { given: Given, lost: Few, on_break: Few, rate: u16 }

// Each shift has its own name for the case packer, so that a row's name tells which it came from.
fn drawn_shift(number: Int, stops: [Stop]) -> Kept {
  var shift = kept_of("06:00 PAL RUN", date: "2027-01-04")
  shift.date = shift.date.plus_days(number) else panic("that's on the calendar")
  shift.line.machines[2].name = "Packer {number}"
  for stop in stops {
    answer: Answer = match stop.given {
      :waiting => :waiting
      :unknown => :unknown
      :blamed(reason) => :caused_by(Cause { machine: reason.machine, what: reason.what })
    }

    stoppage = Stoppage { from: shift.length, to: shift.length + 7, answer }
    shift.losses.push(Loss {
      stoppage,
      lost: stop.lost,
      on_break: stop.on_break,
      output: stop.lost * stop.rate,
    })

    shift.length += 7
  }

  shift
}

test "the report agrees with a count made second by second" (script: List<List<Stop>>) {
  var seconds = [0; 4], output = [0; 4], stoppages = [0; 4], names = List.filled(4, Text())
  var unexplained = 0, breaks = 0, all_output = 0
  for number, stops in script {
    for stop in stops {
      breaks += stop.on_break
      for second in 0..stop.lost {
        all_output += stop.rate
        :blamed(reason) = stop.given else {
          unexplained += 1
          continue
        }

        seconds[reason.family] += 1
        output[reason.family] += stop.rate
        if second == 0 { stoppages[reason.family] += 1 }
        names[reason.family] = match reason.machine {
          "PACK" => "Packer {number}: {reason.what}"
          "WRAP" => "Stretch wrapper: {reason.what}"
          else => "{reason.what}"
        }
      }
    }
  }

  var expected = List<Text>()
  for i in 0..4 {
    if seconds[i] == 0 { continue }
    expected.push("{names[i]}, {stoppages[i]}, {seconds[i]}s, {(output[i] + 1800) / 3600}")
  }

  report = report_on(List.filled_by(script.size, it => drawn_shift(it, script[it])), Links())
  expect rows(report).sorted() == expected.sorted()
  explained = seconds.sum()
  expect totals(report) == [
    explained + unexplained + breaks,
    explained,
    unexplained,
    breaks,
    (all_output + 1800) / 3600,
  ]
}

fn named(reason: Reason) -> Named {
  Named {
    cause: Cause { machine: reason.machine, what: reason.what }.key(),
    name: "Chosen {reason.name}",
  }
}

test "a cause that's counted as another ranks as if she had given that one, and no total moves" (
  script: List<List<Stop>>,
  moved: Reason,
  head: Reason,
) {
  var links = Links(), corrected = copy script
  links.count_as(named(moved), named(head))
  for edit stops in corrected {
    for edit stop in stops {
      if stop.given is :blamed(reason) and reason.family == moved.family {
        stop.given = :blamed(head)
      }
    }
  }

  shifts = List.filled_by(script.size, it => drawn_shift(it, script[it]))
  linked = report_on(shifts, links)
  plain = report_on(List.filled_by(script.size, it => drawn_shift(it, corrected[it])), Links())
  expect linked.ranks.map(it => Rank { ..it, name: "" })
    == plain.ranks.map(it => Rank { ..it, name: "" })

  // The row keeps the name that it had, or else the one that she chose it by.
  unlinked = report_on(shifts, Links())
  expect totals(linked) == totals(unlinked)
  for row in linked.ranks {
    expect row.name
      == (unlinked.ranks.first_where(it => it.key == row.key)?.name else named(head).name)
  }
}
