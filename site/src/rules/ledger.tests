import ./helpers { drawn }
import ./queue { Queue }

test "each stopped second goes to a cause, a break or the unexplained total" {
  jam = Cause { machine: "PACK", what: "Jam" }
  var queue = Queue.group(drawn("xxbbbx...x.x...xxxx...xxxxxxb"), 3)
  queue.answer(0, :caused_by(jam))
  queue.answer(1, :caused_by(jam))
  queue.answer(2, :unknown)

  ledger = Ledger.of(queue.stoppages.map(it => Cost {
    stoppage: it,
    lost: it.time_in(queue.seconds, :stopped),
    on_break: it.time_in(queue.seconds, :on_break),
    output: 0,
  }))

  expect ledger.by_cause.get(jam) == 5 and ledger.explained() == 5
  expect (ledger.breaks, ledger.unknown, ledger.waiting) == (4, 4, 6)
  expect ledger.unexplained() == 10
}
