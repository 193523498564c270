import ./helpers { drawn }

fn spans(queue: Queue) -> List<(Int, Int)> { queue.stoppages.map(it => (Int(it.from), Int(it.to))) }

test "a restart that doesn't hold stays in its stoppage" {
  queue = Queue.group(drawn(".xx..xb...x"), 3)
  expect spans(queue) == [(1, 7), (10, 11)]
  expect queue.downtime() == 5
}

test "a shift with no stop has an empty queue" {
  expect spans(Queue.group(drawn(each("", "...")), 3)) == []
}

test "a queue that was saved comes back" (seconds: List<State>) {
  queue = Queue.group(seconds, each(1, 2, 5))
  expect Queue.restore(seconds, queue.stoppages) == queue
}

test "stoppages that miss a second, share one or overrun the shift are refused" {
  seconds = drawn(".xxx.")
  expect Queue.restore(seconds, []) is none
  expect Queue.restore(seconds, [Stoppage { from: 2, to: 4 }]) is none
  expect Queue.restore(seconds, [Stoppage { from: 1, to: 3 }, Stoppage { from: 2, to: 4 }]) is none
  expect Queue.restore(seconds, [Stoppage { from: 1, to: 9 }]) is none
}

test "a split keeps the answer for the first part alone" {
  var queue = Queue.group(drawn(".xxxx."), 3)
  queue.answer(0, :unknown)
  queue.split(0, 2)
  expect spans(queue) == [(1, 2), (2, 5)]
  expect queue.stoppages.map(it => it.answer) == [:unknown, :waiting]
}

test "a split during a failed restart leaves the run out of both parts" {
  var queue = Queue.group(drawn("xx..xx"), 3)
  queue.split(0, each(2, 3, 4))
  expect spans(queue) == [(0, 2), (4, 6)]
}

test "a join keeps the earlier answer, and doesn't count the run between the two" {
  var queue = Queue.group(drawn("xx.....xb"), 3)
  queue.answer(1, :unknown)
  queue.join(1)
  expect queue.stoppages == [Stoppage { from: 0, to: 9, answer: :waiting }]
  expect queue.downtime() == 4
}
