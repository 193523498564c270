import ./helpers { drawn, shift_of }

type Move = split(u8, u8) | join(u8) | answer(u8)

fn play(move: Move, edit queue: Queue) {
  count = queue.stoppages.size
  if count == 0 { return }
  match move {
    :answer(pick) => queue.answer(Int(pick) % count, :unknown)
    :join(pick) => if count > 1 { queue.join(1 + Int(pick) % (count - 1)) }
    :split(pick, depth) => {
      index = Int(pick) % count
      second = queue.stoppages[index].from + 1 + depth % 3
      if queue.stoppages[index].can_split_at(second) { queue.split(index, second) }
    }
  }
}

test "all of her work outlasts a log that grows at both ends" (
  seconds: List<State>,
  moves: List<Move>,
) {
  var earlier = Queue.group(seconds, 2)
  for move in moves { play(move, edit earlier) }

  var fresh = Queue.group(drawn("...") + seconds + drawn(".."), 2)
  carry_over(earlier, 2, edit fresh, 2, 3)
  expect fresh.stoppages
    == earlier.stoppages.map(it => Stoppage { ..it, from: it.from + 3, to: it.to + 3 })
}

test "any log can replace any other" (first: List<State>, second: List<State>, moves: List<Move>) {
  var earlier = Queue.group(first, 2), fresh = Queue.group(second, 3)
  for move in moves { play(move, edit earlier) }

  carry_over(earlier, 2, edit fresh, 3, each(-1, 0, 1))
  expect fresh.downtime() == second.count(state => state != :running)
}

test "an answer isn't carried to a stop that's now longer" {
  var earlier = Queue.group(drawn(".xx..."), 2), fresh = Queue.group(drawn(".xxx.."), 2)
  earlier.answer(0, :unknown)
  carry_over(earlier, 2, edit fresh, 2, 0)
  expect fresh.stoppages == [Stoppage { from: 1, to: 4 }]
}

test "all of her saved work outlasts finding more downtime elsewhere" (
  seconds: List<State>,
  moves: List<Move>,
) {
  var saved = Queue.group(seconds, 2)
  for move in moves { play(move, edit saved) }

  found = Stoppage { from: seconds.size + 2, to: seconds.size + 3 }
  expect load_queue(seconds + drawn("..x"), saved.stoppages, saved.joins, 2).stoppages
    == saved.stoppages + [found]
}

// Each log is given as its first time and its last.
fn hours_ahead(earlier_first: Str, earlier_last: Str, first: Str, last: Str) -> Int {
  earlier = shift_of(["{earlier_first} PAL RUN", "{earlier_last} PAL NOTE"])
  edited = shift_of(["{first} PAL RUN", "{last} PAL NOTE"])
  head_start(earlier, edited) / 3600
}

test hours_ahead {
  "06:00", "14:00", "06:00", "07:00"                       => 0
  "06:00", "14:00", "08:00", "14:00"                       => -2
  "01:00", "06:00", "22:00", "06:00"                       => 3
  "22:00", "06:00", "01:00", "06:00"                       => -3
  "22:00", "06:00", "2027-01-09 01:00", "06:00"            => -3
  "2027-01-08 22:00", "06:00", "2027-01-09 01:00", "06:00" => -3
  "2027-01-08 22:00", "06:00", "2027-01-08 01:00", "06:00" => 21
  "2027-01-08 06:00", "14:00", "2028-01-08 06:00", "14:00" => -8760
}

test "a stop that the old log cut short is asked about again, as a whole" {
  var earlier = Queue.group(drawn(".xx"), 2), fresh = Queue.group(drawn(".xxxx."), 2)
  earlier.answer(0, :unknown)
  carry_over(earlier, 2, edit fresh, 2, 0)
  expect fresh.stoppages == [Stoppage { from: 1, to: 5 }]
}

test "an answer is kept if the restart that ended the old log turns out to have held" {
  (picture, answer) = each((".xx..x", stoppage.Answer.unknown), (".xx.x.", stoppage.Answer.waiting))
  var earlier = Queue.group(drawn(".xx"), 2), fresh = Queue.group(drawn(picture), 2)
  earlier.answer(0, :unknown)
  carry_over(earlier, 2, edit fresh, 2, 0)
  expect fresh.stoppages[0].answer == answer
}

test "her own split outlasts more of the stoppage, and so does the answer ahead of it" {
  var earlier = Queue.group(drawn(".xx.x"), 2), fresh = Queue.group(drawn(".xx.xxx."), 2)
  earlier.split(0, 3)
  for index in 0..2 { earlier.answer(index, :unknown) }

  carry_over(earlier, 2, edit fresh, 2, 0)
  expect fresh.stoppages
    == [Stoppage { from: 1, to: 3, answer: :unknown }, Stoppage { from: 4, to: 7 }]
}

// An edit of the log, which stops or starts the palletizer in some of its seconds, and of the line.
data Edit { flips: List<u8>, hold: Short }
type Short = Int where 1 <= it <= 4

// The model marks the stopped seconds on each side of her join.
test "however often the log and the line are edited, what's left of two joined stops is one stoppage" (
  edits: List<Edit>,
) {
  var seconds = drawn(each("x..xx..x...x", ".x.xx..xx..x", "xx..x....xb."))
  var queue = Queue.group(seconds, 2), hold: Hold = 2
  index = each(1, 2)
  var sides = [queue.stoppages[index - 1], queue.stoppages[index]].map(
    stop => List.filled_by(seconds.size, it => stop.covers(it) and seconds[it] != :running)
  )
  queue.join(index)
  for change in edits {
    for flip in change.flips[..min(2, change.flips.size)] {
      edit state = seconds[Int(flip) % seconds.size]
      state = if state == :running { :stopped } else { :running }
    }

    var fresh = Queue.group(seconds, change.hold)
    carry_over(queue, hold, edit fresh, change.hold, 0)

    for edit side in sides {
      for second, state in seconds { side[second] = side[second] and state != :running }
    }

    last = sides[0].find_last_where(it => it) else return
    first = sides[1].find(true) else return
    whole = fresh.stoppages.first_where(it => it.covers(last)) else panic("that second is stopped")
    expect whole.covers(first)

    // What a run that now holds has parted from the join is no longer on either side of it.
    for edit side in sides {
      for second in 0..seconds.size { side[second] = side[second] and whole.covers(second) }
    }

    queue = fresh
    hold = change.hold
  }
}

// Draws the stoppages that are left if she joins the first two of one shift, and it's edited to
// another. A restart has to run for two seconds.
fn after_join(earlier_picture: Str, picture: Str) -> Text {
  var earlier = Queue.group(drawn(earlier_picture), 2), fresh = Queue.group(drawn(picture), 2)
  earlier.join(1)
  earlier.answer(0, :unknown)
  carry_over(earlier, 2, edit fresh, 2, 0)
  List
    .filled_by(picture.size, second => {
      at = fresh.stoppages.find_where(it => it.covers(second)) else return "."
      if fresh.stoppages[at].answer == :waiting { "{at + 1}" } else { "A" }
    })
    .join("")
}

test after_join {
  "xx.....xx....", "xx.....xx...x" => "AAAAAAAAA...2"
  "xx.....xx....", "xx.....xxx..." => "1111111111..."
  "xx.....xx....", "x.......x...." => "111111111...."
  "xx.....xx....", "xx..x..xx...." => "111111111...."
  "xx.....xx....", "xxxxxxxxx...." => "111111111...."
  "xx.....xx....", "xx.......xx.." => "11.......22.."
  "xx.....xx....", "....x..xx...." => "....1..22...."
  "xx.x...xx....", "x..x...xx...." => "1..222222...."
  "xx.x...xx....", "x......xx...." => "111111111...."
}

test "a join that she has split again doesn't come back" {
  var earlier = Queue.group(drawn("xx...xx."), 2), fresh = Queue.group(drawn("x....xxx"), 2)
  earlier.join(1)
  earlier.split(0, each(2, 3, 5))
  carry_over(earlier, 2, edit fresh, 2, 0)
  expect fresh.stoppages.size == 2
}
