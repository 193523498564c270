import ./helpers { kept_of }

// The seconds that History leaves out of the later shift. Each may be kept beside the other.
fn repeated(first: Kept, next: Kept) -> Int {
  expect next.clash([first]) is none and first.clash([next]) is none
  counted = count_once([first, next])
  expect counted[0] == first
  next.downtime() - counted[1].downtime()
}

const restarted = """
  16:00:00 PAL RUN
  23:59:00 PAL STOP
  00:01:00 PAL RUN
  00:01:30 PAL STOP
  00:04:00 PAL NOTE End
  """

test "a second is repeated only if both shifts have it as downtime, even if an older version kept them" {
  (from, to, seconds) = each(
    ("00:00:00", "00:00:01", 1),
    ("00:01:00", "00:01:30", 0),
    ("00:01:00", "00:01:31", 1),
    ("00:03:59", "00:10:00", 1),
    ("00:04:00", "00:10:00", 0),
  )
  var first = kept_of(restarted, date: "2027-01-04")
  var next =
    kept_of("00:00 PAL RUN\n{from} PAL STOP\n{to} PAL RUN\n08:00 PAL NOTE", date: "2027-01-05")
  if each(false, true) { first.losses[0].spells = [] }
  if each(false, true) { next.losses[0].spells = [] }
  expect repeated(first, next) == seconds
}

test "a stop in a planned break is counted once too" {
  first = kept_of("01:00 PAL RUN\n09:01 PAL STOP\n09:05 PAL NOTE", date: "2027-01-04")
  next = kept_of("09:02 PAL STOP\n09:04 PAL RUN\n17:00 PAL NOTE", date: "2027-01-04")
  expect first.losses[0].lost == 0 and repeated(first, next) == 120
}
