import ./layout

type Minute = Int where 0 <= it < 1440

test "a day's undated lines are timed as they happened, or else she's told to date them" (
  start: Minute,
  minutes: List<Minute>,
) {
  times = ([0] + minutes.map(it => Int(it))).sorted()
  clocks = times.map(it => "{(start + it) / 60 % 24}:{((start + it) % 60).zero_pad(2)}")
  text = each("", "1970-01-01 ") + clocks.map(it => "{it} PAL STOP").join("\n")

  entries = AlarmLog.read(text).entries
  is_right = entries.map(it => it.ms / 60_000 - start) == times
  is_told = Preview.of(text, layout.example).cautions.any(it => it.contains("over 12 hours"))
  expect is_told != is_right
}
