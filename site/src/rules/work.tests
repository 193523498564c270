import ./layout

test "the open shift stands in for just the edition of its file that it knows of" {
  work = Work { id: "a", stamp: "1", plant_line: each(none, some(layout.example)) }
  (id, stamp, tie) =
    each<(Str, Str, Tie)>(("a", "1", :stands_in), ("a", "2", :old_copy), ("b", "1", :unrelated))
  expect work.origin().tie_to(Edition { id, stamp }) == tie
  expect Work {}.origin().tie_to(Edition { id, stamp: "" }) == :unrelated
}
