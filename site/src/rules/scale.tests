test "each scale runs between the grades that its title gives" {
  ranges = Scale.all.map(scale => scale.range_label(0, scale.top))
  expect ranges == ["A1 to C2", "1.0 to 9.0", "0 to 10", "0 to 20", "0 to 30"]
}

expect Scale.cefr.label(5) == "B1+"
expect Scale.bands.label(11) == "6.5"
expect Scale.cefr.range_label(6, 6) == "B2"

test "each grade has a label of its own, which isn't blank" {
  for scale in Scale.all {
    labels = Set.of(List.filled_by(scale.top + 1, grade => scale.label(grade)))
    expect labels.size == scale.top + 1 and not labels.has("")
  }
}
