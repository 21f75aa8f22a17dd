fn seconds_for(kind: Kind, seconds: sections.SectionSeconds, extra: ExtraTime) -> Int {
  working_seconds([Section { kind, seconds }], extra)
}

test "each kind of section gets its own extra time" {
  extra = ExtraTime {
    multiple_choice: 10,
    written: 20,
    calculation: 30,
    diagram: 40,
    practical: 50,
  }

  expect Kind.all.map(kind => seconds_for(kind, 100, extra)) == [110, 120, 130, 140, 150]
}

test "a part of a second is rounded in her favor" {
  expect seconds_for(:written, 1, ExtraTime { written: 1 }) == 2
  expect seconds_for(:written, 1_000, ExtraTime { written: 33 }) == 1_330
  expect seconds_for(:written, 1_001, ExtraTime { written: 33 }) == 1_332
}
