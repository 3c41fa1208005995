import ./playing { Yard }

test "the pattern book shows six patterns, two abreast, in 80 columns" {
  var yard = Yard(["ann"])
  lines = yard.send("ann", "patterns").lines()
  expect lines.size == 33 and lines.all(line => line.char_count() <= 80)
  expect [0, 11, 22].map(at => lines[at].words().list().join(" "))
    == ["tide diamond", "heart boat", "moon fish"]
}

test "the vat's color follows its air" {
  var yard = Yard(["ann"])
  yard.play("ann", ["new x"])
  stages: List<(List<Int>, Int, Text)> = [
    ([7, 1], 14, "The vat is clear yellow, with a coppery bloom. A layer dipped now sets in 22s."),
    ([1], 18, "The vat is olive green. A layer dipped now sets in 24s."),
    ([9, 6], 39, "The vat is olive green. A layer dipped now sets in 34s."),
    ([1], 43, "The vat is murky, with streaks of blue. A layer dipped now sets in 36s."),
    ([9, 2], 60, "The vat has turned blue with air, and won't dye until it has rested."),
  ]

  for (depths, air, condition) in stages {
    for depth in depths { yard.play("ann", ["dip {depth}", "rinse"]) }
    expect yard.state.vat.air == air
    expect yard.send("ann", "vat").lines()[0] == condition
  }
}

test "in color, paste is brown and a layer that hasn't set is green" {
  var yard = Yard(["ann"])
  yard.play("ann", ["new x", "color on", "paste a1", "dip 1"])
  (pasted, green) = ("\u{1b}[48;5;230m\u{1b}[38;5;130m><\u{1b}[0m", "\u{1b}[48;5;185m  \u{1b}[0m")
  expect yard.send("ann", "look").lines()[9] == "1 {pasted}{green.repeat(12)}"
}
