import ./playing { Yard }
import ./replies { title_taken }

test "a title is 1 to 16 letters, digits or hyphens, and its case is ignored" {
  var yard = Yard(["ann"])
  expect yard.send("ann", "new {each("abcdefghijklmnopq", "a_b")}")
    == "! A name is 1 to 16 letters, digits or hyphens."
  yard.play("ann", ["new Sail"])
  expect yard.send("ann", "new SAIL") == title_taken
}

test "a shade or a pattern that doesn't exist is refused" {
  var yard = Yard(["ann"])
  yard.play("ann", ["new x"])
  expect yard.send("ann", "sketch 5 a1") == "! A shade is 0 (white) to 4 (darkest)."
  expect yard.send("ann", "target whale")
    == "! Name one of the patterns, or give 9 rows of 13 shades (0 to 4), top row first."
}
