import ./playing { Yard }

test "paste goes on the banner that's on the bench" {
  var yard = Yard(["ann"])
  expect yard.send("ann", "paste a1") == "! There's no banner on your bench. Try: new TITLE"
  yard.play("ann", ["new flag", "new moon", "use flag", "paste a1-c2 m9", "scrape b2"])
  expect yard.send("ann", "look ann flag") == """
    ann's flag
    9  . . . . . . . . . . . . x
    8  . . . . . . . . . . . . .
    7  . . . . . . . . . . . . .
    6  . . . . . . . . . . . . .
    5  . . . . . . . . . . . . .
    4  . . . . . . . . . . . . .
    3  . . . . . . . . . . . . .
    2  x . x . . . . . . . . . .
    1  x x x . . . . . . . . . .
       a b c d e f g h i j k l m
    """
  expect yard.state.banner(("ann", "moon")).cloth.squares.all(square => not square.is_pasted)
}

test "anyone may look at a banner, but only its owner may touch it" {
  var yard = Yard(["ann", "bo"])
  yard.play("ann", ["new flag", "paste a1"])
  before = yard.send("bo", "look ann flag")
  expect yard.send("bo", "banners ann") == "flag"
  expect yard.send("bo", "{each("use", "discard")} flag") == "! There's no such banner."

  yard.play("bo", ["new flag", "paste all", "discard flag"])
  expect yard.send("bo", "look ann flag") == before
  expect yard.send("bo", "look").starts_with("! There's no banner on your bench.")
}

test "a title is used once, and a dyer keeps 40 banners at most" {
  var yard = Yard(["ann"])
  for number in 0..40 { yard.play("ann", ["new {number}"]) }
  expect yard.send("ann", "new 7") == "! You already have a banner with that title."
  expect yard.send("ann", "new more") == "! You have 40 banners. Discard one first."
  yard.play("ann", ["discard 7", "paste a1", "new more"])
}
