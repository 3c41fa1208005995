import ./playing { captions_in, Yard }

test "banners that are finished in one instant hang in the order that they were finished" {
  var yard = Yard(["ann"])
  titles = ["a", "b", "c", "d", "e", "f", "g"]
  for title in titles { yard.play("ann", ["new {title}", "dip 1", "hang"]) }
  yard.wait(30s)
  for title in reverse titles { yard.play("ann", ["use {title}", "finish"]) }
  expect captions_in(yard.send("ann", "gallery"))
    == "ann's a ann's b ann's c ann's d ann's e ann's f"

  yard.play("ann", ["discard c"])
  expect captions_in(yard.send("ann", "gallery"))
    == "ann's a ann's b ann's d ann's e ann's f ann's g"
}

test "a dyer's name makes no difference to a banner's place in the gallery" {
  var yard = Yard(["ann", "bob", "cat"])
  for dyer in ["ann", "bob", "cat"] { yard.play(dyer, ["new x", "dip 1", "hang"]) }
  yard.wait(30s)
  for dyer in ["bob", "cat", "ann"] { yard.play(dyer, ["finish"]) }
  expect captions_in(yard.send("ann", "gallery")) == "ann's x cat's x bob's x"
}
