import ../world { World }

test "a word's tile has its letters in order, and the shape for its supply" {
  drawn = tiles(World(:rush_hour).tracks[0], stock.usual)
  spelled = drawn.map(tile => {
    (first, second, third) = tile.letters
    ("{Char(u8(first))}{Char(u8(second))}{Char(u8(third))}", tile.supply)
  })

  expect [spelled[0], spelled[3], spelled[17]]
    == [("CUG", :plentiful), ("CGG", :scarce), ("CUA", :rare)]
}
