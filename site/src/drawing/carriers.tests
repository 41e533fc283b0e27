import ../rules/code { Word }
import ../world { World }

test "each word's carriers are all drawn, with its color and its shape, however many are empty" {
  var world = World(:rush_hour)
  world.run(each(0, 30))
  drawn = clovers(world.swarm)
  expect drawn.size == 6 * (36 + 3 + 1) and drawn.any(clover => clover.load == 0)
  for word in Word.all {
    color = ink.bead_color(word.bead)
    expect drawn.count(
      clover => clover.color == color and clover.supply == stock.usual.supply(word)
    ) == stock.usual.carriers(word)
  }
}
