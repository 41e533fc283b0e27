test "a word has 36 carriers, 3 or 1, and they all start out loaded" {
  carriers = Fleet(stock.usual).carriers
  expect Word.agg.synonyms().map(word => carriers.count(c => c.kind == word)) == [36, 3, 1]
  expect carriers.all(carrier => carrier.cargo is not none)
}

test "a carrier gives up its bead once, until it's reloaded" {
  var fleet = Fleet(stock.usual)
  expect fleet.unload(0) == some(:leucine)
  expect fleet.unload(0) is none
  fleet.reload(0)
  expect fleet == Fleet(stock.usual)
}

test "a fleet has the carriers that it's given" (counts: [stock.CarrierCount; 18]) {
  carriers = Fleet(Stock { counts }).carriers
  expect Word.all.map(word => carriers.count(carrier => carrier.kind == word)) == counts
}
