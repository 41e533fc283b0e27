import ./stock

fn carrier_for(fleet: Fleet, word: code.Word) -> Size {
  fleet.carriers.find_where(carrier => carrier.kind == word) else panic("every word has one")
}

test "a reader takes a bead only from a loaded carrier for its very word" {
  var fleet = Fleet(stock.usual), strand = Strand([:agg, :agg, :cgu])
  (rare, synonym) = (carrier_for(fleet, :agg), carrier_for(fleet, :cgu))
  strand.board(0)
  expect deliver(edit fleet, synonym, edit strand, 0) == :refused
  expect deliver(edit fleet, rare, edit strand, 0) == :stepped
  expect deliver(edit fleet, rare, edit strand, 0) == :refused
  fleet.reload(rare)
  expect deliver(edit fleet, rare, edit strand, 0) == :stepped
  expect deliver(edit fleet, synonym, edit strand, 0)
    == :finished([:arginine, :arginine, :arginine])
}
