fn numbers(place: [Card]) -> List<Int> { place.map(card => card.number) }

test "a card goes around the loop, and arrives only when it's due" {
  var cards = Loop(2)
  cards.empty_bins(1, now: 0, due: 5)
  cards.receive(4)
  expect numbers(cards.returning) == [1] and cards.free.is_empty()
  cards.receive(5)
  expect numbers(cards.free) == [1]
  cards.start_bin()
  expect numbers(cards.in_work) == [1] and cards.stock() == 1
  cards.ship_bin(due: 20)
  cards.receive(19)
  expect numbers(cards.shipping) == [1] and cards.stock() == 2
  cards.receive(20)
  expect numbers(cards.stocked) == [2, 1]
}

test "surplus cards are withdrawn as they come back, and added ones start on empty bins" {
  var cards = Loop(3)
  cards.set_count(2, now: 0, due: 5)
  cards.receive(0)
  expect cards.stock() == 3

  cards.empty_bins(2, now: 0, due: 5)
  cards.receive(5)
  expect numbers(cards.free) == [1] and numbers(cards.withdrawn).last() == 2

  cards.set_count(4, now: 5, due: 10)
  expect numbers(cards.returning) == [4, 5] and cards.stock() == 1
}

test "a store awaits the next card in line, even a surplus one" {
  var cards = Loop(2)
  cards.empty_bins(1, now: 0, due: 5)
  cards.empty_bins(1, now: 1, due: 6)
  cards.set_count(1, now: 2, due: 7)
  expect cards.awaited(1).number == 1

  cards.receive(5)
  expect numbers(cards.withdrawn).last() == 1 and cards.awaited(1).number == 2
}
