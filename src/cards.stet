// The loop that one part's cards go around. Only this module can move a card.
//
//     free -> in work -> shipping -> stocked -> returning -> free
import server/store
import ./chain { CardCount, Chain, Minute, max_cards }
import ./trace { Delays, Holdup }

pub data Card {
  number: Int,
  emptied_at: Minute = 0,  // when its bin last left the store
  due: Minute = 0,         // when it arrives, if it's shipping or returning
  delays: Delays = Delays {},
}

// A part's deck of cards, which are numbered from 1. Each place is a queue, with the card that came
// first at the front.
pub type Loop {
  pub readonly free: List<Card> = [],       // on the maker's board, as permission to fill a bin
  pub readonly in_work: List<Card> = [],    // on the bin that's being filled
  pub readonly shipping: List<Card> = [],   // on a full bin, on its way to the store
  pub readonly stocked: List<Card> = [],    // on a full bin in the store
  pub readonly returning: List<Card> = [],  // on an empty bin, on its way to the maker
  pub readonly withdrawn: List<Card> = [],  // out of circulation
  pub readonly wanted: CardCount,           // how many the maker's plan keeps in circulation
}
  // Every card is in exactly one place, and no place has any other card.
  claim every number in 1..=max_cards {
    @free.count(card => card.number == number)
        + @in_work.count(card => card.number == number)
        + @shipping.count(card => card.number == number)
        + @stocked.count(card => card.number == number)
        + @returning.count(card => card.number == number)
        + @withdrawn.count(card => card.number == number)
      == 1
  }
  claim @free.size
      + @in_work.size
      + @shipping.size
      + @stocked.size
      + @returning.size
      + @withdrawn.size
    == max_cards
  // A card gets onto a full bin only by being started and then shipped.
  claim every method except [start_bin] {
    @in_work.size + @stock() <= old (@in_work.size + @stock())
  }
  claim every method except [ship_bin] { @stock() <= old @stock() }

pub Loop is store.Row

// Every card starts on a full bin in the store.
pub fn Loop.new(wanted: CardCount) -> Loop {
  claim result.stocked.size == wanted and result.circulating() == wanted

  var stocked = List<Card>(), withdrawn = List<Card>()
  for number in 1..max_cards + 1 {
    invariant stocked.size == min(number - 1, wanted)
      and stocked.size + withdrawn.size == number - 1
    invariant every other: Int {
      (stocked + withdrawn).count(card => card.number == other)
        == if 1 <= other < number { 1 } else { 0 }
    }

    if number <= wanted { stocked.push(Card { number }) } else { withdrawn.push(Card { number }) }
  }

  Loop { stocked, withdrawn, wanted }
}

pub fn Loop.circulating(self) -> Int { max_cards - @withdrawn.size }

// Full bins, whether they're in the store or on their way to it.
pub fn Loop.stock(self) -> Int { @shipping.size + @stocked.size }

// The numbers of the cards in circulation, in the order that their bins are taken from the store.
// The claims below show that no card overtakes another.
spec fn Loop.line(self) -> [Int] {
  (@stocked + @shipping + @in_work + @free + @returning).map(card => card.number)
}

// Added cards leave the store on empty bins. Surplus ones are withdrawn by `receive`, once they're
// free.
pub fn Loop.set_count(edit self, wanted: CardCount, now: Minute, due: Minute) {
  claim @wanted == wanted and @circulating() == max(old @circulating(), wanted)
  claim @in_work == old @in_work and @shipping == old @shipping and @stocked == old @stocked
  claim @free == old @free and (old @returning).is_prefix_of(@returning)
  claim every at in old @returning.size..@returning.size {
    @returning[at] == Card { number: @returning[at].number, emptied_at: now, due }
  }

  @wanted = wanted
  while @circulating() < wanted {
    @returning.push(Card { number: @withdrawn.remove(0).number, emptied_at: now, due })
  }
}

// Full bins that are due reach the store, and empty ones reach the maker.
pub fn Loop.receive(edit self, now: Minute) {
  claim @stock() == old @stock() and @in_work == old @in_work
  claim @circulating() >= min(old @circulating(), @wanted)
  claim @circulating() <= @wanted or @free.is_empty()
  claim @stocked + @shipping == old @stocked + old @shipping
  claim if old @circulating() <= @wanted { @free + @returning == old @free + old @returning }
  claim has_let_in(old @shipping, @shipping, now) and has_let_in(old @returning, @returning, now)
  claim every card in @free {
    (old @free).has(card) or ((old @returning).has(card) and card.due <= now)
  }

  while @shipping.size > 0 and @shipping[0].due <= now { @stocked.push(@shipping.remove(0)) }
  while @returning.size > 0 and @returning[0].due <= now { @free.push(@returning.remove(0)) }
  while @circulating() > @wanted { @withdrawn.push(@free.pop() else break) }
}

// Cards have left the front of a queue, up to the first that isn't due.
spec fn has_let_in(before: [Card], after: [Card], now: Minute) -> Bool {
  after.size <= before.size
    and after == before[before.size - after.size..]
    and (after.is_empty() or after[0].due > now)
}

pub fn Loop.start_bin(edit self) {
  require @free.size > 0

  // The first free card goes into work, and no other card moves.
  claim @in_work == old @in_work + [(old @free)[0]] and @free == (old @free)[1..]
  claim @shipping == old @shipping and @stocked == old @stocked
  claim @returning == old @returning and @withdrawn == old @withdrawn and @line() == old @line()

  @in_work.push(@free.remove(0))
}

pub fn Loop.ship_bin(edit self, due: Minute) {
  require @in_work.size > 0
  claim @in_work.size == old @in_work.size - 1 and @stock() == old @stock() + 1
  claim @shipping == old @shipping + [Card { ..(old @in_work)[0], due }]
  claim @stocked == old @stocked and @free == old @free and @returning == old @returning
  claim @line() == old @line()

  @shipping.push(Card { ..@in_work.remove(0), due })
}

// Uses up the oldest bins in the store, and sends their cards back.
pub fn Loop.empty_bins(edit self, bins: Size, now: Minute, due: Minute) {
  require @stocked.size >= bins

  // Just those cards leave the store, and they join the end of the returning ones in that order.
  claim @stocked == (old @stocked)[bins..] and (old @returning).is_prefix_of(@returning)
  claim every at in 0..bins {
    @returning[old @returning.size + at]
      == Card { number: (old @stocked)[at].number, emptied_at: now, due }
  }

  // No other card moves.
  claim @free == old @free and @in_work == old @in_work and @shipping == old @shipping
  claim @withdrawn == old @withdrawn

  for _ in 0..bins {
    @returning.push(Card { number: @stocked.remove(0).number, emptied_at: now, due })
  }
}

// Counts this minute against each card on the board.
pub fn Loop.hold_up(edit self, chain: Chain, holdup: Holdup) {
  claim identical(self, Loop { ..old self, free: @free })
  claim @free.size == old @free.size and every at, was in old @free {
    @free[at] == Card { ..was, delays: @free[at].delays }
      and @free[at].delays.have_added(was.delays, holdup)
  }

  claim @line() == old @line()

  for edit card in @free { card.delays.add_minute(chain, holdup) }
}

// Returns the card that's next in line to bring the store up to `bins`. It may be a surplus one on
// its way back, which will be withdrawn instead.
pub fn Loop.awaited(self, bins: Int) -> read Card {
  require @stocked.size < bins <= @circulating()
  proved require @stocked.size < bins <= @circulating()
  claim result == (@stocked + @shipping + @in_work + @free + @returning)[bins - 1]

  var ahead = bins - 1 - @stocked.size
  if ahead < @shipping.size { return @shipping[ahead] }
  ahead -= @shipping.size
  if ahead < @in_work.size { return @in_work[ahead] }
  ahead -= @in_work.size
  if ahead < @free.size { return @free[ahead] }
  @returning[ahead - @free.size]
}
