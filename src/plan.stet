// What a player decides for their workshop.
import ./chain { CardCount, Chain, PartId, WorkshopId }

// `cards` are kept in circulation, and the machine waits until `batch` of them are free.
pub data Setting { part: PartId, cards: CardCount, batch: CardCount }

// Each of a workshop's parts, in the order that its machine changes over to them.
pub data Plan { order: List<Setting> }

// `at` is a position in the plan.
pub type Flaw = not_each_part_once | too_few_cards(at: Size, fewest: Int)

// Returns why a workshop can't run on this plan, or none if it can.
pub fn Plan.flaw(self, chain: Chain, workshop: WorkshopId) -> Flaw? {
  parts = chain.workshops[workshop].parts
  if @order.map(setting => setting.part).sorted() != parts { return :not_each_part_once }

  for at, setting in @order {
    fewest = fewest_cards(setting.batch, chain.largest_draw(setting.part))
    if setting.cards < fewest { return :too_few_cards(at, fewest) }
  }

  none
}

// With fewer cards than this, a maker could wait for a batch of free cards while the next workshop
// waits for `draw` full bins, and neither would ever move again.
fn fewest_cards(batch: Int, draw: Int) -> Int {
  // However that many are split between the board and the store, one side can act.
  claim every free: Int { free >= batch or result - free >= draw }
  claim result - 1 <= (batch - 1) + (draw - 1)

  batch + draw - 1
}
