// A supply chain: its workshops, the parts that they make, and what customers order. It's fixed for
// the whole of a game. Every quantity is a number of bins.

pub const shift_minutes = 480

pub const max_shifts = 31
pub const max_cards = 40

// Positions in `Chain.workshops` and `Chain.parts`.
pub type WorkshopId = Size
pub type PartId = Size

// Working minutes since the game began. The clock stands still between shifts.
pub type Minute = Int

pub type CardCount = Int where 1 <= it <= max_cards
pub type BinsNeeded = Int where 1 <= it <= 10
pub type StockPrice = Int where 0 <= it <= 1_000
pub type MissPrice = Int where 0 <= it <= 100_000

// What one bin of a part takes of another.
pub data Need { part: PartId, bins: BinsNeeded }

pub data Part {
  name: Text,
  maker: WorkshopId,
  minutes_per_bin: Int,
  travel_minutes: Int,  // each way, between the maker and the part's store
  changeover_minutes: Int,
  changeover_from: List<(PartId, Int)>,  // exceptions, by the part that was made before
  needs: List<Need>,
  sales: List<Int>,  // customers' orders in shift 1, 2 and so on

  // Games that were saved without prices are read with these defaults.
  stock_price: StockPrice = 1,  // for holding one bin for a whole shift
  miss_price: MissPrice = 50,   // for each missed order
}

pub data Workshop { name: Text, parts: List<PartId> }

// Suppliers come before the workshops that they supply, and so do their parts.
pub data Chain { workshops: List<Workshop>, parts: List<Part> }

// How long an emptied bin takes to come back full, if its card never has to wait.
pub fn Part.round_trip(self) -> Int { @travel_minutes + @minutes_per_bin + @travel_minutes }

pub fn Part.changeover_after(self, previous: PartId) -> Int {
  (_, minutes) =
    @changeover_from.first_where(((from, _)) => from == previous) else return @changeover_minutes
  minutes
}

// The last figure goes on for the rest of the game. Shift 0, the rehearsal, sells what shift 1
// does.
pub fn Part.orders_in(self, shift: Int) -> Int {
  if @sales.is_empty() { 0 } else { @sales[shift.clamp(1, @sales.size) - 1] }
}

pub fn Chain.orders_in(self, shift: Int) -> Int { @parts.sum(part => part.orders_in(shift)) }

// The chain as it's known once this shift has run. Shift 1's sales are known from the start. Every
// part gets a figure for each known shift, since the length of its list would hint at what's to
// come.
pub fn Chain.known_after(self, shift: Int) -> Chain {
  claim result.workshops == @workshops and result.parts.size == @parts.size
  claim every id, part in @parts { result.parts[id] == part.known_after(shift) }

  Chain { ..self, parts: @parts.map(part => part.known_after(shift)) }
}

pub fn Part.known_after(self, shift: Int) -> Part {
  // The orders that are known are the real ones.
  claim every known in 0..=max(1, shift) { result.orders_in(known) == @orders_in(known) }
  claim result.sales.size == max(1, shift) and result == Part { ..self, sales: result.sales }
  claim every at, orders in result.sales { orders == @orders_in(at + 1) }

  Part { ..self, sales: List.filled_by(max(1, shift), at => @orders_in(at + 1)) }
}

pub fn Chain.find_workshop(self, name: Str) -> WorkshopId? {
  @workshops.find_where(workshop => workshop.name == name)
}

pub fn Chain.find_part(self, name: Str) -> PartId? { @parts.find_where(part => part.name == name) }

// The most bins that anyone takes from this part's store at once. A customer takes one.
pub fn Chain.largest_draw(self, id: PartId) -> Int {
  var largest = 1
  for part in @parts {
    for need in part.needs {
      if need.part == id { largest = max(largest, need.bins) }
    }
  }

  largest
}
