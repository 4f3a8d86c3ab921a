// The terms of a what-if's claims. They describe one shift without knowing how many will follow it.
// Each is none if running that far would panic.
part of history

spec fn History.cost_of(
  self,
  number: Int,
  from_shift: Int,
  other_plans: Map<WorkshopId, Plan>,
) -> Int? {
  if number < from_shift and @shifts.get(number - 1) is some(played) { return played.bill.cost() }
  floor = try @floor_after(number - 1, from_shift, other_plans)
  bill = try @bill_for(floor, number, from_shift, other_plans)
  bill.cost()
}

spec fn History.floor_after(
  self,
  number: Int,
  from_shift: Int,
  other_plans: Map<WorkshopId, Plan>,
) -> Floor? {
  if number <= 0 { return @opening_floor() }
  floor = try @floor_after(number - 1, from_shift, other_plans)
  @floor_left_by(floor, number, from_shift, other_plans)
}

// A spec function reaches code that may panic only through an ordinary one with an optional result.
fn History.opening_floor(self) -> Floor? { shift.opening_floor(@chain, @starting_plans) }

fn History.floor_left_by(
  self,
  take floor: Floor,
  number: Int,
  from_shift: Int,
  other_plans: Map<WorkshopId, Plan>,
) -> Floor? {
  _ = shift.run(edit floor, @chain, @plans_in(number, from_shift, other_plans))
  floor
}

fn History.bill_for(
  self,
  take floor: Floor,
  number: Int,
  from_shift: Int,
  other_plans: Map<WorkshopId, Plan>,
) -> Bill? {
  Bill(@chain, shift.run(edit floor, @chain, @plans_in(number, from_shift, other_plans)))
}
