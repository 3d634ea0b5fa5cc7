// The food that an owner lives on. Amounts are the turf's, so a thousand make a milligram.

pub const full_reserve = 60_000

// The gap between these keeps an owner from changing its mind at every bite.
const hungry_below = 30_000
const fed_at = 45_000

pub type Reserve { pub readonly amount: Size, pub readonly is_hungry: Bool }
  claim @amount <= 60_000
  claim if @is_hungry { @amount < 45_000 } else { @amount >= 30_000 }

pub fn Reserve.new() -> Reserve { Reserve { amount: full_reserve, is_hungry: false } }

// It's what `before` comes to after a tick in which this much was eaten and burned. What doesn't
// fit is lost.
pub spec fn Reserve.follows(self, before: Reserve, eaten: Int, burned: Int) -> Bool {
  @amount == max(min(before.amount + eaten - burned, 60_000), 0)
    and @is_hungry == (@amount < (if before.is_hungry { 45_000 } else { 30_000 }))
}

pub fn Reserve.step(edit self, eaten: Size, burned: Size) {
  claim @follows(old self, eaten, burned)

  @amount = (@amount + eaten - burned).clamp(0, full_reserve)
  if @amount < hungry_below { @is_hungry = true }
  if @amount >= fed_at { @is_hungry = false }
}

test "hunger begins below 30 mg, and ends at 45" {
  var food = Reserve()
  food.step(0, 30_000)
  expect not food.is_hungry
  food.step(0, 1)
  expect food.is_hungry
  food.step(15_000, 0)
  expect food.is_hungry and food.amount == 44_999
  food.step(1, 0)
  expect not food.is_hungry
  food.step(0, 15_000)
  expect not food.is_hungry
}

test "what doesn't fit is lost" {
  var food = Reserve()
  food.step(5000, 18)
  expect food.amount == 60_000
  food.step(0, 18)
  expect food.amount == 59_982
}
