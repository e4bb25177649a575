// A bird's fat, which is counted in hundredths of a gram.

pub const max_fat = 240

// What it costs to flee from a hawk.
pub const dash_cost = 2

// A bird burns one more unit in each turn for every so many that it carries.
const load_per_unit = 80

pub type Fat = Int where 0 <= it <= max_fat

// What a turn of this much effort costs a bird that carries this much fat.
pub fn turn_cost(effort: u8, fat: Fat) -> u16 { u16(effort + fat / load_per_unit) }

// What's left after a meal and then a cost. A full bird leaves the rest of its meal, and a bird
// that reaches zero has starved, so no later meal can help it.
pub fn after(fat: Fat, meal: Fat, cost: u16) -> Fat {
  if fat == 0 { 0 } else { max(min(fat + meal, max_fat) - cost, 0) }
}

// Other modules can't write these fields, so `eat` and `burn` are the only ways that fat changes.
pub type Reserve {
  pub readonly fat: Fat,
  pub readonly brought: Fat,
  pub readonly eaten: Int = 0,
  pub readonly burned: Int = 0,
}
  claim @fat == @brought + @eaten - @burned

pub fn Reserve.new(fat: Fat) -> Reserve { Reserve { fat, brought: fat } }

pub fn Reserve.eat(edit self, meal: Fat) {
  claim @fat == after(old @fat, meal, 0)
  claim old @eaten <= @eaten <= old @eaten + meal
  claim @burned == old @burned and @brought == old @brought

  if @fat == 0 { return }
  swallowed = min(meal, max_fat - @fat)
  @fat += swallowed
  @eaten += swallowed
}

pub fn Reserve.burn(edit self, cost: u16) {
  claim @fat == max(old @fat - cost, 0)
  claim @eaten == old @eaten and @brought == old @brought

  paid = min(Int(cost), @fat)
  @fat -= paid
  @burned += paid
}
