import sim
import ./plain

// Chooses among nights whose temperatures are their own places in the list.
fn choose_by_weight(all: [Int]) -> List<Int> {
  blocks = List.filled_by(all.size / lanes, row => {
    Block { temperature: row_by(k => F32(row * lanes + k)) }
  })

  var weights = Weights(), chosen = List.filled(blocks.size, Block {})
  weights.lay_out(blocks.size, row => amounts_by(k => i32(all[row * lanes + k])))
  expect weights.matches == all.count(weight => weight > 0)
  weights.choose(blocks, edit chosen)
  chosen.flat_map(block => block.temperature.map(place => place.to_int() else panic("it's whole")))
}

// Small weights put points exactly on their ends, and empty blocks have to be passed over.
fn any_weights() -> List<Int> {
  var all = List<Int>()
  for _ in 0..=Sim.below(12) {
    limit = sim.one_of([1, 1, 2, 4, 65_537])
    for _ in 0..lanes { all.push(Sim.below(limit)) }
  }

  all[Sim.below(all.size)] = sim.one_of([1, 65_536])
  all
}

test "each night gets its share of the copies, to within one" (_run: u16) {
  all = any_weights()
  chosen = choose_by_weight(all)
  expect chosen == plain.choose_by_weight(all)
  expect chosen.size == all.size
  total = all.sum()
  for index, weight in all {
    copies = chosen.count(source => source == index)
    expect (copies * total - weight * all.size).abs() < total
  }
}

test "the heaviest weights keep each night once" {
  expect choose_by_weight(List.filled(64, 65_536)) == List.filled_by(64, index => index)
}

test "a closer night never weighs less" {
  reading = each(F32(-4.0), 0.0, 12.5)
  side = each(F32(-1.0), 1.0)

  // These are a hundredth of a degree Fahrenheit apart.
  weights = List.filled_by(200, step => weight_of(reading + side * F32(step) / 180.0, reading))
  expect weights[0] == 65_536 and weights.reversed().is_sorted()
  for step in 10..140 { expect weights[step - 10] > weights[step] }
  expect weights[149] > 0 and weights[151] == 0
}
