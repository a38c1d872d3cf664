import ./samples { item }

fn fit(core: PartNumber, latest: PartNumber) -> Fit { Fit { core, latest } }

test "a core with a choice leaves the deposit that another one needs" {
  fits = [fit("X", "A"), fit("X", "B"), fit("A", "A")]
  expect pair_off([item("X"), item("A")], [item("A"), item("B")], fits)
    == [Pairing { core: 0, deposit: 1, quantity: 1 }, Pairing { core: 1, deposit: 0, quantity: 1 }]
}

test "any number of deposits can be open, but the cores have to fit the flow" {
  most = item("A", u32.max_value())
  expect pair_off([most], [item("A", Int.max_value())], [fit("A", "A")])
    == [Pairing { core: 0, deposit: 0, quantity: most.quantity }]
  expect pair_off([most, item("A")], [item("A")], [fit("A", "A")]) fails TooLarge {}
}

const numbers: List<PartNumber> = ["A", "B", "C"]

type AnyNumber = Int where 0 <= it < 3
type Few = Int where 1 <= it <= 2
type Drawn { number: AnyNumber, quantity: Few }

// How many of each entry were paired. Lists compare item by item, so the greatest one is the one
// that most prefers the earlier entries.
type Used { cores: List<Int> = [0, 0, 0], deposits: List<Int> = [0, 0, 0] }

// Tries every deposit, and no deposit, for each single core. `singles` has their entries'
// positions.
fn best_by_search(
  cores: [Item],
  deposits: [Item],
  fits: [Fit],
  singles: [Int],
  used: Used,
) -> Used {
  core = singles.first() else return used
  var best = best_by_search(cores, deposits, fits, singles[1..], used)
  for deposit, held in deposits {
    if not fits.has(fit(cores[core].part, held.part)) { continue }
    if used.deposits[deposit] == held.quantity { continue }
    var next = copy used
    next.cores[core] += 1
    next.deposits[deposit] += 1
    found = best_by_search(cores, deposits, fits, singles[1..], next)
    if found.cores > best.cores { best.cores = found.cores }
    if found.deposits > best.deposits { best.deposits = found.deposits }
  }

  best
}

test "no search finds a better pairing" (
  returned: [Drawn; 3],
  held: [Drawn; 3],
  does_fit: [[Bool; 3]; 3],
) {
  cores = returned.map(entry => item(numbers[entry.number], entry.quantity))
  deposits = held.map(entry => item(numbers[entry.number], entry.quantity))

  var fits = List<Fit>()
  for core in returned {
    for deposit in held {
      if does_fit[core.number][deposit.number] {
        fits.push_unique(fit(numbers[core.number], numbers[deposit.number]))
      }
    }
  }

  var used = Used {}
  for pairing in pair_off(cores, deposits, fits) {
    expect fits.has(fit(cores[pairing.core].part, deposits[pairing.deposit].part))
    used.cores[pairing.core] += pairing.quantity
    used.deposits[pairing.deposit] += pairing.quantity
  }

  singles = [0, 1, 2].flat_map(at => List.filled(cores[at].quantity, at))
  expect used == best_by_search(cores, deposits, fits, singles, Used {})
}
