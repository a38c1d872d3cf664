test "a core with a choice leaves the deposit that another one needs" {
  cores = [Cores { quantity: 1, fits: [0, 1] }, Cores { quantity: 1, fits: [0] }]
  expect pair_off(cores, [1, 1])
    == [Pairing { core: 0, deposit: 1, quantity: 1 }, Pairing { core: 1, deposit: 0, quantity: 1 }]
}

test "any number of deposits can be open, but the cores have to fit the flow" {
  most = Cores { quantity: u32.max_value(), fits: [0] }
  expect pair_off([most], [Int.max_value()])
    == [Pairing { core: 0, deposit: 0, quantity: most.quantity }]
  expect pair_off([most, Cores { quantity: 1, fits: [0] }], [1]) fails TooLarge {}
}

type Few = Int where 1 <= it <= 2
type Drawn { quantity: Few, fits: [Bool; 3] }

// How many of each entry were paired. Lists compare item by item, so the greatest one is the one
// that most prefers the earlier entries.
type Used { cores: List<Int> = [0, 0, 0], deposits: List<Int> = [0, 0, 0] }

// Tries every deposit, and no deposit, for each single core. `singles` has their entries'
// positions.
fn best_by_search(cores: [Cores], deposits: [Quantity], singles: [Int], used: Used) -> Used {
  core = singles.first() else return used
  var best = best_by_search(cores, deposits, singles[1..], used)
  for deposit in cores[core].fits {
    if used.deposits[deposit] == deposits[deposit] { continue }
    var next = copy used
    next.cores[core] += 1
    next.deposits[deposit] += 1
    found = best_by_search(cores, deposits, singles[1..], next)
    if found.cores > best.cores { best.cores = found.cores }
    if found.deposits > best.deposits { best.deposits = found.deposits }
  }

  best
}

test "no search finds a better pairing" (drawn: [Drawn; 3], open: [Few; 3]) {
  cores = drawn.map(core => Cores {
    quantity: core.quantity,
    fits: [Size(0), 1, 2].filter(at => core.fits[at]),
  })

  deposits = open.map(quantity => Quantity(quantity))

  var used = Used {}
  for pairing in pair_off(cores, deposits) {
    expect cores[pairing.core].fits.has(pairing.deposit)
    used.cores[pairing.core] += pairing.quantity
    used.deposits[pairing.deposit] += pairing.quantity
  }

  singles = [0, 1, 2].flat_map(at => List.filled(cores[at].quantity, at))
  expect used == best_by_search(cores, deposits, singles, Used {})
}
