// Pairs off returned cores with deposits.
//
// Giving each core the first deposit that it fits could turn away a later core that fits only that
// one, so this is solved as a flow from the cores to the deposits. Its nodes are part numbers, and
// not entries, or a number that's repeated in both lists would need an edge for each pair of them.
import graph
import ./amounts { Quantity, TooLarge }
import ./catalog { Item, PartNumber }

// A core of this number may cancel any deposit whose latest number is `latest`.
pub data Fit { core: PartNumber, latest: PartNumber }

// `core` and `deposit` are positions in their lists.
pub data Pairing { core: Size, deposit: Size, quantity: Quantity }

pub spec fn Pairing.is_allowed(self, cores: [Item], deposits: [Item], fits: [Fit]) -> Bool {
  @core < cores.size and @deposit < deposits.size and any fit in fits {
    fit.core == cores[@core].part and fit.latest == deposits[@deposit].part
  }
}

// Pairs as many as possible. Where there's a choice, it prefers the earlier entries of both lists.
// The deposits are given under their latest numbers, and each fit has to be between numbers that
// are in those lists.
pub fn pair_off(cores: [Item], deposits: [Item], fits: [Fit]) -> List<Pairing> {
  claim succeeds == has_room(cores, deposits, fits)
  claim if succeeds {
    every pairing in result { pairing.is_allowed(cores, deposits, fits) }
  }

  var core_queues = Queues(cores), deposit_queues = Queues(deposits)
  counts = count_pairs(core_queues, deposit_queues, fits)

  var pairings = List<Pairing>()
  for at, fit in fits {
    invariant every pairing in pairings { pairing.is_allowed(cores, deposits, fits) }

    var left = Int(counts[at])
    while left > 0 {
      core = core_queues.first(fit.core)
      deposit = deposit_queues.first(fit.latest)
      quantity = min(left, min(core.quantity, deposit.quantity))
      pairings.push(Pairing { core: core.at, deposit: deposit.at, quantity })
      core_queues.remove(fit.core, quantity)
      deposit_queues.remove(fit.latest, quantity)
      left -= quantity
    }
  }

  pairings.sorted_by(pairing => pairing.core)
}

// A flow counts in 32 bits, and its network has at most 2^30 nodes and as many edges.
pub spec fn has_room(cores: [Item], deposits: [Item], fits: [Fit]) -> Bool {
  cores.sum(core => core.quantity) < (1 << 32)
    and cores.size + deposits.size + max(fits.size, 2) <= (1 << 30)
}

// The units of one entry that haven't been paired yet.
type Unpaired { at: Size, quantity: Quantity }

// What's left of each number's entries, earliest first.
type Queues { entries: [Item], by_number: Map<PartNumber, Deque<Unpaired>> }
  claim every number, queue in @by_number {
    every unpaired in queue.items() { @entries.get(unpaired.at)?.part == number }
  }

fn Queues.new(entries: [Item]) -> Queues {
  claim result.entries == entries

  var by_number = Map<PartNumber, Deque<Unpaired>>()
  for at, entry in entries {
    edit queue = by_number.get_or_insert(entry.part, Deque())
    queue.push_back(Unpaired { at, quantity: entry.quantity })
  }

  Queues { entries, by_number }
}

fn Queues.first(self, number: PartNumber) -> Unpaired {
  claim result.at < @entries.size and @entries[result.at].part == number

  @by_number[number][0]
}

// Removes units from the number's first entry, which has to have that many.
fn Queues.remove(edit self, number: PartNumber, quantity: Quantity) {
  claim @entries == old @entries

  edit queue = @by_number[number]
  if queue[0].quantity == quantity { queue.pop_front() } else { queue[0].quantity -= quantity }
}

type Edge { from: Int, to: Int, capacity: u32, cost: u32 = 0 }

// How many pairs to make for each fit.
fn count_pairs(cores: Queues, deposits: Queues, fits: [Fit]) -> List<u32> {
  claim succeeds == has_room(cores.entries, deposits.entries, fits)

  var core_count: u32 = 0
  for at, core in cores.entries {
    invariant core_count == cores.entries[..at].sum(entry => entry.quantity)

    core_count = u32.of(i128(core_count) + core.quantity) else fail TooLarge {}
  }

  // The nodes are the cores, the deposits, the source and the sink, in that order. All of a
  // number's entries use the node of its first.
  first_deposit = cores.entries.size
  source = first_deposit + deposits.entries.size
  sink = source + 1

  var edges = List<Edge>()
  for fit in fits {
    to = first_deposit + deposits.first(fit.latest).at
    edges.push(Edge { from: cores.first(fit.core).at, to, capacity: core_count })
  }

  for at, core in cores.entries {
    capacity = u32(core.quantity)
    edges.push(Edge { from: source, to: cores.first(core.part).at, capacity, cost: u32(at) })
  }

  for at, deposit in deposits.entries {
    invariant every edge in edges { 0 <= edge.from <= sink and 0 <= edge.to <= sink }

    // No more of a deposit can be canceled than there are cores.
    capacity = u32(min(deposit.quantity, Int(core_count)))
    from = first_deposit + deposits.first(deposit.part).at
    edges.push(Edge { from, to: sink, capacity, cost: u32(at) })
  }

  network = graph.Network.from_edges(sink + 1, edges.map(edge => (edge.from, edge.to)))
    else fail TooLarge {}
  flow = network.min_cost_flow(
    source,
    sink,
    edges.map(edge => edge.capacity),
    edges.map(edge => edge.cost),
    core_count,
  )

  copy flow.edge_flows[..fits.size]
}
