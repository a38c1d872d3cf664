// Pairs off returned cores with deposits, by their positions in two lists.
//
// Giving each core the first deposit that it fits could turn away a later core that fits only that
// one, so this is solved as a flow from the cores to the deposits.
import graph
import ./amounts { Quantity, TooLarge }

// `fits` has the positions of the deposits that these cores may cancel.
pub data Cores { quantity: Quantity, fits: List<Size> }

pub data Pairing { core: Size, deposit: Size, quantity: Quantity }

type Edge { from: Int, to: Int, capacity: u32, cost: u32 = 0 }

// The edge joins two of the nodes, and if it's from a core, it goes to a deposit that the core
// fits.
spec fn Edge.is_allowed(self, cores: [Cores], last_node: Int) -> Bool {
  if not (0 <= @from <= last_node and 0 <= @to <= last_node) { return false }
  core = cores.get(@from) else return true
  any deposit in core.fits { @to == cores.size + deposit }
}

// Pairs as many as possible. Where there's a choice, it prefers the earlier entries of both lists.
pub fn pair_off(cores: [Cores], deposits: [Quantity]) -> List<Pairing> {
  spec is_countable = cores.sum(core => core.quantity) < (1 << 32)
  spec network_size = cores.size + deposits.size + max(cores.sum(core => core.fits.size), 2)

  proved require every core in cores {
    every deposit in core.fits { deposit < deposits.size }
  }

  claim succeeds == (is_countable and network_size <= (1 << 30))
  claim if succeeds {
    every pairing in result {
      pairing.core < cores.size and cores[pairing.core].fits.has(pairing.deposit)
    }
  }

  var core_count: u32 = 0
  for at, core in cores {
    invariant core_count == cores[..at].sum(entry => entry.quantity)

    core_count = u32.of(i128(core_count) + core.quantity) else fail TooLarge {}
  }

  // The nodes are the cores, the deposits, the source and the sink, in that order.
  first_deposit = cores.size
  source = first_deposit + deposits.size
  sink = source + 1

  var edges = List<Edge>()
  for at, core in cores {
    invariant edges.size == at + cores[..at].sum(entry => entry.fits.size)
    invariant every edge in edges { edge.is_allowed(cores, sink) }

    capacity = u32(core.quantity)
    edges.push(Edge { from: source, to: at, capacity, cost: u32(at) })
    for done, deposit in core.fits {
      invariant edges.size == at + 1 + cores[..at].sum(entry => entry.fits.size) + done

      edges.push(Edge { from: at, to: first_deposit + deposit, capacity })
    }
  }

  for at, quantity in deposits {
    invariant every edge in edges { edge.is_allowed(cores, sink) }

    // No more of a deposit can be canceled than there are cores.
    capacity = u32(min(quantity, Int(core_count)))
    edges.push(Edge { from: first_deposit + at, to: sink, capacity, cost: u32(at) })
  }

  network = graph.Network.from_edges(sink + 1, edges.map(edge => (edge.from, edge.to)))
    else fail TooLarge {}
  flow = network.min_cost_flow(
    source,
    sink,
    edges.map(edge => edge.capacity),
    edges.map(edge => edge.cost),
    core_count,
  )

  var pairings = List<Pairing>()
  for at, edge in edges {
    if edge.from < first_deposit and Quantity.of(flow.edge_flows[at]) is some(quantity) {
      pairings.push(Pairing { core: edge.from, deposit: edge.to - first_deposit, quantity })
    }
  }

  pairings
}
