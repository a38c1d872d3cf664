// The parts that are sold today, and the old numbers that they replaced.
import graph
import ./amounts { Price, Quantity }

pub type PartNumber = Text where not it.is_blank(), "can't be blank"

pub data Part {
  description: Text,
  category: Text? = none,
  cost: Price,
  core_charge: Price = 0,  // This is 0 for a part that isn't rebuilt.
}

pub data Item { part: PartNumber, quantity: Quantity = 1 }

// What takes the place of one unit of an old number. Its items may be old numbers themselves.
pub type Kit = List<Item> where not it.is_empty(), "needs at least one part"

pub type Problem =
  | unknown_part(PartNumber)
  | current_and_replaced(PartNumber)
  | dead_end(replaced: PartNumber, missing: PartNumber)
  | replacement_loop(List<PartNumber>)

pub Problem is Shown {
  fn text(self) -> Text {
    match self {
      :unknown_part(number) => "{number} isn't in the catalog"
      :current_and_replaced(number) => "{number} is both a current part and a replaced number"
      :dead_end(replaced, missing) =>
        "{replaced} is replaced by {missing}, which isn't in the catalog"
      :replacement_loop(numbers) =>
        "the replacements form a loop: {numbers.join(" -> ")} -> {numbers[0]}"
    }
  }
}

pub type Catalog {
  pub readonly parts: Map<PartNumber, Part>,
  pub readonly replacements: Map<PartNumber, Kit>,
  // For each old number, the length of its longest chain of replacements.
  depths: Map<PartNumber, Size>,
}
  // Each replacement leads to known numbers of a lower depth, so there's no loop or dead end.
  claim every number, kit in @replacements {
    not @parts.has(number) and every item in kit {
      (@parts.has(item.part) or @replacements.has(item.part))
        and depth(@depths, item.part) < depth(@depths, number)
    }
  }

// A current part has no chain.
fn depth(depths: Map<PartNumber, Size>, number: PartNumber) -> Size { depths.get(number) else 0 }

// Refuses the whole catalog if any chain is broken, so that no customer is the first to find out.
pub fn Catalog.new(
  take parts: Map<PartNumber, Part>,
  take replacements: Map<PartNumber, Kit>,
) -> Catalog {
  claim if succeeds {
    identical(result.parts, old parts) and identical(result.replacements, old replacements)
  }

  depths = measure_chains(replacements)
  for number, kit in replacements {
    if parts.has(number) { fail Problem.current_and_replaced(number) }
    for item in kit {
      if not parts.has(item.part) and not replacements.has(item.part) {
        fail Problem.dead_end(number, item.part)
      }

      if depth(depths, item.part) >= depth(depths, number) {
        panic("a chain gets shorter at each step")
      }
    }
  }

  Catalog { parts, replacements, depths }
}

// Returns the depth of each old number, or fails if there's a loop.
fn measure_chains(replacements: Map<PartNumber, Kit>) -> Map<PartNumber, Size> {
  var edges = List<(PartNumber, PartNumber)>()
  for number, kit in replacements {
    for item in kit {
      if replacements.has(item.part) { edges.push((number, item.part)) }
    }
  }

  newest_first = match graph.dependency_order(replacements.keys(), edges) {
    :sorted(numbers) => numbers
    :cycle(numbers) => fail Problem.replacement_loop(numbers)
  }

  var depths = Map<PartNumber, Size>()
  for number in newest_first {
    var deepest: Size = 0
    for item in replacements[number] { deepest = max(deepest, depth(depths, item.part)) }
    depths[number] = deepest + 1
  }

  depths
}
