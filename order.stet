// Orders in which the diagram might ask about options. Any order gives the same answers, but a
// diagram has to remember each constraint that's half read, and can double in size for each. So
// these orders try, in different ways, to keep options close together if they share a constraint.
import ./branches { branch_order }
import ./rules { Formula }

// Depth first suits constraints that form a tree, and breadth first those that form a strip.
type Search = depth_first | breadth_first

// Each order has just the options that the formula mentions.
internal fn candidate_orders(formula: Formula, option_count: Size) -> List<List<Size>> {
  var groups = List<List<Size>>()
  declared = add_groups(formula, edit groups).sorted()
  groups.sort_by(group => group.size)

  var orders: List<List<Size>> = [declared]
  for search in Search.all {
    orders.push_unique(search_order(groups, option_count, search))
  }

  if branch_order(formula, option_count) is some(order) { orders.push_unique(order) }
  orders
}

// Returns the options that a formula mentions, and adds such a group for it and each of its parts.
fn add_groups(formula: Formula, edit groups: List<List<Size>>) -> List<Size> {
  var options = Set<Size>()
  match formula {
    :equals(option, _) => options.add(option)
    :all_of(parts) | :any_of(parts) | :at_most(_, parts) => {
      for part in parts { options.extend(add_groups(part, edit groups)) }
    }
  }

  groups.push(options.keys())
  options.keys()
}

// Goes from each option to those that share a group with it. The groups come smallest first, and
// the last has every option, so it's only used to start on a new cluster.
fn search_order(groups: [List<Size>], option_count: Size, search: Search) -> List<Size> {
  starts = groups[groups.size - 1]
  var groups_of = List.filled(option_count, List<Size>())
  for at, group in groups {
    if group.size == starts.size { break }
    for option in group { groups_of[option].push(at) }
  }

  var order = Set<Size>(), followed = Set<Size>(), waiting = Deque<Size>()
  for start in starts {
    waiting.push_back(start)
    while waiting.pop_front() is some(option) {
      if order.has(option) { continue }
      order.add(option)

      fresh = groups_of[option].filter(at => not followed.has(at))
      followed.extend(fresh)
      neighbors = fresh.flat_map(at => groups[at])
      match search {
        :depth_first => for neighbor in reverse neighbors { waiting.push_front(neighbor) }
        :breadth_first => for neighbor in neighbors { waiting.push_back(neighbor) }
      }
    }
  }

  order.keys()
}
