// An order of options for constraints of mixed shapes, which no one kind of search suits. It splits
// them into branches that only meet at a few points, and takes one branch at a time.
import ./rules { Formula }

// The points are the options, and then the formula's compound parts. This lists those that each one
// is linked to.
type Links = List<Set<Size>>

// Past this many links the order is unlikely to help, and is slow to work out.
const max_links = 64

// The options that the formula mentions, or none if they're too tangled to have branches.
internal fn branch_order(formula: Formula, option_count: Size) -> List<Size>? {
  var links: Links = List.filled(option_count, Set<Size>())
  top = add_links(formula, edit links)
  if links[top].is_empty() { return none }
  removed = try remove_all(edit links)

  var turns = List.filled(links.size, 0)
  for turn, point in removed { turns[point] = turn }

  // A point hangs from the next to be removed of those that it was linked to, and the last is the
  // root. Each branch lists its options backward.
  var branches = List.filled(links.size, List<List<Size>>())
  for point in removed {
    var branch = join(replace(edit branches[point], []))
    if point < option_count { branch.push(point) }
    parent = links[point].keys().min_by(other => turns[other]) else return branch.reversed()
    branches[parent].push(branch)
  }

  panic("the last point to be removed has no links")
}

// Links each compound part of a formula to its own parts, and returns the formula's point.
fn add_links(formula: Formula, edit links: Links) -> Size {
  match formula {
    :equals(option, _) => option
    :all_of(parts) | :any_of(parts) | :at_most(_, parts) => {
      whole = links.size
      links.push(Set())
      for part in parts {
        point = add_links(part, edit links)
        links[whole].add(point)
        links[point].add(whole)
      }

      whole
    }
  }
}

// Keeps removing the point with the fewest links, and links its neighbors to each other. Returns
// the points in that order, and leaves each with the links that it had last.
fn remove_all(edit links: Links) -> List<Size>? {
  var waiting = Heap<(Size, Size)>(), removed = Set<Size>()
  for point, neighbors in links {
    if not neighbors.is_empty() { waiting.push((neighbors.size, point), is_less) }
  }

  while waiting.pop(is_less) is some((link_count, point)) {
    // A point is queued again whenever its links change, so this entry may be out of date.
    if removed.has(point) or link_count != links[point].size { continue }
    if link_count > max_links { return none }
    removed.add(point)

    neighbors = links[point].keys()
    for neighbor in neighbors {
      links[neighbor].swap_remove(point)
      links[neighbor].extend(neighbors.filter(other => other != neighbor))
      waiting.push((links[neighbor].size, neighbor), is_less)
    }
  }

  removed.keys()
}

fn is_less(a: (Size, Size), b: (Size, Size)) -> Bool { a < b }

// The diagram has to remember a fork until it starts on the last branch. So the largest is saved
// for last, which in a backward list is the front, and then few forks are ever open at once.
fn join(take branches: List<List<Size>>) -> List<Size> {
  var by_size = branches
  by_size.sort_by(branch => branch.size)
  var joined = by_size.pop() else []
  for branch in reverse by_size { joined.extend(branch) }
  joined
}
