// Walks the decision tree, to find out whether a region keeps to the chosen leaves.
//
// A region may leave an early read open, though its term for a late one decides it. A walk then
// tries branches that no configuration takes. Narrowing the region by the constraints rules those
// out, but would slow a short walk, so it's only done once the walk has cost as much as it would.
part of widening

type Finding = agrees | disagrees | gave_up

// Costs are in steps from one node to another, of the tree or of the diagram.
type Budget = unlimited | steps(Int)

fn Budget.spend(edit self, cost: Int) {
  if edit self is :steps(left) { left -= cost }
}

fn Budget.is_overspent(self) -> Bool { self is :steps(left) and left < 0 }

// Roughly what `Diagram.overlaps` costs.
fn search_cost(diagram: Diagram) -> Int { diagram.level_count() }

// The same for `Diagram.narrowed`, which copies the region and makes four passes.
fn narrowing_cost(diagram: Diagram) -> Int { diagram.sizes().size + 4 * diagram.pass_steps }

// Whether every valid configuration in a region leads to a chosen leaf. It's left as it was.
fn Goal.agrees(self, edit region: Region) -> Bool {
  claim region == old region
  claim if result { @all_lead_from(root, region) }

  has_constraints = @diagram.level_count() > 0
  var budget: Budget = if has_constraints { :steps(narrowing_cost(@diagram)) } else { :unlimited }
  match @walk(root, edit region, edit budget) {
    :agrees => true
    :disagrees => false
    :gave_up => {
      var narrow = @diagram.narrowed(region) else return true
      budget = :unlimited
      @walk(root, edit narrow, edit budget) is :agrees
    }
  }
}

// The same from any node, unless the budget runs out. The region is restricted on the way down, and
// is put back afterward.
// allow(may-not-terminate): a path reads each option once at most
fn Goal.walk(self, id: Size, edit region: Region, edit budget: Budget) -> Finding {
  require id < @tree.nodes.size
  claim region == old region
  claim if result is :agrees { @all_lead_from(id, region) }

  budget.spend(1)
  if budget.is_overspent() { return :gave_up }

  match @tree.nodes[id].state {
    :impossible => :agrees
    :finished(_) if @chosen[id] => :agrees
    :unexplored | :finished(_) => {
      if @diagram.overlaps(region) { return :disagrees }
      budget.spend(search_cost(@diagram))
      :agrees
    }
    :branch(Branch { option, first_child }) => {
      if region.allowed[option] is :only(value) {
        return @walk(first_child + value, edit region, edit budget)
      }

      allowed = replace(edit region.allowed[option], :anything)
      var finding = Finding.agrees
      for value in 0..@diagram.sizes()[option] {
        invariant every values: List<Size> {
          if (old region).has(values) and @diagram.is_valid(values) and values[option] < value {
            @tree.leads_to(id, values, @chosen)
          }
        }

        if not allowed.has(value) { continue }
        region.allowed[option] = :only(value)
        finding = @walk(first_child + value, edit region, edit budget)
        if finding is not :agrees { break }
      }

      region.allowed[option] = allowed
      finding
    }
  }
}

// Whether every valid configuration in a region leads from a node to a chosen leaf.
spec fn Goal.all_lead_from(self, id: Int, region: Region) -> Bool {
  every values: List<Size> {
    if region.has(values) and @diagram.is_valid(values) { @tree.leads_to(id, values, @chosen) }
  }
}
