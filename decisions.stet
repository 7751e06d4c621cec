// The decision tree as callers see it, with names in place of positions.
import ./options { Option }
import ./printing { quoted_if_needed, with_margin }
import ./tree { Outcome, Tree }

// What happens next, given the values that have been read on the way here.
pub type Decision = read_option(Text, List<Arm>) | finished(Outcome) | unexplored

// An option has an arm for each value that the constraints still allow, in their declared order.
pub data Arm { value: Text, then: Decision }

// allow(may-not-terminate): a path reads each option once at most
internal fn decision_at(tree: Tree, id: Size, options: [Option]) -> Decision {
  match tree.nodes[id].state {
    :impossible => panic("the root is possible, and impossible children are left out")
    :unexplored => :unexplored
    :finished(outcome) => :finished(outcome)
    :branch(branch) => {
      var arms = List<Arm>()
      for at, value in options[branch.option].values {
        child = branch.first_child + at
        if tree.nodes[child].state is :impossible { continue }
        arms.push(Arm { value, then: decision_at(tree, child, options) })
      }

      :read_option(options[branch.option].name, arms)
    }
  }
}

// Has a line for each arm, indented by its depth.
Decision is Shown {
  fn text(self) -> Text {
    var out = ""
    write(self, 0, edit out)
    out.trim_prefix(if self is :read_option(_, _) { "\n" } else { " " })
  }
}

fn write(decision: Decision, depth: Size, edit out: Text) {
  match decision {
    :unexplored => out.add(" unexplored")
    :finished(:passed) => out.add(" passed")
    :finished(:failed("")) => out.add(" failed")
    :finished(:failed(message)) =>
      out.add(" failed ({with_margin(message, "  ".repeat(max(depth - 1, 0)))})")
    :read_option(name, arms) => for arm in arms {
      out.add("\n{"  ".repeat(depth)}{quoted_if_needed(name)}={quoted_if_needed(arm.value)}:")
      write(arm.then, depth + 1, edit out)
    }
  }
}
