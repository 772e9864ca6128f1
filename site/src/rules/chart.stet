// The chart of a flight's tries, in which a beginning that several share appears once.
import ./marks { Mark, Marks }
import ./solver { Route }
import ./tries { Tries }

// Each drop's mark. A drop is known by the whole run that ends with it.
pub type Chart = Map<Route, Mark?>

pub fn chart_of(tries: Tries, marks: Marks) -> Chart {
  claim every givers: Route {
    result.has(givers) == (givers.size > 0 and tries.has(givers))
  }

  var chart = Chart()
  for run in tries.runs {
    for i, giver in run.givers {
      chart[run.givers[..i + 1]] = marks.for_drop(run.positions[i], giver)
    }
  }

  chart
}
