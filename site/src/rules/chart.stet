// The chart of a flight's tries, in which a beginning that several share appears once.
import ./marks { Mark, Marks }
import ./solver { Route }
import ./tries { Tries }

// Each drop's mark. A drop is known by the whole run that ends with it.
pub type Chart = Map<Route, Mark?>

pub fn chart_of(tries: Tries, marks: Marks) -> Chart {
  claim every givers: Route {
    result.has(givers) == (givers.size > 0 and tries.has(givers))
  }

  // Each drop has the mark that its button has, where that run makes it.
  claim every givers, mark in result {
    any run in tries.runs {
      run.givers.starts_with(givers)
        and mark == marks.for_drop(run.positions[givers.size - 1], givers[givers.size - 1])
    }
  }

  var chart = Chart()
  for run in tries.runs {
    spec before = chart
    for i, giver in run.givers {
      invariant every givers: Route {
        chart.has(givers)
          == (before.has(givers) or (0 < givers.size <= i and run.givers.starts_with(givers)))
      }

      chart[run.givers[..i + 1]] = marks.for_drop(run.positions[i], giver)
    }
  }

  chart
}
