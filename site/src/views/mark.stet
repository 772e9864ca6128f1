// A drop's mark, on its button or in the chart.
import ../rules/marks { Mark }
import ../words

pub view MarkTag(mark: Mark, ...span) {
  <span ... class="mark" class.dead-end={mark == :dead_end} class.homeward={mark is :home_in(_)}>
    {words.mark(mark)}
  </span>
}
