// The slider for how much disagreement someone would like.
import widgets/range_slider
import ../../share/disagreement
import ../../share/ranges { Range }
import ./braid { Example }

// Where the slider's thumbs are. `ranges.from_steps` says which counts those stand for.
pub type Steps = range_slider.Range

pub fn steps_of(range: Range, pairs: Int) -> Steps {
  Steps { low: range.low.clamp(1, pairs - 1), high: range.high.clamp(1, pairs - 1) }
}

// The steps may be from before a director took an idea out of the round.
pub fn range_of(steps: Steps, pairs: Int) -> Range {
  ranges.from_steps(min(steps.low, pairs - 1), min(steps.high, pairs - 1), pairs)
}

pub fn describe(range: Range, pairs: Int) -> Text { "{range.label()} of {pairs} pairs" }

// `order` is the person's own ranking, which the examples are drawn against.
pub view RangePicker(edit steps: Steps, order: List<Int>) {
  live pairs = disagreement.pair_count(order.size)
  live range = range_of(@steps, @pairs)

  <div class="range-picker">
    <output>{describe(@range, @pairs)}</output>
    <range_slider.Slider
      aria-label="Pairs in opposite order"
      low_label="Least disagreement"
      high_label="Most disagreement"
      min={1}
      max={@pairs - 1}
      value={edit @steps}
    />
    <div class="scale"><small>"Of one mind"</small><small>"Polar opposites"</small></div>
    <div class="examples">
      <Example mine={order} count={@range.low} label="At least"/>
      <Example mine={order} count={@range.high} label="At most"/>
    </div>
    <small class="muted">
      "Your order is on the left of each example. Every crossing is an argument."
    </small>
  </div>
}
