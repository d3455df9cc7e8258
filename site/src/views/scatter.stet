// Every nesting as a dot, placed by its annual figure and by how much of that it borrows.
import ../axis { Axis }
import ../choices
import ../nesting
import ../study { Alternative }
import ../wording { percent }
import ../workspace

// The upright axis counts in hundredths of a percent, and shows at least a tenth of the whole.
const whole = 10_000

fn borrowing(option: Alternative) -> Int {
  option.figures.borrowed * whole / max(option.figures.total(), 1)
}

pub view Scatter() {
  live annuals = workspace.alternatives.map(option => option.annual)
  live across = Axis.covering(@annuals + [workspace.true_annual].filter_map(it => it), 8)
  live upright = Axis.covering(workspace.alternatives.map(borrowing) + [0, whole / 10], 4)

  <figure>
    <figcaption>
      <h2 class="eyebrow">
        if choices.levels.has(:month) {
          "{workspace.alternatives.size} ways to nest the same trips with Month"
        } else {
          "All {workspace.alternatives.size} ways to nest the same trips"
        }
      </h2>
      <small class="muted">"Annual figure across, share borrowed up. Pick a dot."</small>
    </figcaption>
    <div class="plot">
      for tick in @upright.ticks() {
        <span class="rule" style.bottom="{@upright.place(tick)}%">
          <span>{percent(tick, whole)}</span>
        </span>
      }
      <div>
        for tick in @across.ticks() {
          <span class="tick" style.left="{@across.place(tick)}%">{@across.label(tick)}</span>
        }
      </div>
      if workspace.true_annual is some(truth) {
        <span class="truth" style.left="{@across.place(truth)}%">
          <span
            tabindex="0"
            data-tip="{truth.with_commas()}, which is known only because the sample is made up"
          >
            "True figure"
          </span>
        </span>
      }
      for at, option in workspace.alternatives key at {
        <Dot
          option={option}
          style.left="{@across.place(option.annual)}%"
          style.bottom="{@upright.place(borrowing(option))}%"
        />
      }
      if workspace.alternatives.first_where(option => option.levels == choices.levels)
          is some(chosen) {
        <span
          class="here"
          style.left="{@across.place(chosen.annual)}%"
          style.bottom="{@upright.place(borrowing(chosen))}%"
        >
          <span>"Yours"</span>
        </span>
      }
    </div>
  </figure>
}

// The Tab key skips the dots, since the Compare tab has a button for each.
view Dot(option: Alternative, ...button) {
  summary = "{nesting.describe(option.levels)}: {option.annual.with_commas()}"

  <button
    class="plain dot"
    class.baseline={option.levels == choices.baseline}
    tabindex="-1"
    aria-label={summary}
    data-tip={summary}
    on.click={choices.nest_by(option.levels)}
    ...
  ></button>
}
