// The controls for how trips are nested, and how many counts are enough.
import icons { Icon }
import extra/sortable { Sortable }
import ../choices
import ../expansion { Minimum }
import ../nesting
import ../pressing { typed_field }
import ../scopes { Level }

pub view MethodBar() {
  <section class="method" aria-label="Method">
    <Levels/>
    <MinimumField/>
  </section>
}

view Levels() {
  fn reorder(move: sortable.Move<Level>) {
    var levels = copy choices.levels
    move.apply(edit levels, level => level)
    choices.nest_by(levels)
  }

  <div class="levels" tabindex="-1">
    <h2 class="eyebrow">"Nest by"</h2>
    <Sortable
      items={choices.levels}
      id={level => level}
      name={level => "{level.label}"}
      label="Levels, outermost first"
      flow={:across}
      on.move={reorder(value)}
    >
      view row(level) {
        <span class="level-name">{level.label}</span>
        <button
          class="ghost icon small"
          aria-label="Remove {level.label}"
          on.click={choices.nest_by(choices.levels.filter(other => other != level))}
        >
          <Icon name={icons.x}/>
        </button>
      }
    </Sortable>
    for level in nesting.unused(choices.levels) {
      <button
        class="unused"
        aria-label="Add {level.label}"
        on.click={choices.nest_by(choices.levels + [level])}
      >
        <Icon name={icons.plus}/>{level.label}
      </button>
    }
    if choices.levels.size > 1 { <small class="muted">"Drag to reorder"</small> }
  </div>
}

// A typed minimum arrives just after the slider's `on.input`, so the slider needs `on.change` too.
view MinimumField() {
  live field = typed_field<Minimum>(choices.minimum, on.use: choices.set_minimum(value))

  <div class="minimum">
    <label class="eyebrow" for="minimum">"Counts a group needs"</label>
    <input
      type="range"
      aria-label="Slide the counts a group needs"
      min="1"
      max="30"
      value={choices.minimum}
      on.input={choices.set_minimum(value)}
      on.change={choices.set_minimum(value)}
    />
    <input
      id="minimum"
      inputmode="numeric"
      value={@field.shown}
      on.change={await @field.enter(value)}
    />
  </div>
}
