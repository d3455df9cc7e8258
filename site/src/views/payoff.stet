import ../priorities { Plan }
import ../wording { percent, share }

// How much of a year's borrowing is replaced by counting the first `taken` groups of the ranked
// list.
pub view Payoff(plans: [Plan], taken: Int, on.choose: Int) {
  whole = plans.last() else return
  plan = plans.get(taken) else return
  (x, y) = (share(plan.counts, whole.counts), share(plan.replaced, whole.replaced))

  <aside aria-label="A plan for counting">
    <label>
      "Groups to count, from the top"
      <input type="range" min="1" max={plans.size - 1} value={taken} on.input={on.choose(value)}/>
    </label>
    <p id="plan" role="status">
      <strong>"{plan.counts.with_noun("extra count", "extra counts")} "</strong>
      "in {taken.with_noun("group", "groups")} would replace "
      <strong>{percent(plan.replaced, whole.replaced)}</strong>
      " of the borrowing: {plan.replaced.with_commas()} of {whole.replaced.with_commas()} boardings a year."
    </p>
    <figure>
      <small class="muted">"All of a year's borrowing replaced"</small>
      <div class="plot">
        <svg
          viewBox="0 0 100 100"
          preserveAspectRatio="none"
          role="img"
          aria-label="Borrowing replaced, by extra counts"
        >
          <polygon points="{points(plans[..taken + 1], whole)} {x.to_fixed(1)},100"/>
          <polyline points={points(plans, whole)}/>
        </svg>
        <span class="reached" style.left="{x}%" style.bottom="{y}%"></span>
      </div>
      <small class="muted">
        <span>"0"</span><span>{whole.counts.with_noun("extra count", "extra counts")}</span>
      </small>
    </figure>
    <small class="muted">
      "A group stops borrowing once it has enough counts, or no uncounted trips."
    </small>
  </aside>
}

fn points(plans: [Plan], whole: Plan) -> Text {
  plans
    .map(plan => {
      (x, y) = (share(plan.counts, whole.counts), 100.0 - share(plan.replaced, whole.replaced))
      "{x.to_fixed(1)},{y.to_fixed(1)}"
    })
    .join(" ")
}
