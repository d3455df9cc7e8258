// The annual figure, and how much of it was really counted.
import ../choices
import ../figures { Figures }
import ../nesting
import ../wording { percent, signed, signed_percent }
import ../workspace
import ./mix { Mix }

pub view Headline() {
  season = workspace.estimate.season()

  <section class="headline" aria-label="Annual boardings">
    <h2 class="eyebrow">
      "Annual boardings, "
      if workspace.is_whole_year { "not scaled" } else { "scaled by the calendar" }
    </h2>
    <div class="figure">
      <output id="annual">{workspace.estimate.annual().with_commas()}</output>
      <Shift annual={workspace.estimate.annual()} baseline={workspace.baseline_annual}/>
    </div>
    if season != 100 { <p id="adjusted">"Adjusted to {season}% for the season."</p> }
    <Sources figures={workspace.estimate.figures} dates={workspace.current.coverage.dates.size}/>
  </section>
}

view Shift(annual: Int, baseline: Int) {
  <p id="shift">
    if choices.levels == choices.baseline {
      <strong>"Your baseline"</strong>
      <small class="muted">"Regroup below to see it shift"</small>
    } else {
      <strong>"{signed(annual - baseline)} ({signed_percent(annual, baseline)})"</strong>
      <small class="muted" title={nesting.describe(choices.baseline)}>
        "from your baseline · "
        <button class="link" on.click={choices.pin_baseline()}>"Pin this one"</button>
      </small>
    }
  </p>
}

view Sources(figures: Figures, dates: Int) {
  <p id="basis" class="muted">
    "From {figures.total().with_commas()} boardings in {dates.with_noun("day", "days")}. "
    "Counters saw {figures.counted_trips.with_commas()} of {figures.operated_trips.with_commas()} trips operated"
    if figures.canceled_trips > 0 {
      ", and the {figures.canceled_trips.with_commas()} canceled added nothing"
    }
    "."
  </p>
  <Mix figures={figures} class="large"/>
  <dl class="legend">
    <Source class="counted" label="Counted" boardings={figures.counted} total={figures.total()}/>
    <Source class="own" label="Own average" boardings={figures.own} total={figures.total()}/>
    <Source class="borrowed" label="Borrowed" boardings={figures.borrowed} total={figures.total()}/>
  </dl>
}

view Source(label: Str, boardings: Int, total: Int, ...div) {
  <div ...>
    <dt>{label}</dt>
    <dd><strong>{percent(boardings, total)}</strong>" {boardings.with_commas()}"</dd>
  </div>
}
