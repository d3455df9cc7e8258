import ../histogram { Histogram }
import ../scopes { Scope }
import ../wording { share }
import ../workspace

// The counts behind a scope's average, so that an analyst can judge whether to trust it.
pub view Spread(scope: Scope) {
  live found = Histogram.of(workspace.current.census.trips, scope)

  tally = workspace.current.census.tally(scope)
  chart = @found else return
  average = tally.average() else return
  tallest = chart.bins.max() else return

  // A whole number of boardings stands in the middle of its stretch of the axis.
  mark = 100.0 * (average + 0.5) / F64(chart.top() + 1)

  <figure id="spread">
    <figcaption>
      "An average of "
      <b>{average.to_fixed(2)}</b>
      " a trip, from {tally.counted.with_noun("count", "counts")}"
    </figcaption>
    <div class="bins" role="img" aria-label="Counted trips, by their boardings">
      for at, trips in chart.bins key at {
        <span
          class="bin"
          title={trips.with_noun("trip", "trips")}
          style.height="{share(trips, tallest)}%"
        ></span>
      }
      <span class="mark" style.left="{mark}%"></span>
    </div>
    <small class="muted">
      <span>"0"</span><span>{chart.top().with_noun("boarding", "boardings")}</span>
    </small>
    <details>
      <summary>"The bars in figures"</summary>
      <ul>
        for at, trips in chart.bins key at {
          if trips > 0 {
            <li>"{chart.describe_bin(at)}: {trips.with_noun("trip", "trips")}"</li>
          }
        }
      </ul>
    </details>
  </figure>
}
