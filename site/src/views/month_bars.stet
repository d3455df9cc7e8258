import ../nesting { name_of }
import ../report { Month }
import ../wording { share }

// The whole system's months, each split by how its boardings are known.
pub view MonthBars(months: [Month]) {
  tallest = months.map(month => month.ridership.total()).max() else return

  <figure id="month-bars">
    <figcaption>
      <h2 class="eyebrow">"The whole system's boardings"</h2>
      <small>
        <span class="key counted">"Counted"</span>
        <span class="key own">"Own average"</span>
        <span class="key borrowed">"Borrowed"</span>
      </small>
    </figcaption>
    <div class="bars">
      for month in months { <Bar month={month} tallest={tallest}/> }
    </div>
  </figure>
}

view Bar(month: Month, tallest: Int) {
  (name, found) = (name_of(month.scope, [:month]), month.ridership)
  summary = "{name}: {found.tally.boardings.with_commas()} counted, "
    + "{found.own.with_commas()} own average, {found.borrowed.with_commas()} borrowed"

  <div class="month" role="img" tabindex="0" aria-label={summary} data-tip={summary}>
    <div class="bar">
      <span class="counted" style.height="{share(found.tally.boardings, tallest)}%"></span>
      <span class="own" style.height="{share(found.own, tallest)}%"></span>
      <span class="borrowed" style.height="{share(found.borrowed, tallest)}%"></span>
    </div>
    <small class="muted">{name}</small>
  </div>
}
