import ../figures { Figures }
import ../wording { percent, share }

// A bar that splits boardings by how they're known.
pub view Mix(figures: Figures, ...span) {
  total = figures.total()
  (counted, borrowed) = (percent(figures.counted, total), percent(figures.borrowed, total))

  <span class="mix" role="img" aria-label="{counted} counted, {borrowed} borrowed" ...>
    <span class="counted" style.width="{share(figures.counted, total)}%"></span>
    <span class="own" style.width="{share(figures.own, total)}%"></span>
    <span class="borrowed" style.width="{share(figures.borrowed, total)}%"></span>
  </span>
}
