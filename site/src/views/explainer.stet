import ../choices
import ../workspace

pub view Explainer() {
  <footer aria-label="How it works">
    <div class="counted">
      <h2>"Counted"</h2>
      <p>
        "Only some buses carry counters. What they count is kept as it is, however you regroup. A canceled trip adds nothing."
      </p>
    </div>
    <div class="own">
      <h2>"Own average"</h2>
      <p>
        "Each trip is in one bottom-level group. A group with at least {choices.minimum.with_noun("count", "counts")} gives its own average to its uncounted trips."
      </p>
    </div>
    <div class="borrowed">
      <h2>"Borrowed"</h2>
      <p>
        "A thinner group climbs the outline, and borrows from the first ancestor with enough. "
        if workspace.own_tables is none {
          "The sample's counters favor busy trips, so its quiet groups tend to borrow too high."
        }
      </p>
    </div>
  </footer>
}
