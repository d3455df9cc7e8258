// Shows the working behind the selected line of the outline.
import ../choices
import ../climb { Stop }
import ../expansion { Group }
import ../figures { Figures }
import ../nesting
import ../scopes { Scope }
import ../selection
import ../workspace
import ./spread { Spread }

pub view Inspector() {
  node = selection.node

  <aside id="inspector" aria-label="Selected group">
    <h2>{nesting.name_of(node.scope, choices.levels)}</h2>
    if node.group is some(group) {
      <ol class="climb" aria-label="The group and its ancestors">
        for stop in climb.stops(workspace.current.census, group, choices.levels) {
          <ClimbStop stop={stop} is_own={stop.scope == group.scope}/>
        }
      </ol>
      <GroupSum group={group}/>
    } else {
      <BranchSum figures={node.figures}/>
      <Loans lender={node.scope}/>
    }
    <Spread scope={node.group?.source() else node.scope}/>
  </aside>
}

view ClimbStop(stop: Stop, is_own: Bool) {
  <li class={stop.part.name} class.home={is_own}>
    <button class="plain" on.click={selection.pick(stop.scope)}>
      {nesting.short_name_of(stop.scope, choices.levels)}
    </button>
    <small>
      {stop.tally.counted.with_noun("count", "counts")}
      match stop.part {
        :passed => ", too few"
        :source => ", enough"
        :beyond => {}
      }
    </small>
  </li>
}

view GroupSum(group: Group) {
  tally = group.tally
  uncounted = "{tally.uncounted.with_commas()} uncounted"

  <dl class="sum">
    <Term
      class="counted"
      label={tally.counted.with_noun("counted trip", "counted trips")}
      boardings={tally.boardings}
    />
    if group.source() is some(source)
        and workspace.current.census.tally(source).average() is some(average) {
      <Term
        class={if group.basis == :own { "own" } else { "borrowed" }}
        label="{uncounted} × {average.to_fixed(2)}"
        boardings={group.estimated}
      />
    } else if tally.uncounted > 0 {
      <Term label="{uncounted}, with no average" boardings={0}/>
    }
    <Ending canceled={tally.canceled} total={group.total()}/>
  </dl>
}

view BranchSum(figures: Figures) {
  <dl class="sum">
    <Term
      class="counted"
      label={figures.counted_trips.with_noun("counted trip", "counted trips")}
      boardings={figures.counted}
    />
    <Term class="own" label="By its groups' own averages" boardings={figures.own}/>
    <Term class="borrowed" label="By borrowed averages" boardings={figures.borrowed}/>
    <Ending canceled={figures.canceled_trips} total={figures.total()}/>
  </dl>
}

view Ending(canceled: Int, total: Int) {
  if canceled > 0 {
    <Term label="{canceled.with_commas()} canceled" boardings={0}/>
  }
  <Term class="total" label="Boardings" boardings={total}/>
}

view Term(label: Str, boardings: Int, ...div) {
  <div ...><dt>{label}</dt><dd>{boardings.with_commas()}</dd></div>
}

view Loans(lender: Scope) {
  loans = Figures.of(workspace.estimate.groups.filter(group => group.basis == :borrowed(lender)))

  <p id="loans" class.lends={loans.groups > 0}>
    if loans.groups == 0 {
      "No group borrows from this one."
    } else {
      "Lends its average to {loans.groups.with_noun("group", "groups")}, "
      "for {loans.borrowed.with_noun("boarding", "boardings")}."
    }
  </p>
}
