// How the counts behind an average are spread.
import ./scopes { Scope }
import ./trips { Trip }

const max_bins = 30

// Bin number n has the trips with at least n × width boardings, and fewer than the next bin's.
pub data Histogram { width: Int, bins: List<Int> }

pub fn Histogram.of(trips: [Trip], scope: Scope) -> Histogram? {
  counts = trips.filter_map(trip => if trip.is_counted() and scope.holds(trip.slot) {
    some(trip.boardings())
  } else {
    none
  })

  largest = try counts.max()
  width = (largest + 1).ceil_div(max_bins)
  var bins = List.filled(largest / width + 1, 0)
  for count in counts { bins[count / width] += 1 }

  Histogram { width, bins }
}

// The most boardings that the last bin takes.
pub fn Histogram.top(self) -> Int { @bins.size * @width - 1 }

pub fn Histogram.describe_bin(self, at: Int) -> Text {
  if @width == 1 { return at.with_noun("boarding", "boardings") }
  "{(at * @width).with_commas()} to {((at + 1) * @width - 1).with_commas()} boardings"
}
