// The rows for "Download details", on the Months tab.
import ./census { is_division }
import ./coverage { dates_held }
import ./outline { in_order }
import ./portions { Portions, Ridership, is_ridership_of }
import ./scopes { Scope }
import ./study { Study }

// One route's trips in one month, on one kind of day. `days` is what its average is divided by.
pub data Detail { scope: Scope, days: Int, ridership: Ridership }

pub fn details(study: Study, portions: Portions) -> List<Detail> {
  claim is_division(result.map(it => it.scope), [:month, :route, :day], study.census.trips)
  claim every detail in result {
    detail.days == dates_held(detail.scope, study.coverage.dates)
      and is_ridership_of(detail.ridership, detail.scope, study.census.trips, portions.all)
  }

  // Each sort keeps the order of the one before, where it ties.
  by_day = in_order(study.census.divide([:month, :route, :day]), :day)
  scopes = in_order(in_order(by_day, :route), :month)
  found = scopes.map(scope => Detail {
    scope,
    days: study.coverage.dates_in(scope),
    ridership: portions.ridership(study.census, scope),
  })

  prove identical(found.map(it => it.scope), scopes)
  found
}
