// Finds a series for each need among those of one member, or says why that can't be done.
import ./findings
import ./needs { Need }
import ./periods { Period }
import ./series { Series }

// How a series does for a period.
type Fit = whole | no_days | mixed_stamps | missing_steps(Int)

fn fit(one: Series, period: Period) -> Fit {
  wanted = one.axis().steps_between(period.first, period.last)
  if wanted.count() == 0 { return :no_days }

  pieces = one.cover(wanted)
  missing = pieces.filter(piece => piece.source is none)
  if not missing.is_empty() {
    return :missing_steps(missing.sum(piece => piece.span.count()))
  }

  if findings.mixed_stamps(one, pieces) is none { :whole } else { :mixed_stamps }
}

// The first need that can't be met together with those above it.
pub data Unmet { need: Need, reason: Text }

// The needs that share one of these have to share a grid.
data Field { table_id: Text, variable: Text }

fn field_of(need: Need) -> Field { Field { table_id: need.table_id, variable: need.variable } }

// Returns a series for each need, at the same index.
pub fn choose_series(own: [read Series], needs: [Need]) -> List<read Series> {
  able = needs.map(need => {
    own.filter(one => need.asks_for(one.id) and fit(one, need.period) == :whole)
  })

  var grids = Map<Field, List<Text>>()  // Those that can meet all of a field's needs so far.
  for at, need in needs {
    offered = able[at].map(one => copy one.id.grid)
    edit common = grids.get_or_insert(field_of(need), offered)
    common.retain(grid => offered.has(grid))
    if common.is_empty() { fail Unmet { need, reason: explain(own, need) } }
  }

  var chosen = List<read Series>()
  for at, need in needs {
    grid = best_grid(grids[field_of(need)])
    chosen.push(able[at].first_where(one => one.id.grid == grid) else panic("each offers it"))
  }

  chosen
}

fn best_grid(grids: [Text]) -> Text {
  grids.min_by(grid => (grid != "gn", grid[..])) else panic("there's a grid")
}

fn explain(own: [read Series], need: Need) -> Text {
  fits = own.filter(one => need.asks_for(one.id)).map(one => fit(one, need.period))
  if fits.is_empty() { return "isn't listed" }
  if fits.has(:whole) { return "changes grid" }
  if fits.has(:no_days) { return "has no days" }
  if fits.has(:mixed_stamps) { return "has mixed stamps" }

  counts = fits.filter_map(found => if found is :missing_steps(count) { count } else { none })
  fewest = counts.min() else panic("the other fits are ruled out")
  "lacks {fewest.with_noun("step", "steps")}"
}
