// Finds a series for each need among those of one member, or says why that can't be done.
import ./conflicts
import ./needs { Need }
import ./periods { Period }
import ./picks
import ./series { Series }

// How a series does for a period.
type Fit = meets | no_days | mixed_stamps | missing_steps(Int)

fn fit(one: Series, period: Period) -> Fit {
  claim (result == :meets) == picks.meets_period(one, period)

  wanted = one.axis().steps_between(period.first, period.last)
  if wanted.count() == 0 { return :no_days }

  pieces = one.cover(wanted)
  proof series.misses_what_no_file_holds(one, pieces, wanted)
  missing = pieces.filter(piece => piece.source is none)
  if not missing.is_empty() {
    return :missing_steps(missing.sum(piece => piece.span.count()))
  }

  if conflicts.mixed_stamps(one, pieces) is none { :meets } else { :mixed_stamps }
}

// The first need that can't be met together with those above it.
pub data Unmet { need: Need, reason: Text }

// The needs that share one of these have to share a grid.
data Field { table_id: Text, variable: Text }

fn field_of(need: Need) -> Field { Field { table_id: need.table_id, variable: need.variable } }

pub spec fn meets(one: Series, need: Need) -> Bool {
  one.id.run.experiment == need.experiment
    and one.id.table_id == need.table_id
    and one.id.variable == need.variable
    and picks.meets_period(one, need.period)
}

// Each need is met by the series at its index, and no table's variable changes grid.
pub spec fn meet_all(way: [read Series], needs: [Need]) -> Bool {
  way.size == needs.size
    and (every i, need in needs { meets(way[i], need) })
    and every a in way, b in way {
      if a.id.table_id == b.id.table_id and a.id.variable == b.id.variable {
        a.id.grid == b.id.grid
      }
    }
}

// Each of these needs that's for the field is met by a series on the grid.
spec fn serves(grid: Text, field: Field, needs: [Need], own: [read Series]) -> Bool {
  every need in needs {
    if field_of(need) == field {
      any one in own { one.id.grid == grid and meets(one, need) }
    }
  }
}

proof fn ways_keep_a_grid(own: [read Series], needs: [Need], at: Size) {
  require at < needs.size
  claim every way: List<read Series> {
    if meet_all(way, needs) and (every one in way { own.has(one) }) {
      serves(way[at].id.grid, field_of(needs[at]), needs[..at + 1], own)
    }
  }
}

// Returns a series for each need, at the same index.
pub fn choose_series(own: [read Series], needs: [Need]) -> List<read Series> {
  claim if succeeds {
    meet_all(result, needs) and every one in result { own.has(one) }
  }

  // It fails only if there's no way to do it.
  claim every way: List<read Series> {
    if meet_all(way, needs) and (every one in way { own.has(one) }) { succeeds }
  }

  able = needs.map(need => meeting(own, need))
  var grids = Map<Field, List<Text>>()  // Those that can meet all of a field's needs so far.
  for at, need in needs {
    invariant every j in 0..at { grids.has(field_of(needs[j])) }
    invariant every _, left in grids { not left.is_empty() }
    invariant every field, _ in grids {
      any j in 0..at { field_of(needs[j]) == field }
    }

    invariant every field, left in grids, grid: Text {
      left.has(grid) == serves(grid, field, needs[..at], own)
    }

    offered = able[at].map(one => copy one.id.grid)
    edit common = grids.get_or_insert(field_of(need), offered)
    common.retain(grid => offered.has(grid))
    prove every grid: Text {
      common.has(grid) == serves(grid, field_of(need), needs[..at + 1], own)
    }

    proof ways_keep_a_grid(own, needs, at)
    if common.is_empty() { fail Unmet { need, reason: explain(own, need) } }
  }

  var chosen = List<read Series>()
  for at, need in needs {
    invariant chosen.size == at
    invariant every j, one in chosen {
      own.has(one) and meets(one, needs[j]) and one.id.grid == best_grid(grids[field_of(needs[j])])
    }

    grid = best_grid(grids[field_of(need)])
    chosen.push(able[at].first_where(one => one.id.grid == grid) else panic("each offers it"))
  }

  chosen
}

fn meeting(own: [read Series], need: Need) -> List<read Series> {
  claim every one in result { own.has(one) and meets(one, need) }
  claim every one in own {
    if meets(one, need) { result.has(one) }
  }

  own.filter(one => need.asks_for(one.id) and fit(one, need.period) == :meets)
}

fn best_grid(grids: [Text]) -> Text {
  grids.min_by(grid => (grid != "gn", grid[..])) else panic("there's a grid")
}

fn explain(own: [read Series], need: Need) -> Text {
  fits = own.filter(one => need.asks_for(one.id)).map(one => fit(one, need.period))
  if fits.is_empty() { return "isn't listed" }
  if fits.has(:meets) { return "changes grid" }
  if fits.has(:no_days) { return "has no days" }
  if fits.has(:mixed_stamps) { return "has mixed stamps" }

  counts = fits.filter_map(found => if found is :missing_steps(count) { count } else { none })
  fewest = counts.min() else panic("the other fits are ruled out")
  "lacks {fewest.with_noun("step", "steps")}"
}
