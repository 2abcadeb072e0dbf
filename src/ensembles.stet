// Chooses the members that have all that a study needs.
import ./completeness { Unmet }
import ./findings { Finding }
import ./members { Member }
import ./needs { Need }
import ./series { Series }

// There's a series for each need, at the same index.
pub data Choice { member: Member, series: List<read Series> }

// The series are the member's own, and together they meet every need.
pub spec fn Choice.is_complete(self, all_series: [Series], needs: [Need]) -> Bool {
  completeness.meet_all(@series, needs)
    and every one in @series { all_series.has(one) and is_of(one, @member) }
}

spec fn is_of(one: Series, member: Member) -> Bool {
  one.id.run.model == member.model and one.id.run.member == member.label
}

spec fn count_of(chosen: [Choice], model: Text) -> Int {
  chosen.count(choice => choice.member.model == model)
}

// The member is chosen, or else its model has as many as were asked for.
spec fn is_settled(member: Member, chosen: [Choice], limit: Size?) -> Bool {
  chosen.any(choice => choice.member == member)
    or (limit is some(most) and count_of(chosen, member.model) == most)
}

pub data PassedOver { member: Member, unmet: Unmet }

pub fn PassedOver.finding(self) -> Finding {
  Need { experiment, table_id, variable, .. } = @unmet.need
  detail = "{@member.model} {@member.label}: {experiment} {table_id} {variable} {@unmet.reason}"
  Finding { topic: :passed_over, detail }
}

pub data Ensemble { chosen: List<Choice>, passed_over: List<PassedOver> }

// `limit` is how many members to choose of each model.
pub fn Ensemble.new(all_series: [Series], needs: [Need], limit: Size?) -> Ensemble {
  claim every choice in result.chosen { choice.is_complete(all_series, needs) }
  claim every i, choice in result.chosen, j in 0..i { result.chosen[j].member != choice.member }
  claim every model: Text {
    if limit is some(most) { count_of(result.chosen, model) <= most }
  }

  // No complete member is left out, except by the limit.
  claim every way: Choice {
    if not needs.is_empty() and way.is_complete(all_series, needs) {
      is_settled(way.member, result.chosen, limit)
    }
  }

  series_of = candidates(all_series, needs)
  var chosen = List<Choice>(), passed_over = List<PassedOver>()
  var counts = Map<Text, Int>()  // How many members of each model are chosen.
  ordered = members.in_order(series_of.keys())
  for at, member in ordered {
    invariant every choice in chosen { choice.is_complete(all_series, needs) }
    invariant every choice in chosen { ordered[..at].has(choice.member) }
    invariant every i, choice in chosen, j in 0..i { chosen[j].member != choice.member }
    invariant every model: Text { count_of(chosen, model) == (counts.get(model) else 0) }
    invariant every model: Text {
      if limit is some(most) { count_of(chosen, model) <= most }
    }

    invariant every way: Choice {
      if ordered[..at].has(way.member) and way.is_complete(all_series, needs) {
        is_settled(way.member, chosen, limit)
      }
    }

    series = completeness.choose_series(series_of[member], needs) catch unmet {
      passed_over.push(PassedOver { member, unmet })
      continue
    }

    edit count = counts.get_or_insert(member.model, 0)
    if limit is some(most) and count >= most { continue }

    count += 1
    chosen.push(Choice { member, series })
  }

  prove every way: Choice {
    if not needs.is_empty() and way.is_complete(all_series, needs) { ordered.has(way.member) }
  } by {
    prove needs[0].asks_for(way.series[0].id) and Member.of(way.series[0].id) == way.member
  }

  Ensemble { chosen, passed_over }
}

// Returns the series that some need asks for, by their members.
fn candidates(all_series: [Series], needs: [Need]) -> Map<Member, List<read Series>> {
  claim every member, own in result, one in own { all_series.has(one) and is_of(one, member) }
  claim every one in all_series, need in needs {
    if need.asks_for(one.id) { result.get(Member.of(one.id)) is some(own) and own.has(one) }
  }

  var series_of = Map<Member, List<read Series>>()
  for one in all_series {
    if needs.any(need => need.asks_for(one.id)) {
      series_of.get_or_insert(Member.of(one.id), []).push(one)
    }
  }

  series_of
}
