// Chooses the members that have all that a study needs.
import ./completeness { Unmet }
import ./findings { Finding }
import ./members { Member }
import ./needs { Need }
import ./series { Series }

// There's a series for each need, at the same index.
pub data Choice { member: Member, series: List<read Series> }

pub data PassedOver { member: Member, unmet: Unmet }

pub fn PassedOver.finding(self) -> Finding {
  Need { experiment, table_id, variable, .. } = @unmet.need
  detail = "{@member.model} {@member.label}: {experiment} {table_id} {variable} {@unmet.reason}"
  Finding { topic: :passed_over, detail }
}

pub data Ensemble { chosen: List<Choice>, passed_over: List<PassedOver> }

// `limit` is how many members to choose of each model.
pub fn Ensemble.new(all_series: [Series], needs: [Need], limit: Size?) -> Ensemble {
  series_of = candidates(all_series, needs)
  var chosen = List<Choice>(), passed_over = List<PassedOver>()
  var counts = Map<Text, Int>()  // How many members of each model are chosen.
  for member in members.in_order(series_of.keys()) {
    series = completeness.choose_series(series_of[member], needs) catch unmet {
      passed_over.push(PassedOver { member, unmet })
      continue
    }

    edit count = counts.get_or_insert(member.model, 0)
    if limit is some(most) and count >= most { continue }

    count += 1
    chosen.push(Choice { member, series })
  }

  Ensemble { chosen, passed_over }
}

// Returns the series that some need asks for, by their members.
fn candidates(all_series: [Series], needs: [Need]) -> Map<Member, List<read Series>> {
  var series_of = Map<Member, List<read Series>>()
  for one in all_series {
    if needs.any(need => need.asks_for(one.id)) {
      series_of.get_or_insert(Member.of(one.id), []).push(one)
    }
  }

  series_of
}
