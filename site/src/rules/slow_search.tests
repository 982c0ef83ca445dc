// A slow, plain model of the search. It mustn't call the code in search.stet or pins.stet.
import ./cuts { Column }
import ./design { Design, PupilId, chain, column_of, empty_column, highest_top, lowest_top }
import ./joins { join_at }

// Every design that keeps the pins and the cuts, in which only widths may be wrong. There are far
// too many unless most pupils are pinned.
pub fn every_way_to_finish(design: Design) -> List<Design> {
  var ways: List<Design> = [design]
  for id in chain(design.cuts) {
    var longer = List<Design>()
    for edit way in ways {
      for top in tops_to_try(design, id) {
        way.pupils[id].top = top
        if heights_fit(way, column_of(id)) { longer.push(way) }
      }
    }

    ways = longer
  }

  ways.filter(way => heights_fit(way, empty_column))
}

fn tops_to_try(design: Design, id: PupilId) -> List<Int> {
  if design.pupils[id].is_pinned { return [design.pupils[id].top] }
  List
    .filled_by(131, centimeters => design.cuts.level - 10 * centimeters)
    .filter(top => highest_top <= top <= lowest_top)
}

fn heights_fit(design: Design, column: Column) -> Bool {
  join_at(design, :swapped, column).fault() is none | some(:mismatch(..))
}
