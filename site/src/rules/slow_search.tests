// A slow, plain model of the search. It mustn't call the code in search.stet, cheapest.stet,
// pins.stet or solver.stet.
import ./cuts { Column, columns }
import ./design { Design, PupilId, chain, column_of, empty_column, highest_top, lowest_top }
import ./joins { join_at }

// Every design that keeps the pins and the cuts, in which only widths may be wrong. There are far
// too many unless most pupils are pinned.
pub fn every_way_to_finish(design: Design) -> List<Design> {
  var ways: List<Design> = [design]
  for id in chain(design.cuts) {
    var longer = List<Design>()
    for edit way in ways {
      for top in tops_to_try(design, id) {
        way.pupils[id].top = top
        if heights_fit(way, column_of(id)) { longer.push(way) }
      }
    }

    ways = longer
  }

  ways.filter(way => heights_fit(way, empty_column))
}

fn tops_to_try(design: Design, id: PupilId) -> List<Int> {
  if design.pupils[id].is_pinned { return [design.pupils[id].top] }
  List
    .filled_by(131, centimeters => design.cuts.level - 10 * centimeters)
    .filter(top => highest_top <= top <= lowest_top)
}

fn heights_fit(design: Design, column: Column) -> Bool {
  join_at(design, :swapped, column).fault() is none | some(:mismatch(..))
}

// Where solving puts everyone if there are no pins.
pub fn usual_tops(design: Design) -> List<Int> {
  var tops = List.filled(12, 0)
  for place, id in chain(design.cuts) {
    tops[id] = design.cuts.level - 10 * [5, 14, 26, 38, 48, 60, 72, 84, 94, 104, 114, 124][place]
  }

  tops
}

// The way that README.md says to pick, when moves are measured from these tops.
pub fn cheapest_way(ways: [Design], starts: [Int]) -> Design? {
  ways.min_by(way => {
    cost = distance(way, starts) + 50 * columns.count(column => is_short_of_face(way, column))
    (cost, distance(way, usual_tops(way)), way.pupils.map(pupil => -pupil.top))
  })
}

fn distance(design: Design, tops: [Int]) -> Int {
  List.filled_by(12, id => (design.pupils[id].top - tops[id]).abs()).sum()
}

fn is_short_of_face(design: Design, column: Column) -> Bool {
  join = join_at(design, :swapped, column)
  [(230, 280), (350, 410)].any(((top, bottom)) => {
    lost = min(bottom, join.lower_depth()) - max(top, join.upper_depth())
    bottom - top - max(lost, 0) < 20
  })
}
