// Works out each finished zone's area, class and means.
import ./plan { Plan }
import ./soil { Mix }

// `main_class` is the class that most of the zone's cells have, or the poorest of those that tie.
pub data Summary { zone: Size, area: Size, main_class: Size, mean: Mix }

// The summary has a zone's own area, class and means.
pub spec fn Summary.describes(self, plan: Plan) -> Bool {
  cells = plan.zoning.cells_of.get(@zone) else return false
  @area == cells.size
    and @area > 0
    and is_commonest(@main_class, plan.class_of, cells)
    and identical(@mean, soil.mean(plan.mixes, cells))
}

pub spec fn is_commonest(class: Size, class_of: [Size], cells: [Size]) -> Bool {
  most = cells.count(cell => class_of.get(cell) == class)
  every other: Size {
    count = cells.count(cell => class_of.get(cell) == other)
    count < most or (count == most and class <= other)
  }
}

// Describes the zones that are left, in order.
pub fn summarize(plan: Plan) -> List<Summary> {
  claim result.sum(summary => summary.area) == plan.zoning.grid.area
  claim every summary in result { summary.describes(plan) }
  claim every at in 1..result.size { result[at - 1].zone < result[at].zone }
  claim every zone, cells in plan.zoning.cells_of {
    cells.is_empty() or any summary in result { summary.zone == zone }
  }

  var summaries = List<Summary>()
  for zone, cells in plan.zoning.cells_of {
    invariant summaries.sum(summary => summary.area)
      == plan.zoning.cells_of[..zone].sum(each => each.size)
    invariant every summary in summaries { summary.zone < zone and summary.describes(plan) }

    if cells.is_empty() { continue }
    summaries.push(Summary {
      zone,
      area: cells.size,
      main_class: commonest_class(plan.class_of, cells),
      mean: soil.mean(plan.mixes, cells),
    })
  }

  summaries
}

fn commonest_class(class_of: [Size], cells: [Size]) -> Size {
  claim is_commonest(result, class_of, cells)

  var counts = Map<Size, Int>()
  for at, cell in cells {
    invariant every _, count in counts { count > 0 }
    invariant every class: Size {
      (counts.get(class) else 0) == cells[..at].count(each => class_of.get(each) == class)
    }

    counts.increment(class_of[cell])
  }

  counts.keys().min_by(class => (-counts[class], class)) else panic("the zone has cells")
}
