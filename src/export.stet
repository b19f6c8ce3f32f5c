// Writes a plan as CSV for mapping software, a line for each cell. Everything is counted from 1.
import ./field { Source }
import ./plan { Plan }
import ./soil { Nutrient }
import ./summaries { summarize }

pub fn render(plan: Plan, source: Source) -> Text {
  main_class_of = Map.of(summarize(plan), summary => (summary.zone, summary.main_class))
  var text = "column,row,zone,class,nitrogen,phosphorus,potassium\n"
  for cell, zone in plan.zoning.zone_of {
    place = plan.zoning.grid.place(cell)
    text += "{place.column + 1},{place.row + 1},{zone + 1},{main_class_of[zone] + 1}"
    for nutrient in Nutrient.all {
      text += ",{source.level_text(plan.mixes[cell], nutrient) else ""}"
    }

    text += "\n"
  }

  text
}
