import ./pictures { move_of, plan_of }

fn mix(nitrogen: F64) -> Mix {
  Mix { nitrogen, phosphorus: 2.0 * nitrogen, potassium: 10.0 * nitrogen }
}

test "a zone's area and means include the cells that it took in" {
  expect summarize(plan_of(["1119", "1519"], 2)) == [
    Summary {
      zone: 0,
      area: 6,
      main_class: 0,
      mean: Mix { nitrogen: 10.0, phosphorus: 20.0, potassium: 100.0 } / 6,
    },
    Summary { zone: 1, area: 2, main_class: 2, mean: mix(9.0) },
  ]
}

test "the main class comes from the cells, and a tie goes to the poorer" {
  expect summarize(plan_of(["91"], 2))
    == [Summary { zone: 1, area: 2, main_class: 0, mean: mix(5.0) }]
  expect summarize(plan_of(["19"], 2))[0].main_class == 0
  expect summarize(plan_of(["919"], 3))[0].main_class == 1
}

test "a moved cell takes its own levels and class to its new zone's summary" {
  merged = plan_of(["1119"], 1)
  moved = merged.with_moves([move_of("3,1:2")])
  expect moved.mixes == merged.mixes and moved.class_of == merged.class_of
  expect summarize(moved) == [
    Summary { zone: 0, area: 2, main_class: 0, mean: mix(1.0) },
    Summary { zone: 1, area: 2, main_class: 0, mean: mix(5.0) },
  ]
}
