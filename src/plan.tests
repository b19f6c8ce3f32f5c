import ./pictures { plan_of }

fn mix(nitrogen: F64) -> Mix {
  Mix { nitrogen, phosphorus: 2.0 * nitrogen, potassium: 10.0 * nitrogen }
}

test "a zone's area and means include the cells that it took in" {
  expect plan_of(["1119", "1519"], 2).summaries() == [
    Summary {
      zone: 0,
      area: 6,
      main_class: 0,
      mean: Mix { nitrogen: 10.0, phosphorus: 20.0, potassium: 100.0 } / 6,
    },
    Summary { zone: 1, area: 2, main_class: 2, mean: mix(9.0) },
  ]
}

test "the main class comes from the cells, and a tie goes to the poorer" {
  expect plan_of(["91"], 2).summaries()
    == [Summary { zone: 1, area: 2, main_class: 0, mean: mix(5.0) }]
  expect plan_of(["19"], 2).summaries()[0].main_class == 0
  expect plan_of(["919"], 3).summaries()[0].main_class == 1
}

test "neighboring zones of one class stay apart if both are large enough" {
  expect plan_of(["11911"], 2).summaries().map(summary => summary.area) == [3, 2]
}
