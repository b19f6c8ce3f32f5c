import ./pictures { move_of, plan_of }
import ./summaries { summarize }

test "neighboring zones of one class stay apart if both are large enough" {
  expect summarize(plan_of(["11911"], 2)).map(summary => summary.area) == [3, 2]
}

test "pieces are classed together, and each may be exactly the minimum" {
  summaries = summarize(plan_of(["19.99", "11.19"], 4))
  expect summaries.map(summary => (summary.area, summary.main_class)) == [(4, 0), (4, 1)]
}

test "a field in one piece may be under the minimum" {
  expect summarize(plan_of([".19", "..1"], 25)).map(summary => summary.area) == [3]
}

test "each move is judged at its turn, whatever a later one would mend" {
  merged = plan_of(["1119"], 1)
  (near, far) = (move_of("3,1:2"), move_of("2,1:2"))
  expect merged.with_moves([near, far]).zoning.zone_of == [0, 1, 1, 1]
  expect merged.with_moves([far, near]) fails moving.BadMove { problem: :not_beside(1), .. }
}
