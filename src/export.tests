import ./field { survey_with }
import ./pictures { plan_of }

test "a cell has its zone's number and class, and its own levels" {
  // The 5 is merged into zone 2, so there's no zone 1, and its own class isn't shown.
  expected = """
    column,row,zone,class,nitrogen,phosphorus,potassium
    2,1,2,3,5.00,10.00,50.00
    1,2,2,3,9.00,18.00,90.00
    2,2,2,3,9.00,18.00,90.00
    4,2,3,1,0.00,0.00,0.00
    4,3,3,1,0.00,0.00,0.00

    """

  expect render(plan_of([".5..", "99.0", "...0"], 2), :synthetic) == expected
}

test "a nutrient that's blank throughout stays blank" {
  (source, levels) = each(
    (survey_with(0, 1, 1), ",2.00,10.00"),
    (survey_with(1, 0, 1), "1.00,,10.00"),
    (survey_with(1, 0, 0), "1.00,,"),
  )

  expect render(plan_of(["1"], 1), source).ends_with("\n1,1,1,1,{levels}\n")
}
