import ./survey { Survey }

test "the example's gaps are the ones that were left on purpose" {
  survey = Survey(example_plan())
  gaps =
    survey.gaps.map((gap, visits) => (gap.at.code(), gap.destination, gap.trouble, visits.size))
  expect gaps == [
    ("J12-W", Service.cafeteria.id(), :no_sign, 4),
    ("J3-S", Service.surgery.id(), :only_by_stairs, 1),
    ("J3-E", Service.pharmacy.id(), :not_listed, 2),
  ]
}
