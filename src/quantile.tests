test "an undetermined median is ranked by its limits" {
  expect Quantile.estimated(12, 10, 20).rank() == 12
  expect Quantile.undetermined(10, 20).rank() == 15
  expect Quantile.undetermined(10, none).rank() == 10
  expect Quantile.undetermined(none, 20).rank() == 20
  expect Quantile.undetermined(none, none).rank() == 0
}
