test "each obstacle is put down to dates, distance or cost" {
  expect [Obstacle.too_far, :too_near, :no_free_date, :fee_too_low].map(it => it.reason)
    == [:distance, :distance, :dates, :cost]
}
