test "a visit is covered only by one to the same pair with as much room" {
  var visits = Visits.new()
  for class in 0..40 {
    for position in 0..40 { expect visits.visit(class, u64(position), 3, 10) == -1 }
  }

  for class in 0..40 {
    for position in 0..40 { expect visits.visit(class, u64(position), 2, 10) == 3 }
  }

  expect visits.visit(7, 7, 5, 9) == 3 and visits.visit(7, 7, 5, 9) == 5
  expect visits.visit(8, 8, 1, 11) == -1
}
