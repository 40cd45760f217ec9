import ./testing/night_26 { lost_night }

test "a season's best score rises, and never falls" {
  earlier = each(10, 500)
  var records = Records {}
  records.best["autumn"] = earlier
  records.add(lost_night())
  expect records.best_in(:autumn) == max(earlier, 42) and records.best_in(:polar) is none
}
