test "a season's best score rises, and never falls" {
  earlier = each(10, 500)
  var records = Records {}, night = Night(:autumn, 26)
  records.best["autumn"] = earlier
  while not night.is_over() {
    night.play(:charge)
    night.next_wave()
  }

  records.add(night)
  expect records.best_in(:autumn) == max(earlier, 42) and records.best_in(:polar) is none
}
