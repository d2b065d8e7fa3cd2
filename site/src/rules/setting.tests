test "two looks in a row share no detail" (look: u32, pattern: Pattern) {
  (first, next) = (setting_for(look, pattern), setting_for(Int(look) + 1, pattern))
  expect first.site != next.site and first.turbine != next.turbine and first.task != next.task
  expect first.outlook != next.outlook and first.first_hour != next.first_hour
  expect first.remark.lean != next.remark.lean
}

test "the clock counts from the first departure" {
  setting = setting_for(1, :swell)
  expect [setting.clock(0), setting.clock(3), setting.clock(14)] == ["07:00", "10:00", "21:00"]
}
