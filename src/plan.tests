test "a plan prints as it was written" {
  text = each(
    "capture+calibrate+background+streaks+record",
    "capture+calibrate:3,background+streaks+record",
    "capture:2,calibrate,background,streaks:256,record",
  )
  expect "{Plan.parse(text)}" == text
}

test "the stages that remember get the first threads" {
  plan = Plan.parse("capture+calibrate:2,background,streaks,record")
  expect plan.posts.map(post => "{post}")
    == ["background", "record", "capture+calibrate", "capture+calibrate", "streaks"]
}

test "a plan can't skip, repeat or reorder stages" {
  text = each(
    "",
    "capture,background,streaks,record",
    "capture+background,streaks,record",
    "capture,calibrate,background,streaks",
    "calibrate,capture,background,streaks,record",
    "capture,calibrate,background,streaks,record+record",
    "capture,calibrate,background,streaks,record,",
  )
  expect Plan.parse(text) fails :wrong_stages
}

test "a stage that remembers can't have two threads, even when it's joined to another" {
  text = each(
    "capture,calibrate,background:2,streaks,record",
    "capture,calibrate+background:2,streaks,record",
    "capture,calibrate,background,streaks+record:2",
  )
  expect Plan.parse(text) fails :shared_memory
}

test "a step's thread count has to be in range" {
  count = each("", "0", "-1", "257", "99999999999999999999")
  expect Plan.parse("capture:{count},calibrate+background+streaks+record") fails :bad_threads
}

test "only a plan that gives capture one thread suits an input" {
  (front, has_one) = each(
    ("capture+calibrate", true),
    ("capture,calibrate:3", true),
    ("capture+calibrate:2", false),
    ("capture:2,calibrate", false),
  )
  plan = Plan.parse("{front},background,streaks:2,record")
  expect plan.suits(:generated) and plan.suits(:input) == has_one
}
