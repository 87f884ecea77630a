import ./builders { answers }

test "the level stops at the first skill that didn't get a yes" {
  expect answers("").level() == 0
  expect answers("yyunnn").level() == 2
  expect answers("yyy yy").level() == 3
  expect answers("yyyyyy").level() == 6
}

test "a yes above a no or a doubt is a conflict, but one above a blank isn't" {
  expect answers("ynyyyn").conflict() == Conflict { easier: :stop, harder: :parallel }
  expect answers("yyyuyn").conflict() == Conflict { easier: :lift, harder: :parallel }
  expect answers("y yynn").conflict() is none
  expect answers("yyunnn").conflict() is none
  expect Answers.never_skied().conflict() is none
}
