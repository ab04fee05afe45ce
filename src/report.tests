import ./samples { items_of }

test "a time is written as briefly as it can be" {
  expect [0, 65_250, 3_665_007, 10_000].map(time => time_text(time))
    == ["[00:00]", "[01:05.25]", "[01:01:05.007]", "[00:10]"]
}

test "a time reads back" (time: Time) { expect items_of(time_text(time)) == [:time(time)] }
