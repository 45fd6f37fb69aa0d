import ./truth_helpers { expect_to_hinder_as_it_says }

test "each habit is in the way of its limbs, does what it says, and leaves nothing in the air" {
  expect_to_hinder_as_it_says(each(habits + Side.all.map(raised_knee)))
}
