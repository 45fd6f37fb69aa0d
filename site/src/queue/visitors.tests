import ./truth_helpers { expect_to_hinder_as_it_says }

test "each visitor is in the way of its limb, does what it says, and isn't left in the air" {
  expect_to_hinder_as_it_says(each(visitors))
}
