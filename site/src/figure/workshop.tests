import test_tabs { css, open_tab }

test "a phone shows the plan from -269 to 482 across, which is what the tags keep to"
    with test_tabs {
  tab = open_tab("/")
  tab.resize(390, 800)
  (plate, plan) = (tab.bounding_box(css(".plate")), tab.bounding_box(css("#plan")))

  // The plate's border is 2 pixels wide, and the plan is 1,000 units wide from -510.
  shown = [plate.x + 2.0, plate.x + plate.width - 2.0].map(
    x => (x - plan.x) / plan.width * 1000.0 - 510.0
  )
  expect shown[0].is_near(phone_crop.left, 0.1) and shown[1].is_near(phone_crop.right, 0.1)
  expect phone_crop.left.ceil() == -269.0 and phone_crop.right.floor() == 482.0
}
