import ../route_helpers { plain_fitting }
import ../rules/outcome { outcome_of }
import ./spells { timetable_of }

test "a course is clean work on a man who sits still, if no seam is tight" {
  seams = each(every_set_of_seams().filter(set => not set.any(seam => seam is :tight(_))))
  var dice = random.new(each(0..4))
  fitting = plain_fitting(seams, timetable_of([], 30))
  expect outcome_of(fitting, course_along(seams, edit dice).stops).is_clean()
}

test "the words for a course say where it goes, and where it may wait" {
  var course = Course {}
  course.add(:tight(:left_thigh), true)
  course.add(:plain(:left_shin), true)
  course.add(:turn_up, false)
  course.add(:plain(:right_thigh), false)
  expect course.passes.map(
    it => (it.approach + ["{course.stops[it.waits_at].at.point().svg()}", it.words]).join(" ")
  )
    == [
      "Go to where the pin by the left hip is about to be. -70.0,-16.0 Sew the thigh outward.",
      "Go to where the pin by the left knee is about to be. -162.0,32.0 Sew down the shin.",
      "Cross by the floor, to just short of the other leg. 103.0,159.0 Sew the turn-up outward.",
      "163.0,166.0 Sew the thigh inward.",
    ]
}
