import ../route_helpers { each_customer }
import ./route { seconds_at, ticks_per_second }

test "no stitch closes a tight seam's pin while its knee is below the lap" {
  fitting = each_customer().fitting
  for seam in fitting.seams {
    :tight(limb) = seam else continue
    for tick in 0..fitting.timetable.leaves_at * ticks_per_second {
      pose = fitting.timetable.pose_at(seconds_at(tick))
      leg = if limb.side == :left { pose.left_leg } else { pose.right_leg }
      if leg.joint.y < 0.0 { continue }
      scene = fitting.scene_at(seconds_at(tick), [])
      for pin in seam.pins() {
        nearby =
          List.filled_by(49, n => pin.place_in(scene) + Point(F64(n % 7 - 3), F64(n / 7 - 3)) * 4.0)
        expect not nearby.any(point => pin.is_closed_by(point, scene))
      }
    }
  }
}
