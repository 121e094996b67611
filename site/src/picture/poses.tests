import ../rules/bells { Bell }
import ../rules/inventions { Invention }
import ../rules/staff { Servant }
import ../rules/week

// Ada is in the servants' hall, and is rung for coal in the Swift room at minute 10.
fn ada_at(time: F64, fitted: [Invention] = []) -> Pose {
  ada = Servant { name: "Ada", role: :maid, day_off: :tuesday }
  sheet =
    week.run([ada], [Bell { rung_at: 10, chore: :coal, cause: :whim(:swift) }], fitted).sheets[0]
  pose_of(sheet, 1, time, fitted.has(:lift))
}

test "a maid goes up to ask, down for coal, up with it, and then waits on the landing" {
  poses = [5.0, 21.5, 35.0, 50.0, 70.0].map(time => ada_at(time))
  corners = poses.map(pose => (pose.at.x, pose.at.y))
  expect corners == [(715.0, 660.0), (885.0, 260.0), (215.0, 660.0), (885.0, 260.0), (550.0, 260.0)]
  expect poses.map(pose => pose.carrying) == [none, none, :coal, :coal, none]
}

test "she takes the lift if there is one" {
  expect ada_at(13.0).doing == :walking and ada_at(13.0, [:lift]).doing == :riding
}

test "she spends her day off in the garden" {
  expect ada_at(1000.0).doing == :resting and ada_at(1000.0).at.x > 970.0
}
