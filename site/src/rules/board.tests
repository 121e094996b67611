import ./chores { Chore }
import ./staff { Servant }

const ada = Servant { name: "Ada", role: :maid, day_off: :sunday }

fn ring(chore: Chore, rung_at: Int) -> Bell { Bell { rung_at, chore, cause: :whim(:swift) } }

fn shown(worked: Week, minutes: [Int]) -> List<Text> {
  minutes.map(
    minute => calls_at(worked, minute).map(call => call.answered_by else "ringing").join(", ")
  )
}

test "a bell that's missed rings for just an hour" {
  worked = week.run([ada], [ring(:dog, 10)], [])
  expect shown(worked, [9, 10, 69, 70]) == ["", "ringing", "ringing", ""]
}

// The first scuttle takes 48 minutes from the servants' hall, and the second 39 from the landing.
test "a bell rings until its errand starts, and shows the servant's name until that ends" {
  worked = week.run([ada], [ring(:coal, 0), ring(:coal, 10)], [])
  expect shown(worked, [9, 10, 47, 48, 86, 87])
    == ["Ada", "ringing, Ada", "ringing, Ada", "Ada", "Ada", ""]
}

test "a habit that's late makes a guest cross, even behind an older treat" {
  treat = Bell { rung_at: 0, chore: :dog, cause: :treat(:swift, :lapdogs) }
  habit = Bell { rung_at: 10, chore: :coal, cause: :habit(:swift, :morning_fire) }
  worked = week.run([], [treat, habit], [])
  expect [9, 15, 16].map(minute => is_cross(:swift, calls_at(worked, minute), minute))
    == [false, false, true]
}
