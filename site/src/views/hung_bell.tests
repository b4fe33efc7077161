import ../rules/bells { last_notch }
import ../rules/motion { rim }

test "at a full lean, the ball is drawn just touching the wall, whatever the clapper's length" {
  expect inside.ends_with("4.32 8.5 L 12.56 24 Z") and inside.starts_with("M -12.56 24 L -4.32 8.5")
  (run, fall) = (12.56 - 4.32, 24.0 - 8.5)
  lean = (F64(rim) / 100.0).to_radians()
  for notch in 1..=last_notch {
    length = F64(clapper_units(notch))
    (x, y) = (length * lean.sin(), F64(hinge_depth) + length * lean.cos())
    distance = ((y - 8.5) * run - (x - 4.32) * fall) / run.hypot(fall)
    expect distance.is_near(ball_radius, 0.02)
  }
}
