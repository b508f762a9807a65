import ./geometry { Turn }
import ./layouts { Spot }

// Returns the turn that COPIES gives for a copy at this angle.
fn listed_turn(degrees: F64) -> Text {
  pose = Pose { origin: geometry.center, turn: Turn.of_degrees(degrees) }
  instance = Instance { placement: "r", spot: Spot { seat: :numbered(0), pose }, maker: "rina" }
  copy_line(CopyId(1), instance).words().list()[4].trim_prefix("turn=")
}

// A ring's start and its step can add up to nearly two full turns.
test "every turn is listed as the nearest tenth of a degree from 0.0 to 359.9" {
  for tenths in 0..7_200 {
    expected: Text = "{tenths / 10 % 360}.{tenths % 10}"
    for miss in [-0.049, 0.0, 0.049] { expect listed_turn(F64(tenths) / 10.0 + miss) == expected }
  }
}
