// What the tests that point at the picture of the belfry share.
import test_tabs { BrowserTab, role }

pub const belfry = role(:img, "The belfry")

// A place in the picture's coordinates.
pub data Spot { x: F64, y: F64 }

pub fn Spot.new(x: F64, y: F64) -> Spot { Spot { x, y } }

pub fn Spot.moved(self, right: F64 = 0.0, down: F64 = 0.0) -> Spot { Spot(@x + right, @y + down) }

// The Tenor's body and ball are where a new game has them.
pub const treble_rope = Spot(96.0, 270.0)
pub const middle_rope = Spot(400.0, 300.0)
pub const tenor_rope = Spot(703.0, 270.0)
pub const tenor_body = Spot(846.0, 209.0)
pub const tenor_ball = Spot(901.0, 255.0)

// There's nothing to hold at these.
pub const sky = Spot(480.0, 40.0)
pub const high_wall = Spot(20.0, 20.0)
pub const low_wall = Spot(20.0, 200.0)

pub fn point_at(tab: BrowserTab, spot: Spot) { tab.point_at(belfry, spot.x, spot.y) }

pub fn take_hold_of(tab: BrowserTab, spot: Spot) {
  point_at(tab, spot)
  tab.pointer_down()
}

pub fn drag(tab: BrowserTab, from: Spot, to: Spot) {
  take_hold_of(tab, from)
  point_at(tab, to)
  tab.pointer_up()
}

pub fn put_finger(tab: BrowserTab, spot: Spot, finger: Int = 1) {
  tab.finger_down(belfry, spot.x, spot.y, finger: finger)
}

pub fn move_finger(tab: BrowserTab, spot: Spot, finger: Int = 1) {
  tab.finger_move(belfry, spot.x, spot.y, finger: finger)
}
