// What the tests that point at the picture of the belfry share.
import test_tabs { BrowserTab, role }
import ./views/layout { PicturePoint }

pub const belfry = role(:img, "The belfry")

// The Tenor's body and ball are where a new game has them.
pub const treble_rope = PicturePoint { x: 96.0, y: 270.0 }
pub const middle_rope = PicturePoint { x: 400.0, y: 300.0 }
pub const tenor_rope = PicturePoint { x: 703.0, y: 270.0 }
pub const tenor_body = PicturePoint { x: 846.0, y: 209.0 }
pub const tenor_ball = PicturePoint { x: 901.0, y: 255.0 }

// There's nothing to hold at these.
pub const sky = PicturePoint { x: 480.0, y: 40.0 }
pub const high_wall = PicturePoint { x: 20.0, y: 20.0 }
pub const low_wall = PicturePoint { x: 20.0, y: 200.0 }

pub fn moved(spot: PicturePoint, right: F64 = 0.0, down: F64 = 0.0) -> PicturePoint {
  PicturePoint { x: spot.x + right, y: spot.y + down }
}

pub fn point_at(tab: BrowserTab, spot: PicturePoint) { tab.point_at(belfry, spot.x, spot.y) }

pub fn take_hold_of(tab: BrowserTab, spot: PicturePoint) {
  point_at(tab, spot)
  tab.pointer_down()
}

pub fn drag(tab: BrowserTab, from: PicturePoint, to: PicturePoint) {
  take_hold_of(tab, from)
  point_at(tab, to)
  tab.pointer_up()
}

pub fn put_finger(tab: BrowserTab, spot: PicturePoint, finger: Int = 1) {
  tab.finger_down(belfry, spot.x, spot.y, finger: finger)
}

pub fn move_finger(tab: BrowserTab, spot: PicturePoint, finger: Int = 1) {
  tab.finger_move(belfry, spot.x, spot.y, finger: finger)
}
