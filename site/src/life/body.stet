// What owners and wanderers have in common: a shell that turns and crawls, and a mouth that swings
// from side to side.
import shading { Vec2, clamp, direction, saturate, vec2 }

// `heading` has a length of 1.
pub data Pose { at: Vec2, heading: Vec2 }

// `last_pose` is from the tick before, so that the picture can glide between the two. `openness`
// goes from 0 when the shell is clamped down to 1 when the feelers are out.
pub data Body { pose: Pose, last_pose: Pose, radius: F32, openness: F32 = 0, swing: F32 = 1 }

pub fn Body.new(pose: Pose, radius: F32) -> Body { Body { pose, last_pose: pose, radius } }

pub fn Body.at(self) -> Vec2 { @pose.at }

pub fn Body.distance_to(self, place: Vec2) -> F32 { (place - @pose.at).length() }

pub fn Body.touches(self, other: Body) -> Bool {
  (other.pose.at - @pose.at).length_squared() < (@radius + other.radius).powi(2)
}

pub fn Body.begin_tick(edit self, is_open: Bool) {
  @last_pose = @pose
  @openness = saturate(@openness + (if is_open { 0.08 } else { -0.08 }))
}

// Turns toward a direction by up to `most` radians.
pub fn Body.turn(edit self, toward: Vec2, most: F32) {
  if toward == Vec2.zero() { return }
  angle = @pose.heading.cross(toward).atan2(@pose.heading.dot(toward))
  @pose.heading = @pose.heading.rotate(direction(clamp(angle, -most, most))).normalize_or_zero()
}

// Turns toward a goal, and returns where one step would take it. It slows down to turn sharply, so
// it can't end up circling the goal.
pub fn Body.steer(edit self, goal: Vec2, speed: F32) -> Vec2 {
  @turn(goal - @at(), 0.2)
  @at() + @pose.heading * clamp((goal - @at()).dot(@pose.heading), 0, speed)
}

// A shell that skids this far turns as it goes.
pub fn Body.spin(edit self, distance: F32) {
  @pose.heading = @pose.heading.rotate(direction(distance * 1.6))
}

pub fn Body.mouth(self) -> Vec2 { @at() + @pose.heading * (@radius * 0.45) }

// Swings the mouth to the other side, and returns the ends of its stroke. If the animal crawls
// `advance` between swings, the strokes join up into a zigzag.
pub fn Body.swing_mouth(edit self, width: F32, advance: F32) -> (Vec2, Vec2) {
  @swing = -@swing
  half = (@pose.heading.perpendicular() * (width * @swing) + @pose.heading * advance) / 2
  (@mouth() - half, @mouth() + half)
}

test "each stroke begins where the last one ended, and crosses to the other side" {
  var body = Body(Pose { at: vec2(0, 0), heading: vec2(1, 0) }, 2)
  (start, turn) = body.swing_mouth(2, 0.5)
  body.pose.at.x += 0.5
  (restart, end) = body.swing_mouth(2, 0.5)
  expect (restart - turn).length() < 0.001
  expect (start.y, turn.y, end.y) == (1, -1, 1)
}
