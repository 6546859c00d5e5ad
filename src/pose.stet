// The goat's outline, as a smooth shape that can be tiled at any size. It faces right and lifts a
// foreleg. x runs from the middle of its body, and y up from the ground.
import vectors { vec2 }

pub type Point = vectors.Vec2<F64>

// 0 is a kid, and 1 is a horned beast.
pub type Age = F64 where 0.0 <= it <= 1.0

data Joint { at: Point, radius: F64 }

// Each bone is a tapered stroke from one joint to the next.
pub type Pose { bones: List<(Joint, Joint)>, pub readonly eye: Point, pub readonly heart: Point }

type Part =
  | body
  | neck
  | head
  | beard
  | ear
  | horn
  | tail
  | hind_leg
  | far_hind_leg
  | foreleg
  | lifted_leg

// Each part is a chain of (x, y, radius), with as many joints in the kid as in the beast.
type Chain = List<(F64, F64, F64)>

table kid(part: Part) -> Chain {
  :body         => [(-17, 40, 11), (-3, 39, 11), (11, 41, 11)]
  :neck         => [(14, 44, 8), (22, 64, 6)]
  :head         => [(25, 69, 9), (40, 63, 4.5)]
  :beard        => [(35, 60, 2.4), (35, 56, 1.8), (34, 53, 1)]
  :ear          => [(19, 71, 2.5), (11, 70, 3), (4, 67, 1.5)]
  :horn         => [(24, 77, 2.4), (23, 81, 2.2), (21, 85, 2), (18, 88, 1.6), (15, 89, 1)]
  :tail         => [(-25, 46, 3), (-31, 53, 2.6), (-31, 59, 1.4)]
  :hind_leg     => [(-20, 38, 8), (-23, 26, 4), (-26, 18, 2.6), (-26, 3, 2.4), (-25.5, 1, 2.6)]
  :far_hind_leg => [(-11, 35, 5), (-10, 25, 3), (-11, 17, 2.4), (-11, 3, 2.3), (-10.5, 1, 2.6)]
  :foreleg      => [(10, 35, 5), (10, 18, 2.8), (10, 3, 2.4), (11, 1, 2.6)]
  :lifted_leg   => [(16, 37, 4.5), (28, 30, 2.8), (26, 19, 2.3), (24, 17, 2.4)]
}

table beast(part: Part) -> Chain {
  :body         => [(-24, 47, 13), (-6, 43, 17), (15, 48, 16)]
  :neck         => [(19, 54, 11), (30, 73, 7)]
  :head         => [(33, 77, 8), (49, 68, 4.2)]
  :beard        => [(44, 65, 3.4), (44, 58, 2.8), (41, 50, 0.7)]
  :ear          => [(27, 78, 2), (19, 76, 2.7), (11, 73, 1)]
  :horn         => [(33, 83, 3.6), (29, 93, 3.4), (19, 99, 2.9), (7, 97, 2.1), (-1, 88, 0.8)]
  :tail         => [(-33, 54, 3.5), (-41, 61, 3), (-41, 69, 1)]
  :hind_leg     => [(-27, 43, 10), (-29, 29, 5.4), (-36, 19, 3), (-36, 4, 2.5), (-34.5, 1.5, 3)]
  :far_hind_leg => [(-19, 38, 7), (-16, 26, 4.2), (-20, 17, 2.8), (-19, 4, 2.4), (-17.5, 1.5, 3)]
  :foreleg      => [(13, 38, 7), (13, 19, 3.3), (12, 4, 2.5), (13.5, 1.5, 3)]
  :lifted_leg   => [(23, 42, 6), (38, 33, 3.3), (36, 21, 2.4), (33.5, 18.5, 2.8)]
}

pub fn Pose.new(age: Age) -> Pose {
  var bones = List<(Joint, Joint)>()
  for part in Part.all {
    young = kid(part)
    grown = beast(part)
    joints = List.filled_by(young.size, i => joint_between(young[i], grown[i], age))
    for i in 1..joints.size { bones.push((joints[i - 1], joints[i])) }
  }

  Pose { bones, eye: vec2(28.0, 70.0).mix(vec2(36.5, 77.5), age), heart: vec2(0.0, 42.0) }
}

fn joint_between(young: (F64, F64, F64), grown: (F64, F64, F64), age: Age) -> Joint {
  Joint {
    at: vec2(young.0, young.1).mix(vec2(grown.0, grown.1), age),
    radius: young.2 + (grown.2 - young.2) * age,
  }
}

// Roughly how far the point is outside the goat, which is negative inside it. No part's radius is
// less than `thinnest`, so that horns and legs survive coarse tiles.
pub fn Pose.distance(self, point: Point, thinnest: F64) -> F64 {
  var nearest = F64.infinity()
  for (start, end) in @bones {
    along = end.at - start.at
    share = ((point - start.at).dot(along) / along.length_squared()).clamp(0.0, 1.0)
    radius = max(start.radius + (end.radius - start.radius) * share, thinnest)
    nearest = min(nearest, (point - start.at.mix(end.at, share)).length() - radius)
  }

  nearest
}
