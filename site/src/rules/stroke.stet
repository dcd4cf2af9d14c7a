// A line segment, such as one movement of a brush, or one whisker of a slide.
import shading { Vec2, saturate }

pub data Stroke { from: Vec2, to: Vec2 }

pub fn Stroke.distance_to(self, at: Vec2) -> F32 {
  span = @to - @from
  along = saturate((at - @from).dot(span) / max(span.length_squared(), 0.000001))
  (at - @from - span * along).length()
}

pub fn Stroke.farthest_from(self, at: Vec2) -> F32 {
  max((@from - at).length(), (@to - at).length())
}
