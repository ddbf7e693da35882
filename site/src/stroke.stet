// A brush stroke with round ends, whose width and color change along it.
import shading { Quad, Rgb, Rgba, Vec2, mix, saturate, smoothstep }

pub data Dab { at: Vec2, radius: F32, color: Rgb }

pub data Stroke { from: Dab, to: Dab }

pub fn Stroke.quad(self, blur: F32) -> Quad {
  Quad.stroke(@from.at, @to.at, max(@from.radius, @to.radius) + blur)
}

pub fn Stroke.color_at(self, at: Vec2, blur: F32, light: Rgb) -> Rgba {
  span = @to.at - @from.at
  along = saturate((at - @from.at).dot(span) / max(span.length_squared(), 1e-6))
  offset = at - @from.at - span * along
  radius = mix(@from.radius, @to.radius, along)

  // A deeper color along the lower edge makes it look round.
  side = span.normalize_or_zero().perpendicular()
  below = offset.dot(side) * side.y
  color = @from.color.mix(@to.color, along)
  shaded = color.mix(color * color * 0.85, smoothstep(-0.4, 1.2, below / radius))
  (shaded * light).with_alpha(smoothstep(blur * 0.7, blur * -0.7, offset.length() - radius))
}
