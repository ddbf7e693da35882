// The texture's noise without the texture. It blends the four nearest pixels, as a GPU does.
pub data CpuGrain {}

pub CpuGrain is Grain {
  fn noise_at(self, uv: Vec2) -> Rgba {
    at = uv * F32(pixels) - 0.5
    (corner, share) = (at.map(floor), at - at.map(floor))
    top = texel(corner).mix(texel(corner + vec2(1, 0)), share.x)
    bottom = texel(corner + vec2(0, 1)).mix(texel(corner + 1), share.x)
    top.mix(bottom, share.y)
  }
}

fn texel(at: Vec2) -> Rgba { octaves(at.map(n => modulo(n, F32(pixels))) / F32(pixels)) }
