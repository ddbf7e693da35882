// The colors of the sky through a day.
import shading { Rgb, srgb }

// The open sky runs from `far` to `sunward`. Clouds are `lit` on one side and in `shade` on the
// other, and `ground` is the light that falls on the salt and the birds.
pub data Light { far: Rgb, middle: Rgb, sunward: Rgb, lit: Rgb, shade: Rgb, ground: Rgb }

data Key { hour: F32, light: Light }

fn key(hour: F32, colors: [u32; 6]) -> Key {
  [far, middle, sunward, lit, shade, ground] = colors
  light = Light {
    far: srgb(far),
    middle: srgb(middle),
    sunward: srgb(sunward),
    lit: srgb(lit),
    shade: srgb(shade),
    ground: srgb(ground),
  }

  Key { hour, light }
}

const night: [u32; 6] = [0x070b26, 0x0c163e, 0x142456, 0x364478, 0x0e1538, 0x7480b4]

const keys: [Key; _] = [
  key(0, night),
  key(4.2, night),
  key(5.1, [0x1f2466, 0x4f479a, 0xa86fb0, 0xe08cae, 0x4b4286, 0xa39ccb]),
  key(5.7, [0x7478c8, 0xd695c0, 0xffb4ae, 0xffd2c0, 0xa078ae, 0xefcdd8]),
  key(6.3, [0x9db4e2, 0xf6c6c4, 0xffdfae, 0xfff0d2, 0xcf9fb6, 0xffe9dc]),
  key(7.0, [0x4f9fdc, 0x86cbe6, 0xc4ece8, 0xfffaf0, 0xa9bcd8, 0xfff8f0]),
  key(9.0, [0x2470d0, 0x3f97e4, 0x7cc6f2, 0xffffff, 0x9fb5d8, 0xfffdfa]),
  key(12.0, [0x1453bc, 0x2273d6, 0x469eea, 0xffffff, 0x9cb4da, 0xffffff]),
  key(16.2, [0x2468c8, 0x4091e0, 0x86c6f0, 0xfffdf6, 0x9db0d6, 0xfffcf4]),
  key(17.0, [0x4f8cd6, 0x9cc2e2, 0xf6e6c6, 0xfff3d8, 0xa9a8c8, 0xfff3e0]),
  key(17.4, [0xdcb0ac, 0xffc588, 0xffe296, 0xfff2c8, 0xcf9490, 0xffe6c8]),
  key(18.0, [0xb884b0, 0xffa46c, 0xffcc70, 0xffe6c0, 0xc4647c, 0xffd4b4]),
  key(18.5, [0x7a4c9a, 0xe0647a, 0xff9450, 0xffb488, 0x803c78, 0xe8b4b4]),
  key(19.0, [0x262468, 0x593a8e, 0xb8547e, 0xe06e82, 0x3a2c68, 0xa894c4]),
  key(19.7, [0x0d1240, 0x19205e, 0x34317c, 0x54508f, 0x1c2050, 0x8084ba]),
  key(20.8, night),
  key(24, night),
]

// How far an hour is along the keys, so that a shader needn't search them.
pub fn phase(hour: F32) -> F32 {
  next = keys.partition_point(passed => passed.hour <= hour).clamp(1, keys.size - 1)
  F32(next - 1) + (hour - keys[next - 1].hour) / (keys[next].hour - keys[next - 1].hour)
}

pub fn Light.at(phase: F32) -> Light {
  passed = phase.to_int_clamped(0, keys.size - 2)
  (from, to, share) = (keys[passed].light, keys[passed + 1].light, phase - F32(passed))
  Light {
    far: from.far.mix(to.far, share),
    middle: from.middle.mix(to.middle, share),
    sunward: from.sunward.mix(to.sunward, share),
    lit: from.lit.mix(to.lit, share),
    shade: from.shade.mix(to.shade, share),
    ground: from.ground.mix(to.ground, share),
  }
}

test "noon is blue, dusk is apricot and midnight is dark" {
  (noon, dusk, midnight) =
    (Light.at(phase(12)).middle, Light.at(phase(18)).middle, Light.at(phase(24)).middle)
  expect noon.b > noon.g > noon.r
  expect dusk.r > dusk.g > dusk.b
  expect midnight.r + midnight.g + midnight.b < 0.1
}
