// How a flamingo is painted, in a few dozen strokes. Its parts are placed by (forward, right, up).
// From straight above, a bird would hide its own legs and reflection, so heights lean up the
// picture, as figures do on an old map.
import shading { Rgb, Vec2, Vec3, cos, direction, mix, sin, srgb, vec2, vec3 }
import ./flamingo { Flamingo }
import ./stroke { Dab, Stroke }

// How far up the picture a unit of height goes. A reflection goes as far down.
const lean: F32 = 0.72

const blush = srgb(0xffcfd0)
const pink = srgb(0xff8fa6)
const crimson = srgb(0xe83a62)
const ink = srgb(0x261a30)
const ivory = srgb(0xffe9b8)

// The neck's joints in each pose, as (forward, up). The last three are the head, and the middle and
// tip of the bill.
const upright_neck = [
  vec2(0.3, 0.05), vec2(0.58, 0.2), vec2(0.62, 0.48), vec2(0.46, 0.8), vec2(0.38, 1.1),
  vec2(0.44, 1.33), vec2(0.6, 1.38), vec2(0.76, 1.3), vec2(0.8, 1.1),
]

const feeding_neck = [
  vec2(0.3, 0.05), vec2(0.55, 0.16), vec2(0.78, 0.08), vec2(0.9, -0.16), vec2(0.92, -0.46),
  vec2(0.93, -0.74), vec2(0.92, -0.98), vec2(0.84, -1.18), vec2(0.7, -1.25),
]

const flying_neck = [
  vec2(0.3, 0), vec2(0.5, 0), vec2(0.7, -0.03), vec2(0.9, -0.04), vec2(1.1, -0.02), vec2(1.3, 0.02),
  vec2(1.45, 0.04), vec2(1.62, 0.02), vec2(1.74, -0.08),
]

const neck_radii: [F32; 9] = [0.13, 0.07, 0.058, 0.054, 0.054, 0.062, 0.092, 0.056, 0.028]
const neck_colors = [blush, pink, pink, pink, pink, pink, pink, ivory, ink]

const feathers_per_wing = 10

// Paints in one bird's own frame, whose origin is the middle of its body.
type Sketch { origin: Vec2, forward: Vec2, up: Vec2, size: F32, strokes: List<Stroke> = [] }

fn Sketch.dab(self, at: Vec3, radius: F32, color: Rgb) -> Dab {
  Dab {
    at: @origin + (at.xy().rotate(@forward) + @up * at.z) * @size,
    radius: radius * @size,
    color,
  }
}

fn Sketch.join(edit self, from: Dab, to: Dab) { @strokes.push(Stroke { from, to }) }

pub fn figure(bird: Flamingo) -> List<Stroke> { paint(bird, vec2(0, -lean)) }

pub fn reflection(bird: Flamingo) -> List<Stroke> { paint(bird, vec2(0, lean)) }

const leg_length: F32 = 1.3

fn paint(bird: Flamingo, up: Vec2) -> List<Stroke> {
  size = 0.95 + bird.quirk * 0.25 + bird.height * 0.03
  origin = bird.at + up * (leg_length * size + bird.height)
  var sketch = Sketch { origin, forward: direction(bird.heading), up, size }
  for side in [F32(-1), F32(1)] {
    sketch.leg(bird, side)
    if bird.wings > 0 { sketch.wing(bird, side) }
  }

  is_facing_away = sketch.forward.y < 0
  if is_facing_away { sketch.neck(bird) }
  sketch.body()
  if not is_facing_away { sketch.neck(bird) }
  sketch.strokes
}

fn Sketch.body(edit self) {
  middle = @dab(vec3(0, 0, 0.04), 0.28, blush.mix(pink, 0.5))
  @join(@dab(vec3(-0.72, 0, -0.2), 0.03, ink), @dab(vec3(-0.35, 0, -0.08), 0.14, ink))
  @join(@dab(vec3(-0.56, 0, -0.06), 0.07, crimson), middle)
  @join(middle, @dab(vec3(0.22, 0, 0), 0.21, blush))
}

fn Sketch.neck(edit self, bird: Flamingo) {
  dabs = List.filled_by(neck_radii.size, k => {
    joint = upright_neck[k].mix(feeding_neck[k], bird.bow()).mix(flying_neck[k], bird.wings)

    // The neck swings out on its way down, and a feeding bird sweeps its bill from side to side.
    swing = bird.bow() * (1 - bird.bow()) * F32(k) * 0.35
    sweep = sin(bird.appetite * 9) * bird.bow() * F32(k) * 0.025
    @dab(vec3(joint.x + swing, sweep, joint.y), neck_radii[k], neck_colors[k])
  })

  for k in 1..dabs.size { @join(dabs[k - 1], dabs[k]) }
  @join(Dab { ..dabs[7], color: ink }, dabs[8])
}

// A leg bends backward as its foot is lifted, and trails behind in flight.
fn Sketch.leg(edit self, bird: Flamingo, side: F32) {
  lift = max(cos(bird.stride) * side, 0)
  hip = vec3(-0.05, side * 0.07, -0.1)
  standing = vec3(sin(bird.stride) * side * 0.26, side * 0.07, lift * 0.35 - leg_length)
  foot = standing.mix(vec3(-1.7, side * 0.04, -0.1), min(bird.height / 1.5, bird.wings))
  ankle = hip.mix(foot, 0.52) - vec3(0.05 + lift * 0.3 * (1 - bird.wings), 0, 0)
  @join(@dab(hip, 0.036, crimson), @dab(ankle, 0.03, crimson))
  @join(@dab(ankle, 0.034, crimson), @dab(foot, 0.022, crimson))
}

// Black flight feathers fan out from the arm, and shorter red ones lie over them.
fn Sketch.wing(edit self, bird: Flamingo, side: F32) {
  for k in reverse 0..feathers_per_wing {
    (root, tip) = feather(bird, side, k)
    @join(@dab(root.mix(tip, 0.4), 0.11, ink), @dab(tip, 0.06, ink))
  }

  for k in reverse 0..feathers_per_wing {
    (root, tip) = feather(bird, side, k)
    @join(@dab(root, 0.12, pink), @dab(root.mix(tip, 0.75 - F32(k) * 0.06), 0.1, crimson))
  }
}

// Where a feather begins and ends. The beat travels out along the wing, so the tip lags.
fn feather(bird: Flamingo, side: F32, number: Int) -> (Vec3, Vec3) {
  outward = F32(number + 1) / F32(feathers_per_wing)
  flap = sin(bird.wingbeat - outward * 0.9) * 0.5
  arm = vec3(0, side * cos(flap * 1.5), sin(flap) * 0.6) * bird.wings
  root = vec3(0.12 + sin(outward * 3) * 0.16, 0, 0) + arm * (outward * 1.15)
  fan = direction(outward.powi(3) * 1.2) * mix(0.45, 0.58, outward)
  (root, root + vec3(-fan.x, 0, 0) + arm * fan.y)
}
