# The Salt Keeps the Sky

The Uyuni salt flat from above, drawn in the browser by WebGPU. Rain fills the lowest of its five thousand polygons, and each becomes a pane of sky. The panes join, and flamingos wade through clouds, sunset and stars. Then the water falls, and each polygon crystallises with the last sky that it reflected, which leaves a mosaic ringed around the old pools. A year takes ten minutes, and each has new ridges and hollows.

    stet run    # serves it at http://127.0.0.1:8080

| To | Do this |
|-|-|
| Call a shower, and give a spot another chance | Press or drag, or R for the middle. Hold, and it overflows downhill. It also puts up any flamingos |
| Pause, hurry, or run on to the next dusk | The buttons, or P, H and D |
| Look closer, which also makes showers finer | The wheel, a pinch, or +, - and 0 |
| Move about | Two fingers, a drag with Shift or the right button, or the arrows |
| Learn when a tile dried | Rest the mouse on it |

A hint says "A shower on dry salt now will dry under the sunset." It shows only in the first year, once the drying has begun, from 17:00 until 17:36, and only when the season's water has left more than half of the polygons dry. Water from called showers doesn't count. That makes two dusks, 402 and 525 seconds in.

A shower on the season's water doesn't make that spot dry any sooner. And even on dry salt, a deep polygon that gathers its neighbors' runoff, or a held shower, can dry after the sunset.

## Its rules

The water is kept in whole numbers, in site/src/flat.stet, and no other module can change it. These rules are **proved** of it:

- **A dry polygon holds exactly the moment it dried, until water covers it again.** No passing of time, rain elsewhere or runoff changes that moment. At first, no polygon holds one.
- **Water fills the low ground.** Every polygon below the water table is always filled at least up to it, and time alone raises no water above it.
- **Water settles.** A shower's water can stand higher for a while, but the limit on its height falls at every tick until it meets the water table. Then all the water is level, no dry polygon lies as low as a wet one, and time alone keeps it so.
- **Runoff neither makes nor loses water,** and no spill lifts water above the polygon that it came from.
- **The ground changes height only while all of it is under water,** so no mosaic is broken up.

Two more are **proved** of the rule for the hint, in site/src/hint.stet:

- **The hint never shows while the season's water covers half of the polygons or more.**
- **No shower makes the hint come or go.** It depends only on the time and the heights of the ground.

These are **only tested**:

- The water table rises and falls with the seasons, and an overfull polygon does spill toward the hollow.
- A shower lands where it's called, and the ridges move at the same moment as the heights, once a year.
- The hint does show at those two dusks, and the page follows its rule. Taps all over the picture while it shows mostly dry by 19:30.
- Flamingos come and go each year, and never stand on dry salt.
- The picture follows the rules. Tests read its pixels, and find white salt, pools in the low ground, one sky with no seam across the flood, clouds, a rainbow, sunset, stars, rain, ripples, and flamingos with their reflections. They also find that tiles have their own hour's color, and that their middles are exactly the same at noon and at midnight. The ridges, and the shadows of ridges and birds, belong to the present.

The crystals, the meteors, the Milky Way and the birds' poses have only been looked at. It has been run only on Chromium's software GPU, so its frame rate on a real one isn't known.

## Choices

- The season's rain sinks through the crust and raises one water table, so it wets the lowest polygons first. A called shower falls faster than the salt can drink, and stands where it lands.
- The hint counts every polygon of the flat, in sight or not, so the window's shape and the zoom don't change it.
- The clock lingers at twilight, so that dusk and dawn get their share of the mosaic.
- The ground is seen from straight above, but the flamingos lean up the picture, so that their legs and reflections show.
- Every visit begins with the same first year, and nothing is saved.

## The code

It's all in site/src. Start with world.stet, which moves everything, and picture.stet, which draws it.

| Part | Files |
|-|-|
| The rules | calendar, lattice, pan, flat, hint |
| The land, the rain and the birds | crust, relief, weather, flock, flamingo |
| The sky, which is a function of a place and a moment | sky, daylight, clouds, stars, grain |
| The rest of the picture | pane, salt, crystals, ripples, plumage, stroke |
| The page | app, stage, pace, camera, hand, controls, captions |

The page uses Stet's look, icons, tooltips and shortcuts, extra/gestures, and extra/zoomable's rules. It leaves out the `Zoomable` view, which enlarges markup and takes every drag as a pan. Here the GPU has to redraw at each scale, and a drag calls rain.
