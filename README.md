# The Salt Keeps the Sky

This is a world to watch and to play with: the Uyuni salt flat from above, drawn in the browser by WebGPU. Rain fills its five thousand polygons, and flamingos wade through the reflected sky. Then the water falls, and each polygon crystallises with the last sky that it reflected, which leaves a mosaic. You can change the mosaic with showers and gusts, and keep it in an album. A year takes ten minutes, and each has new ridges and hollows.

## A first visit

Run `stet run` in this folder, and open http://127.0.0.1:8080 in a browser that has WebGPU.

1. **Reach a mosaic.** Press D, and time runs on to dusk. As soon as the To dusk button goes off, press D again, and so on, four times in all. When it goes off the fourth time, the bar reads "The mosaic" and "Year 1 · 17:00". Press P at once to pause.
2. **Call a shower.** Click the middle of the picture, and leave the mouse there. Time starts again, and a puddle forms. After five seconds, press P.
3. **Catch it with a gust.** Press G. The puddle dries with the dusk in it, and a caption says "Dried at" with the time on the bar.
4. **Keep it.** Press K, and the page says "Kept." Press A to see it in the album, and A again to go back.

| To | Do this |
|-|-|
| Call a shower | Press or drag, or press R. Hold it, and it overflows downhill |
| Send a gust | G |
| Pause, hurry, or run on to dusk | The buttons, or P, H and D |
| Zoom | The wheel, a pinch, or +, - and 0 |
| Move about | Two fingers, a drag with Shift or the right button, or the arrows |
| Learn when a tile dried | Rest the mouse on it |
| Point without a mouse | Shift and the arrows move a ring, and the mouse puts it away |
| Keep the flat, or open the album | The buttons, or K and A |

## The rules

Time moves in *ticks*, twenty to a second. The *water table* is the level of the season's water, and a *puddle* is a shower's water on ground that the season's water doesn't cover. A *tile* is a polygon that has dried. A *leaf* of the album is the whole flat at one instant.

### Rules that must always hold

1. All standing water reflects one continuous sky.
2. Water always settles in the low ground.
3. A tile holds exactly the moment it dried, until water covers it again. For a gust's tile, that's the moment on the bar.
4. A gust adds no water, and as it blows, it changes no polygon beyond its reach.
5. The same showers and gusts at the same moments give the same mosaic, however time is paused or hurried. That includes showers held with the mouse or with R.
6. A leaf holds exactly the ridges and moments that the flat had when it was kept.
7. Using the album never changes the flat.
8. A stored leaf that was kept by hand goes only when the viewer removes it. When Keep says "Kept." or "Already in the album.", its leaf is such a one.
9. A leaf that can't be read, or a save that fails, never stops the rest of the album.

### The year

- Every visit begins with the same first year, and only the album is saved. The clock lingers at twilight, so that dusk and dawn get their share of the mosaic.
- The season's rain raises one water table, so it wets the lowest polygons first.
- A hint says "A shower on dry salt now will dry under the sunset." It shows in the first year's drying and mosaic, from 17:00 until 17:36, if the season's water has left more than half of all the polygons dry, in sight or not. That makes two dusks, 402 and 525 seconds in. Even so, a held shower or a deep polygon can dry after the sunset.

### Showers and Pause

- A shower's water stands where it lands, and doesn't make the season's water dry any sooner. It puts up any flamingos that find somewhere else to land. Zooming in makes showers and gusts finer.
- R rains at the ring, or else in the middle of the window. Its shower lasts until R is released, whatever else is pressed, and beside any pointer's shower. Releasing Command ends it too, since a Mac can hide R's release. The key's repeats never begin one.
- Leaving the tab or opening the album ends every held shower.
- Pause holds until you choose a pace, or call a shower with a new press. An earlier press calls no rain meanwhile. If it's still held, it goes on when time does, wherever it's then aimed.

### Gusts

- G blows at the ring, or else at the mouse if that's over the picture, or else in the middle. It has a shower's reach. One press is one gust, at any pace or paused, and it doesn't change the pace.
- It turns puddles into tiles at once. On the season's water, it takes only what showers have added, and leaves no tile.
- It blows away the drops that are still to fall there. A drop that's already drawn in the air finishes its fall and wets nothing.
- Later rain or runoff wets its tiles again, and so does a shower that's still being held at the next tick, with a pointer or with R. So to catch a held shower's sky, pause, send the gust, and let go.
- Its instant, like a leaf's, is the tick that the bar reads. The water's sky may have been up to a twentieth of a second ahead.

### The album

- Keep adds a leaf titled as the bar reads, like "Year 1 · 12:24". Each year silently adds one, like "Year 1", as it ends. In a leaf, a polygon that was under water becomes a tile of that instant's sky.
- A leaf with the same ridges and tiles as one in the album isn't added. Keep then makes its twin count as kept by hand.
- The album holds 24 leaves. To make room, the oldest that wasn't kept by hand goes. If there's none, nothing is added.
- Album opens the newest leaf, zoomed out and lit as at a clear noon. Previous and Next, or [ and ], turn the leaves and keep the view. A plain drag moves the view, and a finger's tap dates a tile. Time stands still, with no showers or gusts, until Back, A or Escape returns to the same moment, pace and view.
- Save picture downloads the whole leaf as a PNG of 1920 by 1152. If that's cut short, the page says "The picture couldn't be saved."
- Remove asks first, and then shows the next leaf, else the previous one, else the flat.
- The album outlasts a reload, and the browser's tabs share it. They take turns, so a tab that's frozen in the middle of a Keep holds up the others' albums until it wakes.

### When storage fails

- A stored leaf that can't be read is left out, and so is one whose file takes more than **two seconds** to read. A visit waits for such a file once, and then tries it in the background, so Keep and Album answer within **five seconds**. That doesn't count a freeze of the whole page, such as a software GPU's at the first frame.
- A leaf that's left out is never erased, and takes no place in the album. It's tried again at each Keep, Album and return to the tab, and is back once it can be read. If the album has filled meanwhile, the oldest year's leaf makes room, and if there's none, it's back as a 25th.
- A leaf that the browser won't store lasts for this visit only, and costs no stored leaf. The one that made room for it is back after a reload, unless another has been stored since.
- Each repeated Keep tries to store its leaf again, and says "Kept for this visit only." until it's stored as kept by hand. That goes for a year's leaf too, which a later visit or another tab may let go until then. If the browser won't let the store be read, Keep can't tell, so it stores nothing and says those same words.
- Other tabs can't see an unstored leaf. If they store its twin, or fill the store by hand, this tab shows the twin or a 25th leaf rather than lose one.
- If a leaf can't be erased, it stays, and the page says "The browser wouldn't remove it."

## What is proved

`stet prove` proves the sentences in bold below, for every input. They cover the core of rules 2, 3, 4, 6, 7 and 8. Rules 1, 5 and 9 are only tested.

The proofs have three gaps in common:

- Most are about the world and the album. It's only tested that the page moves the world on, passes it each press, finds the right polygon, and draws and words what it holds.
- Those about the page, Pause and Keep's answers trust Stet's runtime.
- It isn't proved that nothing panics or hangs. Indexes, ranges and sums that the compiler can't prove safe are checked at run time.

### Tiles and water

- **The salt starts white. A tile holds the moment it dried until water covers it, and is given that moment's sky to show.** The sky's look and the caption are only tested.
- **The water table rises all through the rains and falls all through the drying, with no jump.** The seasons' dates and the clock are only tested.
- **Water fills all the ground below the water table, and only showers put any above it. Once they stop, it all sinks level, and no dry polygon lies as low as a wet one.** It's only tested that each year has hollows, and that a shower's drops fall and stop.
- **A puddle that's left alone sinks a millimeter a second, and dries on the very tick that it runs out.** Its timing under rain and runoff is only tested.
- **Runoff neither makes nor loses water, never runs uphill, and leaves what the ridges hold. A polygon gains only beside a higher one that's overflowing.** About one pair of neighbors in forty doesn't touch in the picture, so runoff can cross a dry tile's corner.
- **Runoff moves some water exactly when a polygon's water stands 1.2 mm above both its ridges and a neighbor.** It's only tested which polygons spill, where and how much, and that this is worked out at each tick.
- **The ridges and the ground move only while the whole flat is under water.** It's only tested that each year's are new.
- **Until a shower is called, each tile holds a tick at which the water table fell to its floor, at any pace.** It's only tested that frames lose no time.
- **No flamingo stands on dry salt.** It's only tested that they come, land and leave.
- **The hint never shows while the season's water covers half of the polygons or more, and no shower makes it come or go.** It's only tested that it does show, and mostly leads to a sunset.

### Gusts and Pause

- **A gust turns each puddle in reach into a tile of that tick, and leaves the season's water at its level. It adds no water, takes no time, and changes no other polygon.** Its aim and the tile's date are only tested.
- **A gust has the reach of a shower of its place and size, and blows away the drops to come there.** It's only tested how far that is, that the page gives both one size, and that later water wets those tiles.
- **While Pause is on, no frame or shower changes the world or the pace, and a gust calls no rain. After a tick, each held shower has drops to fall wherever it reaches.** It's only tested which presses end a pause, and which showers count as held.
- **The page measures the window before it calls a shower, sends a gust or moves the view.** It's only tested that the measure is right, and that a shower lands under the pointer.

### The album

- **A leaf is taken with exactly the flat's ridges, moments and water, and each tile is given its own moment's sky.** Storing it, reading it back, its title and its captions are only tested.
- **A year's leaf is taken on the very tick that the year turns.** It's only tested that it's then added.
- **A leaf is added exactly when it has no twin, and the album has room or can make it. Making room drops only the oldest that wasn't kept by hand. There are more than 24 only if all were kept by hand.** Finding a twin, marking it as kept by hand, and ordering leaves by age are only tested.
- **Keep says "Kept." or "Already in the album." only if it has just stored or read such a leaf, as kept by hand.** It's only tested that the browser really stores it, and when Keep does say so.
- **Adding a leaf or catching up with another tab alters no leaf, and drops none that was kept by hand unless its stored copy was erased or replaced.** Noticing that, taking turns, and catching up with the years' leaves are only tested.
- **The page erases a stored leaf only if it read it as not kept by hand, or the viewer agreed to a Remove.** It's only tested that it erases just the right one, and writes no leaf over another.
- **The page checks that no leaf is open before it moves time on, calls a shower or sends a gust.** It's only tested that opening the album lets go of a shower, and that Back restores the pace and the view.

## What is only tested

`stet test --scripts` tests the rest. It needs Python and Chromium, and takes about half an hour.

- **The one sky.** Tests work out the sky on the CPU, and compare samples of pools and tiles with it, to within 2 in 255 and a hundredth of a polygon. They share the sky's formulas, and leave out pixels near a ridge, a bird, a ripple or a falling drop.
- **The picture.** Tests find the salt, the flood, the weather, the stars and the flamingos in its pixels. A tile's middle is the same at noon and at midnight, though ridges and shadows belong to the present. A leaf has its mosaic's very pixels, and its PNG is within 1 in 255 of them.
- **The controls.** Rule 5 is tried at every pace, and with uneven frames. Over random presses, the page agrees with a plain model. Both bars fit windows from 360 pixels wide.
- **The album.** It agrees with a plain list over random steps. Tests try full storage, damaged leaves, reads that hang, several tabs at once, and a GPU that's lost during a save. The run of 25 years is tested without the page.
- **Late years.** Years 145, 4,321 and 1,000,000 have their flood, flamingos and mosaic, and the sky moves as finely then as at first. No year after the fifth is drawn in a test.

Some things have no test. The crystals' shapes, the meteors, the Milky Way and the birds' poses have only been looked at. A drag with the right button has only been tried in Chromium, and so have a real quota, storage whose every call throws, a refused Remove and a frozen tab. The page has run only on Chromium's software GPU, so its frame rate on a real one isn't known. No other browser, real Mac or real touch screen has been tried.

## The code

The program is in site/src. Start with world.stet, which moves everything, and picture.stet, which draws it. Only flat.stet can change the water, and only vault.stet touches the browser's storage.

| Part | Files |
|-|-|
| The rules | calendar, lattice, pan, flat, hint |
| The land, the rain and the birds | crust, relief, patch, weather, flock, flamingo |
| The sky | sky, daylight, clouds, stars, grain |
| The rest of the picture | pane, salt, crystals, ripples, plumage, stroke |
| The album | leaf, album, shelf, vault, browsing, souvenir |
| The page | app, stage, pace, camera, controls, captions, messages |
| What the viewer does | pointer, keyboard, aim, holding |

Tests are filed by subject, under a module's name or in showers.tests and gusts.tests, and the page's helpers are in visit.tests. The spec functions, the plain models in viewer.tests and album.tests, and the CPU's sky in reflections.tests must stay separate from the code that they check.

Each leaf is a file in IndexedDB that names its instant, from which its ridges are worked out again. So **a change to a year's ridges or to the sky would redraw old albums.** A test pins one site of the ridges.

The ground is seen from straight above, but the flamingos lean up the picture, so that their legs and reflections show.

The page uses Stet's look, icons, tooltips, shortcuts, toasts and dialog, extra/gestures, and extra/zoomable's rules. It leaves out the `Zoomable` view, which enlarges markup and takes every drag as a pan, since here the GPU redraws at each scale and a drag calls rain. It also leaves out `storage.records`, where the later of two tabs wins, since the album has to know that one leaf is stored before it erases another, and that no tab has just kept that one by hand.
