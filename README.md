# The Salt Keeps the Sky

The Uyuni salt flat from above, drawn in the browser by WebGPU. Rain fills the lowest of its five thousand polygons, and each becomes a pane of sky. The panes join, and flamingos wade through clouds, sunset and stars. Then the water falls, and each polygon crystallises with the last sky that it reflected, which leaves a mosaic ringed around the old pools. A year takes ten minutes, and each has new ridges and hollows.

    stet run    # serves it at http://127.0.0.1:8080

| To | Do this |
|-|-|
| Call a shower, and give a spot another chance | Press or drag, or R for the middle. Hold, and it overflows downhill. It also puts up any flamingos that find somewhere else to land |
| Catch this very sky, with a gust that dries a shower's water at once | G |
| Pause, hurry, or run on to the next dusk | The buttons, or P, H and D |
| Look closer, which also makes showers and gusts finer | The wheel, a pinch, or +, - and 0 |
| Move about | Two fingers, a drag with Shift or the right button, or the arrows |
| Learn when a tile dried | Rest the mouse on it |
| Point without a mouse | Shift and the arrows move a ring. R rains there, G blows there, and its tile tells when it dried. The mouse puts it away |
| Keep the flat as it is now | Keep, or K |
| Look at what's been kept | Album, or A |

A hint says "A shower on dry salt now will dry under the sunset." It shows only in the first year, once the drying has begun, from 17:00 until 17:36, and only when the season's water has left more than half of the polygons dry. Water from called showers doesn't count. That makes two dusks, 402 and 525 seconds in.

A shower on the season's water doesn't make that spot dry any sooner. And even on dry salt, a deep polygon that gathers its neighbors' runoff, or a held shower, can dry after the sunset.

## Held showers

- **R's shower lasts until R is released,** whatever else is pressed, and beside any pointer's shower. Releasing Command ends it too, since a Mac can hide R's release then.
- **Pause holds** until you choose a pace, or call a shower with a new press of a pointer or of R. Meanwhile, holding, moving or releasing an earlier press calls no rain and doesn't start time. A shower that's still held goes on when time does, wherever it's then aimed.
- Leaving the tab or opening the album ends every held shower. R's repeats never begin one.

This must always hold: a shower held between the same moments gives the same mosaic, by the mouse or by R, however time is paused or hurried meanwhile.

## Gusts

G sends a gust. The puddles under it dry at once, into tiles of the sky that they were reflecting. Those look and read like any others, and Keep keeps them.

- **Where.** It blows at the ring if that's showing, or else at the mouse if that's over the picture, or else at the middle of the window. It reaches the polygons that a shower called there would fall on. Tiles and white salt stay as they are. So does the season's water, which always settles in the low ground: there a gust takes only what showers have added, and leaves no tile.
- **Rain.** It blows away the drops that showers have still to let fall on those polygons. Later rain or runoff wets them again, and so does a shower that's still being held at the next tick, with a pointer or with R. So to catch a held shower's sky, pause, send the gust, and let go. A drop that's already drawn in the air has given its water, so it finishes its fall and wets nothing.
- **When.** It works at any pace, even paused, and leaves the pace as it was. One press is one gust, however long the key is held. In the album, G does nothing.
- **Its instant** is the tick that the bar reads, as a leaf's is. The water's sky also moves between ticks, so it may have been up to a twentieth of a second ahead.

These must always hold:

- A tile that a gust dries holds the sky of that instant, and is dated as the bar read.
- A gust adds no water, and as it blows, it changes no polygon beyond its reach.
- The same showers and gusts at the same moments give the same mosaic, at any pace.

## The album

A leaf is the whole flat at one instant, with that instant's ridges. Tiles keep their moments, white salt stays white, and a polygon under water becomes a tile of that instant's sky.

- **Keeping.** Keep adds a leaf titled as the bar reads, like "Year 1 · 12:24". Each year silently adds one titled like "Year 1", as the bar turns to the next. A leaf with the same ridges and tiles as one in the album isn't added, and Keep then makes that one count as kept by hand.
- **Room.** The album holds 24 leaves. To make room, the oldest that wasn't kept by hand goes. If there's none, nothing is added.
- **Looking.** Album opens the newest leaf, zoomed out and lit as at noon. Previous and Next, or [ and ], turn the leaves and keep the view. Zooming, moving and pointing work as on the flat, but a plain drag moves the view too, and a finger's tap dates its tile. Time stands still, and nothing calls rain. Back, A or Escape returns to the same moment, pace and view.
- **Save picture** downloads the whole leaf as a PNG of 1920 by 1152. If a save is cut short, as when the GPU is lost, the page says "The picture couldn't be saved."
- **Remove** asks first, and then shows the next leaf, else the previous one, else the flat.
- **Lasting.** The album outlasts a reload, and the browser's tabs share it. A leaf that the browser won't store is in the album for this visit only. Tabs take turns, so one that's frozen in the middle of a Keep holds up the album in the others until it wakes.
- **A stored leaf that can't be read is left out,** and so is one whose file takes more than **two seconds** to read. A visit waits for such a file once, and then tries it in the background, so Keep and Album answer within five seconds. That doesn't count a freeze of the whole page, such as a software GPU's at the first frame. Leaving a leaf out never erases it. It's tried again at each Keep, Album and return to the tab, and is back once it can be read. If the album has filled meanwhile, the oldest year's leaf makes room as usual, and if there's none, it's back as a 25th.

Where the browser refuses to store something:

- A leaf that's in the album for this visit costs no stored leaf. The one that made room for it is back after a reload, unless another leaf has been stored since.
- Each repeated Keep tries to store the leaf again. It says "Already in the album." only if the leaf is then stored as kept by hand, and otherwise "Kept for this visit only." That goes for a year's leaf too, which a later visit or another tab may let go until then. If the browser won't let the store be read, Keep can't tell, so it stores nothing and says the latter.
- Other tabs can't see an unstored leaf. If they store its twin, or fill the store by hand, this tab shows the twin or a 25th leaf rather than lose one.
- If a leaf can't be erased, it stays, and the page says "The browser wouldn't remove it."

These must always hold:

- A leaf holds exactly the ridges and moments that the flat had when it was kept, whatever follows.
- Using the album never changes the flat.
- A stored leaf that was kept by hand goes only when the viewer removes it. When Keep says "Kept." or "Already in the album.", that leaf is such a one.
- A leaf that can't be read, or a save that fails, never stops the rest of the album.

## Its rules

Time moves in ticks, twenty to a second. The *water table* is the level of the season's water, and a *puddle* is a shower's water on ground that the season's water doesn't cover. A *tile* is a polygon that has dried.

The rules on the left are **proved**. Three gaps are common to them:

- Most are about the world and the album, and not about the page. That the page moves the world on at each frame, passes it each key and press, finds the right polygon, and draws and words what it holds, is only tested.
- Those about Pause and about what Keep says, and the three that begin "The page", trust Stet's runtime for pages.
- It isn't proved that nothing panics or hangs.

| Proved | Not proved |
|-|-|
| **A dry polygon holds exactly the moment it dried, until water covers it again.** At first, no polygon holds one | |
| **A tile is given the sky of that moment to show,** and no water, whatever the time | What that sky looks like, and the tile's caption |
| **The water table rises all through the rains, and falls all through the drying,** with no jump, in every year | When each season begins, and what the clock says |
| **Water fills the low ground.** Every polygon below the water table is filled at least up to it, and without showers no water stands above it | That each year's ground has hollows |
| **A puddle that's left alone sinks a millimeter a second,** and dries on the very tick that its depth runs out | When a shower's tiles dry, since rain and runoff change their depth |
| **Water settles.** Once the showers stop, their water sinks to the water table. Then all the water is level, and no dry polygon lies as low as a wet one, until the next shower | That a shower's drops do fall, and that they stop |
| **Runoff neither makes nor loses water, and never runs uphill.** A polygon gains only beside a higher one that's overflowing, and none loses what its ridges hold | That neighbors touch in the picture. About one pair in forty doesn't, so runoff can cross the corner of a dry tile |
| **Runoff does run.** If any polygon's water stands 1.2 mm above both its ridges and a neighbor, some water moves down. Otherwise none moves | That every such polygon spills, how much, into which neighbor, and that runoff is worked out at each tick |
| **A gust turns each puddle in its reach into a tile of that very tick.** It leaves the season's water, and takes only what showers have added to that. It adds no water, takes no time, and changes no polygon beyond its reach | Where it blows, and that the tile is dated as the bar read |
| **A gust has the reach of a shower of the same place and size,** and blows away the drops that are still to fall there | How far that is, that the page gives both the same size, and that later rain, runoff or a held shower wets those tiles |
| **While Pause is on, no frame or shower changes the world or the pace, and a gust calls no rain.** When the world moves on by a tick or more, each held shower that it's given has drops to fall wherever it reaches | Which presses end a pause, and that the page gives it the right showers |
| **The ridges move only while the whole flat is under water,** so no mosaic is broken up. The ground's heights change with them | That each year's shape is new |
| **Until a shower is called, each tile holds a tick at which the water table fell to its floor,** at any pace and frame rate | That the same showers and gusts give the same mosaic at any pace, and that frames lose no time |
| **No flamingo stands on dry salt,** even after a gust | That any come, land or leave |
| **The hint never shows while the season's water covers half of the polygons or more,** and no shower makes it come or go | That it does show at its two dusks, and that following it mostly gives a sunset |
| **The page measures the window before it calls a shower, sends a gust or moves the view,** even before the first frame | That the measure is right, and that the shower lands under the pointer |
| **A leaf is taken with exactly the flat's ridges and moments,** and knows which polygons were under water. Each of its tiles is given its own moment's sky to show | Storing it and reading it back, and its title and captions |
| **A year's leaf is taken on the very tick that the year turns,** at any pace and frame rate | That it's then put in the album |
| **A leaf is added exactly when the album has none like it, and has room or can make it.** Adding it drops only the oldest that wasn't kept by hand, and only from a full album. There are never more than 24, unless all were kept by hand | Telling whether two leaves are alike, which is the oldest, and that Keep makes a twin count as kept by hand |
| **Keep says "Kept." or "Already in the album." only if it has just stored a leaf like this one as kept by hand, or has just read such a one from the store** | That the browser stores what it says it has, telling whether two leaves are alike, and when Keep does say so |
| **Adding a leaf, or catching up with another tab, alters no leaf, and drops none that was kept by hand,** unless its stored copy has been erased or replaced | Telling whether that has happened, that tabs take turns, and that catching up keeps the leaves that weren't kept by hand |
| **The page erases a stored leaf only if it read that leaf as not kept by hand, or once the viewer has agreed to a Remove** | That it erases the right leaf and no others, and that no leaf is written over another |
| **The page checks that no leaf is open before it moves time on, calls a shower or sends a gust** | That Back restores the pace and the view, and that opening the album lets go of a shower |

These are **only tested** too:

- **All standing water reflects one sky, and a tile keeps the very clouds or stars that it dried under.** Tests work out the sky on the CPU, and compare samples of the picture's pixels with it, to within 2 in 255 and a hundredth of a polygon: in separate pools, in showers' puddles, and in tiles of two years. They share the sky's own formulas, and leave out pixels near a ridge, a bird or a ripple, or behind a falling drop. Another compares tiles with their water in its last instant.
- Other tests of pixels find white salt, pools in the low ground, no seam across the flood, clouds, a rainbow, sunset, stars, rain, ripples, and flamingos with their reflections. They also find that tiles' middles are exactly the same at noon and at midnight. The ridges, and the shadows of ridges and birds, belong to the present.
- Showers that are called at the same ticks give the same mosaic at every pace, and with long, short or uneven frames. So does a shower that's held still between the same ticks, with the mouse or with R. Over random presses, releases, aims, gusts and pauses, the page agrees with a plain model, tile for tile.
- Showers and gusts at the same ticks give the same mosaic at every pace too, even with a gust on a held shower. A gust's tiles are drawn with their instant's sky while time is paused, and read the same in a leaf after a reload.
- The picture, the caption and a shower agree on which polygon a place is in, right up to its ridges. The keys date and rain on the same tiles as the mouse.
- A held key changes the pace once, or sends one gust. A gust leaves the pace and the greeting alone. Leaving the tab lets go of any shower or drag.
- A shower falls within its radius, and most where it's pointed. After a pinch or a pan, the picture, the caption and showers all follow the view.
- A leaf has the very pixels that its mosaic had at noon, and the same after a reload. The saved PNG matches the leaf in a window of its size, to within 1 in 255.
- The album agrees with a plain list over random steps. Page tests try full storage, seven kinds of damage, and two tabs whose years end in the same frame. The run of 25 years is tested without the page.
- Scripts in test/ run the built page in Chromium, with a profile on disk. They empty, cut, zero or delete leaves' files, and make reads fail, come late or never end, with four tabs open. Keep and Album answer in five seconds, and the leaves come back. Others lose the GPU at each stage of a save, and every click is answered.
- Both bars fit windows from 360 pixels wide, with or without a touch screen.
- Years 145, 4,321 and 1,000,000 have their flood, flamingos and mosaic, and the sky moves as finely after a million years as at first. No year after the fifth is drawn in a test.

Whatever indexes, ranges and sums the compiler can't prove safe are **checked at run time**.

The crystals' shapes, the meteors, the Milky Way and the birds' poses have only been looked at. A drag with the right button has only been tried in Chromium, since a test's tab can't make one, and so have a real quota, storage whose every call throws, a refused Remove and a frozen tab. The page has been run only on Chromium's software GPU, so its frame rate on a real one isn't known.

## Choices

- The season's rain sinks through the crust and raises one water table, so it wets the lowest polygons first. A called shower falls faster than the salt can drink, and stands where it lands.
- The hint counts every polygon of the flat, in sight or not, so the window's shape and the zoom don't change it.
- The clock lingers at twilight, so that dusk and dawn get their share of the mosaic.
- The ground is seen from straight above, but the flamingos lean up the picture, so that their legs and reflections show.
- Every visit begins with the same first year. Only the album is saved.
- Each leaf is a file of its own in IndexedDB, and tabs take turns under one lock. It names its instant, from which its ridges are worked out again, so **a change to a year's ridges or to the sky would redraw old albums.** A test pins one site of the ridges.
- A leaf's noon is clear, so no cloud shades its white salt. A damaged leaf is left in the store, and takes no place in the album.

## The code

It's all in site/src, apart from the scripts in test/, which need Python and Chromium. Start with world.stet, which moves everything, and picture.stet, which draws it. The water is kept in whole numbers, in flat.stet, and no other module can change it. Only vault.stet touches the browser's storage.

| Part | Files |
|-|-|
| The rules | calendar, lattice, pan, flat, hint |
| The land, the rain and the birds | crust, relief, weather, flock, flamingo |
| The sky, which is a function of a place and a moment | sky, daylight, clouds, stars, grain |
| The rest of the picture | pane, salt, crystals, ripples, plumage, stroke |
| The album's rules | leaf, album |
| The album on the page | shelf, vault, browsing, souvenir |
| The page | app, stage, pace, camera, hand, controls, captions |

The page uses Stet's look, icons, tooltips, shortcuts, toasts and dialog, extra/gestures, and extra/zoomable's rules. It leaves out the `Zoomable` view, which enlarges markup and takes every drag as a pan. Here the GPU has to redraw at each scale, and a drag calls rain. It also leaves out `storage.records`, which saves in the background, where the later of two tabs wins. The album has to know that one leaf is stored before it erases another, and that no tab has just kept that one by hand.
