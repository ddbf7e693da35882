# Reviews

## 2027-01-08, at 8d0c65b

I read all of the code, and tried the page in a test's tab, and built, in Chromium with its own key and mouse events. Each case below is a fresh visit at 1280 by 768. Seconds are the world's, and "the middle" is (640, 384).

Nothing was wrong with these:

- Two random sessions of showers, held showers, gusts and zooms, one across a year's end. Their stored leaves were the same, tile for tile, at the natural pace, hurried, and with uneven frames.
- Leaves from just before and after a paused gust. Only its 38 polygons differed, each from water to a tile of that tick.
- G twice, with Caps Lock, at the ring, with the mouse out of the window, and just after the album.
- Keys under Remove's question, Enter held on a button, two tabs keeping at once, an album of 24 after a reload, and leaving a leaf while its picture is saved.
- Windows from 1 by 1 to 9000 by 300, which gave no error.

I didn't try a real GPU, another browser or a touch screen.

### Bugs

**1. Pressing another key ends a shower that's held with R, so hurrying changes the mosaic.** The last session noticed that R lets go, and left it.

- Input: hold R from 526 to 547. Tap H at 527, and again at 547. R doesn't repeat after that first tap, as on a keyboard, which repeats only the last key pressed.
- Right answer: the middle stays wet while R is down, and in the end reads "Dried at 02:36, year 1". That's what it gives without H, and with H if the mouse is held in place of R. TICKET.md says that the same showers give the same mosaic at any pace, and README.md says so of a shower held "with the mouse or with R".
- What it did: the middle dried with R still down, and reads "Dried at 18:10, year 1", which is sunset in place of night. K in place of H does the same.
- It spoils gusts too. TICKET.md says that a shower that's still being held wets a gust's tiles again, and with a plain G at 527 the middle ends at 02:39. With P, G and P at 527, it's never wet again, and ends at 17:10. With Shift and G, it ends at 18:07.

**2. A shower that's held with R stops while the mouse holds another.** This is minor.

- Input: hold R from 526 to 547. From 527 to 547, also hold the mouse's button at (320, 200). At 527.25, press G, which blows at the mouse, far from the middle, and ends R's repeats.
- Right answer: the middle stays wet while R is down, and dries at night, at about 02:36. README.md says that R can be held, and gives no limit of one shower at a time.
- What it did: the middle reads "Dried at 18:09, year 1".

### For the owner to decide

1. **Should a gust dry the season's water?** README.md asks this too. At 408, the bar reads 17:30, and the middle is a pool. G there leaves no tile and says nothing, and the tile ends as "Dried at 08:27, year 1". TICKET.md says "The water under it dries at once", but SPEC.md says that water always settles in the low ground. A viewer who tries G on a pool may think that it's broken.
2. **Should a year's leaf be erased when the album has room?** Store "Year 1" and 23 leaves kept by hand. Have the browser refuse to store (I made its writes throw), and press K, which says "Kept for this visit only." Remove the three newest leaves, let the browser store again, and press K. That erases "Year 1" for good, though the album has only 22 leaves. A reload before that K would have brought it back. README.md allows this, by "unless another leaf has been stored since".
3. **Should P pause while the mouse holds a shower?** Hold the button at 526, and press P at 528. Pause stays off, and the clock runs on from 17:15. So a viewer has to let go before stopping on a sky to catch it.
4. **Should a paused gust make a new leaf?** R at 526, and at 532 P, K, G and K. Both say "Kept.", and two leaves titled "Year 1 · 17:35" take two places. They hold the same moments, and differ only in "Under water" and "Dried".
5. **Should G work on a keyboard without Latin letters?** With a Russian layout, that key does nothing, and a gust has no button.

## 2027-01-08, at d18fa49

The code is the same as in the review above, so its two bugs stand. I read the code apart from the birds' drawing, and looked where that review didn't: at faults of the browser, touch, and long visits. I ran the built page in Chromium, mostly stepping its frames by hand. Seconds are the world's, unless they're called real.

Nothing was wrong with these:

- A visit of 26 years, with a Keep, and a shower and a gust in each year. The album had that leaf and the years from 4 on, and the heap was 12 MB.
- A stored leaf's file on disk deleted, cut to 100 bytes, or filled with zeros. The site's data cleared during a visit, and a refused Remove.
- Leaving the page and coming back by the browser's Back, and a tab frozen while idle. Each caught up with another tab's leaves.
- The GPU lost while no picture was being saved.
- An emulated phone: a tap, a pinch, Keep, a leaf's caption, and Remove's question. Resizing and turning the window while zoomed in, also in the album.
- A right click during a held shower, and dragging after Ctrl+A or a triple click.
- Without the page, no flamingo stood on dry salt in years 2 to 40. Of 196 single showers on dry salt, at the start and end of both hints, all but 5 dried by 19:00.

I didn't try a real GPU, another browser or a real touch screen.

### Bugs

**1. One leaf whose file is empty on disk stops the whole album, at every visit.** A power cut can leave such a file.

- Input: press K at 13, 26 and 39, and quit Chromium. In its profile, under Default/IndexedDB, cut one of the three files in the site's `.indexeddb.blob` folder to 0 bytes. Start it again, visit the page, and press K and then A.
- Right answer: "Kept.", and the album opens with that leaf and the two whole ones. README.md says "A stored leaf that can't be read is left out." That's what happens if the file is cut to 100 bytes.
- What it did: Keep said nothing, and the album still hadn't opened after 130 real seconds. It's the same after a reload or a restart. So the whole leaves can't be seen or saved, and new Keeps are lost with no warning. With the file put back, the album opened, without the leaves kept meanwhile.
- It needs the file on disk: the test that stores an empty leaf passes, while here Chromium's read neither ends nor fails. I once saw Keep hang in the same way, until a reload, with one file cut to 100 bytes and another deleted, but couldn't repeat that.

**2. If the GPU is lost while a picture is being saved, Save picture does nothing for the rest of the visit.**

- Input: press K and A, and click Save picture. Within 0.3 real seconds, take the GPU away, by DevTools' `Browser.crashGpuProcess` or by destroying the page's device. Wait until the button is enabled again, and click it. Then keep another leaf, and try to save that.
- Right answer: the first picture may fail, but the later clicks each download a PNG, as README.md says. They do if the GPU is lost between saves.
- What it did: nothing was downloaded, 40 real seconds after the last click, and nothing was said. The button looks as usual. A reload mends it, but that loses the flat, and any leaf that's kept for this visit only.

**3. A second Keep says that a year's leaf is in the album, though it's still not stored as kept by hand, and it's later erased.** This is minor.

- Input: run to 601, so that "Year 1" is stored, and pause. Have the browser refuse to store (I made its writes throw), and press K twice. Reload, with storage working again, and keep 24 other leaves.
- Right answer: both presses say "Kept for this visit only." README.md says that Keep says so "in place of 'Already in the album.'" if it can't be stored that a year's leaf is now kept by hand.
- What it did: the first press said so, and the second and a third said "Already in the album." That's just what a retry says when it has worked, so the viewer takes the leaf for safe. The 24th Keep after the reload erased it.

### For the owner to decide

1. **Should one frozen tab stop the album in the others?** README.md names a frozen tab as untried. Press Keep several times in one tab, and freeze it at once, which I forced through DevTools. In another tab, K says nothing and A does nothing until the first wakes. Then it says "Kept.", and the album opens by itself. I don't know how often a browser would freeze a tab at that moment.
2. **Should a nudge of the mouse move a shower that's held with R?** At 526, press Shift and the right arrow 12 times, and hold R. At 527, move the mouse by a pixel, and at 528 let go. The ring goes, and the shower jumps to the middle, whose tile of 08:27 ends as 18:14. That follows README.md, but it paints over tiles that the viewer never aimed at.
3. **Should a retry of a refused Keep say whether it worked?** As in bug 3, but for a new leaf: after "Kept for this visit only.", K says "Already in the album." whether or not the leaf is now stored. README.md allows this, and a test in vault.tests expects it.
