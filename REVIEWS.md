# Reviews

## 2027-01-08, at 8d0c65b

I read all of the code, and tried the page in a test's tab, and built, in Chromium with its own key and mouse events. Each case below is a fresh visit at 1280 by 768. Seconds are the world's, and "the middle" is (640, 384).

Nothing was wrong with these:

- Two random sessions of showers, held showers, gusts and zooms, one across a year's end. Their stored leaves were the same, tile for tile, at the natural pace, hurried, and with uneven frames.
- Leaves from just before and after a paused gust. Only its 38 polygons differed, each from water to a tile of that tick.
- G twice, with Caps Lock, at the ring, with the mouse out of the window, and just after the album.
- Keys under Remove's question, Enter held on a button, two tabs keeping at once, an album of 24 after a reload, and leaving a leaf while its picture is saved.
- Windows from 1 by 1 to 9000 by 300, which gave no error.

I didn't try a real GPU, another browser or a touch screen.

### Bugs

**1. Pressing another key ends a shower that's held with R, so hurrying changes the mosaic.** The last session noticed that R lets go, and left it.

- Input: hold R from 526 to 547. Tap H at 527, and again at 547. R doesn't repeat after that first tap, as on a keyboard, which repeats only the last key pressed.
- Right answer: the middle stays wet while R is down, and in the end reads "Dried at 02:36, year 1". That's what it gives without H, and with H if the mouse is held in place of R. TICKET.md says that the same showers give the same mosaic at any pace, and README.md says so of a shower held "with the mouse or with R".
- What it did: the middle dried with R still down, and reads "Dried at 18:10, year 1", which is sunset in place of night. K in place of H does the same.
- It spoils gusts too. TICKET.md says that a shower that's still being held wets a gust's tiles again, and with a plain G at 527 the middle ends at 02:39. With P, G and P at 527, it's never wet again, and ends at 17:10. With Shift and G, it ends at 18:07.

**2. A shower that's held with R stops while the mouse holds another.** This is minor.

- Input: hold R from 526 to 547. From 527 to 547, also hold the mouse's button at (320, 200). At 527.25, press G, which blows at the mouse, far from the middle, and ends R's repeats.
- Right answer: the middle stays wet while R is down, and dries at night, at about 02:36. README.md says that R can be held, and gives no limit of one shower at a time.
- What it did: the middle reads "Dried at 18:09, year 1".

### For the owner to decide

1. **Should a gust dry the season's water?** README.md asks this too. At 408, the bar reads 17:30, and the middle is a pool. G there leaves no tile and says nothing, and the tile ends as "Dried at 08:27, year 1". TICKET.md says "The water under it dries at once", but SPEC.md says that water always settles in the low ground. A viewer who tries G on a pool may think that it's broken.
2. **Should a year's leaf be erased when the album has room?** Store "Year 1" and 23 leaves kept by hand. Have the browser refuse to store (I made its writes throw), and press K, which says "Kept for this visit only." Remove the three newest leaves, let the browser store again, and press K. That erases "Year 1" for good, though the album has only 22 leaves. A reload before that K would have brought it back. README.md allows this, by "unless another leaf has been stored since".
3. **Should P pause while the mouse holds a shower?** Hold the button at 526, and press P at 528. Pause stays off, and the clock runs on from 17:15. So a viewer has to let go before stopping on a sky to catch it.
4. **Should a paused gust make a new leaf?** R at 526, and at 532 P, K, G and K. Both say "Kept.", and two leaves titled "Year 1 · 17:35" take two places. They hold the same moments, and differ only in "Under water" and "Dried".
5. **Should G work on a keyboard without Latin letters?** With a Russian layout, that key does nothing, and a gust has no button.
