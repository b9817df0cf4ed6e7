# Reviews

## 2027-01-08, at 811813a

One bug was found. Nothing was run on a real GPU or touch table.

### Bug: a dent heals with no "Healed", beside the place where an earlier post was pulled

**Input.** A fresh page at 1440 by 900, with the rain at 50.

1. Pause in 1757. With Fence post, press the right arrow, and then Shift with it.
2. Play to 1766, and pause. The caption says "The lips have met", and the whole edge is alive.
3. Touch 400 pixels to the right of the center and 76 below it, and then 400 to the right and 76 above. That sets two posts, with living edge between them.
4. Drag the lower post 100 pixels down, which pulls it.
5. Play to 1778, and pull a core through the place where the lower post stood.

**The right answer** has "Healed 1774", with its mark on the slider and the caption "The lips have met". The last of the lower post's dead wood leaves the edge in that year. README.md says that "Healed" goes by each wound, even if another is still open, and neither post was set in an open dent. Without the two keys of step 1, the same steps do give "Healed 1774".

**The program** never records that healing. The core has "Missing 1767–1772" and then new wood, but its only "Healed" is 1766. The caption says "Nothing grows where the post presses" from 1772 to 1778. In 1823 the core has "Healed 1766" and "Healed 1793", for three wounds that closed in three different years. If both new posts are left standing, the first of their two healings is lost too.

### For the owner to decide

All of these were seen, and none is counted as a bug. README.md gives the first six as rules or limits.

- **The keyboard can't pull every post.** One that was set by a touch at 45° in 1757 stays, whichever arrow is pressed with Shift.
- **A crowded core can have no words for any pull.** With a post set and another pulled every six years, all 43 "Post pulled" labels lost their words, and so did 20 of the 21 "Healed". The 17 "Fence post" labels that kept theirs were the earliest ones.
- **A core names events that its line never met, and the caption can call a wound sealed while another is open.** With a fire on the left and a post at the upper right in 1757, a core of clean wood at the bottom has both, and two healings. "The wound is sealed inside for good" shows from 1780, though the other wound is open until 1784.
- **The plaque counts wood that has no room.** A tree of four rings with a post on each side gained only 53% of its "New wood" in its worst year.
- **The handle wins over a post.** On a new seedling, a drag from the rim of the post that's nearest the center takes a core, and leaves the post.
- **A visitor's work can go unasked.** A reload loses the tree. After two and a half minutes of reading without a touch, the core is put away and the paused tree starts growing.
- **A late pull can't be undone.** The ticket says that another post can take a pulled one's place, but a new one stops on the lips. With the ticket's post it does go back in 1763, but stands 36 mm farther out in 1768, and 96 mm in 1781.
- **The portrait has one stub and no wire for a post that's set with the up or down arrow.** A touch three pixels to the side of that line gives the whole fence.

### What else was tried, and held

- **Growth:** 1,296 lives with one post, left or pulled at eight different ages; 672 with one fire; and 1,500 random ones, mostly of posts and pulls. In the random ones no edge crossed itself, no dead wood was uncovered, no swallowed post came free, and no post or pull changed which years a core finds. No lone wound was called healed too soon.
- **The other proved rules:** in 250 more lives, the shares added up, every earlier year came back exactly, and cores agreed with the point-by-point search. The forest pulled no post and killed no tree in 60 lives.
- **Posts that are left alone:** 100 random lives ended with the same area, events and numbers of nodes and scars as at a2a2aca, before posts could be pulled.
- **Pulling, in the page:** a drag of 47 pixels, one that comes back, one that's canceled, and one that meets "Earlier" or a lost GPU all leave the post. One that ends on "New seed" pulls it and presses nothing.
- **The list and several fingers:** the list follows a chosen year when it's sorted backward, after a mouse is let go outside it, and after a new core takes away the row under a finger. The rain dial works beside a finger on the trunk or the slider.
- **The picture:** a hole before and after it closes, under a lean and while looking back; the post's hint on four more sizes of screen; and a tree that was fenced and unfenced until 2026.

### What's called proved

The proof of the 48 pixels goes by where the page remembers a finger to be, and no claim ties that to where the finger is. In a copy, `Hands.slide` was made to remember millimeters on the wood in place of pixels, and all 45 claims of hands.stet were still proved. The committed code remembers the right place.

## 2027-01-08, a second review, at f640d1e

Two bugs were found, both in the layout of small windows. None was found in the rings, the years or the cores. The code hasn't changed since the review above, so its bug is still open.

This one ran the built site in Chromium, on the real clock, with touches, keys and a mouse sent as the browser's own input. The GPU was drawn in software, and nothing was run on a real phone or touch table.

### Bug: on a short phone, "Year by year" shows no years

**Input.** A fresh page at 375 by 553, which is about what a small phone's browser leaves between its bars. Pause in 1757, drag a whole core from the center to the right, and tap "Year by year".

**The right answer** is a list that can be read and scrolled through its 31 rows. README.md says that it shows the core "with every event in full", and that on a phone it covers the trunk. It gives no smallest screen.

**The program** shows "1727–1757 · 31 rings" and "Close" over an empty strip 4 pixels high. No row can be seen, even after a scroll, and the page itself doesn't scroll. No row shows at 360 by 560 or 320 by 568 either, while two do at 320 by 640. With the list closed and the core still in the tray, the whole trunk is about as small as its handle, and the hint covers the top of it.

### Bug: in a narrow window, the "Year" slider shrinks to nothing

**Input.** A fresh page at 620 by 600. Scorch the right in 1757, and pause in 1823. Click on each pixel along the slider.

**The right answer** is a slider that runs through the years, with its marks at 1757 and 1780. README.md says that it looks back at any year, and the ticket that added it (d33711c) says that it works "on every size of screen". A phone that's only 320 wide gives it 147 pixels.

**The program** gives it a width of 0, and the only years that it chooses are 1727 and 1823. It's the same at 600 by 590. At 640 by 600 it's 4 pixels wide and reaches 6 of the 97 years, its two marks run together, and its words read "1727Year1823". At 683 by 650, which is half of a small laptop's screen, it reaches 48. "Earlier" and "Later" keep their full size.

### For the owner to decide

All of these were seen at 1440 by 900, and none is counted as a bug.

- **A double tap on "Keep this tree" can wound it for good.** With Scorch chosen, the first tap closes the question, and the second lands on the ground behind it and gives "Fire 1757". So does one tap that comes just after the eight seconds, or a double tap on "Put the core away". With Fence post, a double click on "Keep this tree" sets a post. A double tap on "Start over" burns the new seedling.
- **A finger that's down during "Start over" acts on the new tree.** If it holds Scorch, a move of one pixel burns the seedling. If it holds Fence post, lifting it sets a post there. An outage or an earlier year would have let go of it.
- **A short core gives the ring that it stops in as a narrow one, with no sign that it's cut.** In 1757, with a core already in the tray, a drag of 104 pixels to the right lists 1741 as "0.8 mm" and "Wet". A whole core on that line gives 5.7 mm.
- **"Missing" labels lose their words after eight,** though README.md says that it takes about twenty labels. A new seed that's grown to 2026 with the rain at 0 has ten labels on its left core, and "Missing 1805" has no words.
- **One resting finger stops other people's taps on the list, or with Look closer.** While it's on a row, a tap on another row chooses no year. While it's on the ground with Look closer, a tap doesn't zoom.
- **The handle shows through the tray.** Zoom in and drag the center behind the tray, and the handle pulses among the core's labels.

### What else was tried, and held

- **Whole lives:** 553 random ones, with wide fires, hard droughts, full leans, posts and pulls, of which 549 reached 2026. In no year did the edge cross itself, shrink, uncover dead wood, go 2 mm into a post or free a swallowed one. The slowest year took 12 ms, in a native build.
- **Healing:** in 247 lives that were left to the forest, the healings added up to the fires and posts, less any wound still open in 2026. In 3,000 with fires and posts close together, every post was pulled or swallowed unless the tree reached 300 first.
- **Missing years:** 360 cores from each of 150 unwounded trees had none outside a drought.
- **Random use:** about 4,000 steps with up to five fingers, keys, the wheel, changes of size and lost GPUs. Nothing panicked, and the plaque, slider, dial, tray and list always agreed. The rain dial also worked beside a finger on each of seven other parts of the page.
- **A real crash of the browser's GPU process:** the page came back by itself with the same tree. After a second crash, it said "Waiting for the picture…" for about two minutes, and then came back too.
- **A table left alone:** over about fifteen lives on a quickened clock, the page's memory and its count of elements didn't grow. Nor did its count of GPU objects, over five lives.
- **Sizes:** 33 windows, from 320 by 454 to 3840 by 2160, with the tray, the list and the question open. In all that were at least 768 wide, no control was covered or off the screen.
