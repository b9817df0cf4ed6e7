# Reviews

## 2027-01-08, at 811813a

One bug was found. Nothing was run on a real GPU or touch table.

### Bug: a dent heals with no "Healed", beside the place where an earlier post was pulled

**Input.** A fresh page at 1440 by 900, with the rain at 50.

1. Pause in 1757. With Fence post, press the right arrow, and then Shift with it.
2. Play to 1766, and pause. The caption says "The lips have met", and the whole edge is alive.
3. Touch 400 pixels to the right of the center and 76 below it, and then 400 to the right and 76 above. That sets two posts, with living edge between them.
4. Drag the lower post 100 pixels down, which pulls it.
5. Play to 1778, and pull a core through the place where the lower post stood.

**The right answer** has "Healed 1774", with its mark on the slider and the caption "The lips have met". The last of the lower post's dead wood leaves the edge in that year. README.md says that "Healed" goes by each wound, even if another is still open, and neither post was set in an open dent. Without the two keys of step 1, the same steps do give "Healed 1774".

**The program** never records that healing. The core has "Missing 1767–1772" and then new wood, but its only "Healed" is 1766. The caption says "Nothing grows where the post presses" from 1772 to 1778. In 1823 the core has "Healed 1766" and "Healed 1793", for three wounds that closed in three different years. If both new posts are left standing, the first of their two healings is lost too.

### For the owner to decide

All of these were seen, and none is counted as a bug. README.md gives the first six as rules or limits.

- **The keyboard can't pull every post.** One that was set by a touch at 45° in 1757 stays, whichever arrow is pressed with Shift.
- **A crowded core can have no words for any pull.** With a post set and another pulled every six years, all 43 "Post pulled" labels lost their words, and so did 20 of the 21 "Healed". The 17 "Fence post" labels that kept theirs were the earliest ones.
- **A core names events that its line never met, and the caption can call a wound sealed while another is open.** With a fire on the left and a post at the upper right in 1757, a core of clean wood at the bottom has both, and two healings. "The wound is sealed inside for good" shows from 1780, though the other wound is open until 1784.
- **The plaque counts wood that has no room.** A tree of four rings with a post on each side gained only 53% of its "New wood" in its worst year.
- **The handle wins over a post.** On a new seedling, a drag from the rim of the post that's nearest the center takes a core, and leaves the post.
- **A visitor's work can go unasked.** A reload loses the tree. After two and a half minutes of reading without a touch, the core is put away and the paused tree starts growing.
- **A late pull can't be undone.** The ticket says that another post can take a pulled one's place, but a new one stops on the lips. With the ticket's post it does go back in 1763, but stands 36 mm farther out in 1768, and 96 mm in 1781.
- **The portrait has one stub and no wire for a post that's set with the up or down arrow.** A touch three pixels to the side of that line gives the whole fence.

### What else was tried, and held

- **Growth:** 1,296 lives with one post, left or pulled at eight different ages; 672 with one fire; and 1,500 random ones, mostly of posts and pulls. In the random ones no edge crossed itself, no dead wood was uncovered, no swallowed post came free, and no post or pull changed which years a core finds. No lone wound was called healed too soon.
- **The other proved rules:** in 250 more lives, the shares added up, every earlier year came back exactly, and cores agreed with the point-by-point search. The forest pulled no post and killed no tree in 60 lives.
- **Posts that are left alone:** 100 random lives ended with the same area, events and numbers of nodes and scars as at a2a2aca, before posts could be pulled.
- **Pulling, in the page:** a drag of 47 pixels, one that comes back, one that's canceled, and one that meets "Earlier" or a lost GPU all leave the post. One that ends on "New seed" pulls it and presses nothing.
- **The list and several fingers:** the list follows a chosen year when it's sorted backward, after a mouse is let go outside it, and after a new core takes away the row under a finger. The rain dial works beside a finger on the trunk or the slider.
- **The picture:** a hole before and after it closes, under a lean and while looking back; the post's hint on four more sizes of screen; and a tree that was fenced and unfenced until 2026.

### What's called proved

The proof of the 48 pixels goes by where the page remembers a finger to be, and no claim ties that to where the finger is. In a copy, `Hands.slide` was made to remember millimeters on the wood in place of pixels, and all 45 claims of hands.stet were still proved. The committed code remembers the right place.
