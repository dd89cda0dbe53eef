# Reviews

## 2027-01-08, after pins (at 199f615)

Two bugs, both of which lose saved work and need two tabs. In one tab, with room to save, I found
none. I used the built page in headless Chromium without a GPU, at 1280 by 800 unless it says
otherwise. Places are in units from the stage's middle.

### Bugs

**1. Restyling or wearing a long cloth silently undoes what another tab saves in the next second.**

- Input: open the page in windows A and B. In A, choose 4 and drag from (0, 0) to (100, 0). Reload,
  choose 12, and draw a zigzag of ten strokes: (0, 0), (300, 30), (0, 60) and so on to (0, 300). In
  B, wear the square. Click Shea in A, and half a second later click Pin in B.
- Right: the zigzag is on Shea, and the square is pinned. A pinned cloth stays so until it's
  unpinned, and README.md only allows a loss when two tabs save "within a few milliseconds".
- Seen: B showed the pin and saved it. Then the pin vanished from B and from storage, with no
  message, and choosing 8 in B rode the square afresh with eight. The two saves were 0.7 to 0.8
  seconds apart, and 1.1 in another run. Wearing the zigzag in A did the same.
- It loses a whole cloth too, and that needs no quick hand. Draw a flower in B, and click a ground in
  A about half a second before she finishes. The new cloth came onto B's shelf, and then was gone.
- The pin was lost when it came 0.3, 0.5 or 1 second after A's click, and kept at 2 seconds.

**2. After one failed save, a tab can stop saving for good, even once there's room.**

- Input: draw a flower in tab A, and wear it in tab B. Fill the site's storage with some other key,
  as another page at the same address could. Draw a flower in A, and dismiss "Your changes couldn't
  be saved on this device". Remove the other key. Pin the first flower in B. In A, draw a new flower,
  pin it and reload.
- Right: the new flower is there and pinned, since there was room for it and pins last through a
  reload. A also shows B's pin. Failing that, A says that it isn't saving.
- Seen: A showed the new flower and its pin with no warning, and never showed B's pin. After the
  reload only the first flower was left. If the notice isn't dismissed it stays up, but A still saves
  nothing. Without B's pin, A saves everything as soon as there's room.

### For the owner to decide

I saw each of these. They may be deliberate, but could cost someone a cloth or a pin.

- **Should Pin wait while she's riding a new flower?** It's for the faded cloth before it, as README.md
  says. Pin one flower, draw another and click Pin as she rides: the first is unpinned, and the new
  one isn't pinned.
- **Should every failed save be reported?** Once the notice has been dismissed, further cloths that
  don't fit come onto the shelf with no warning, though they aren't saved.
- **Should one unreadable cloth hide all the others?** With one cloth's ground changed by hand to an
  unknown name, the shelf opened empty, pins and all, and said nothing. The next cloth replaced it.
  The old text stays in storage as `cloths.unread`, but the page can't bring it back.
- **Should a tab from before pins be able to drop them?** Wearing one cloth in the page as it was at
  e85e317 took the pin off another. A tab left open across the update would do that.
- **Should a tab that's out of date overwrite a cloth?** Pin a flower at 7 in one tab, while another
  still shows it at 3. Unpinning and pinning it there makes it 3. Likewise, choosing only a Repeat
  there puts back the Ground that the first tab had changed.

### Tried, and right

- The ticket's cases 1, 2 and 6, by their saved counts and pins. A full shelf with three pins, in
  pictures, on a laptop and on a phone with touch. A twelfth pin, and Pin by keyboard.
- A reload straight after Pin, a frozen tab, going Back to the page, Escape during a press, and a
  drag far off the stage with a resize during its ride.
- 735 random steps in two tabs, 0.15 seconds or more apart: drawing, counts, pins, wearing, styles,
  lessons, Escape and reloads, with and without reduced motion. No pinned cloth changed or left, and
  nothing panicked.
- 11,859 loops and flowers from random presses, pick-ups and counts, at three zooms. Each was saved
  as JSON and ridden again to the same tracks, and none tripped the check on jumps.
- Twelve of the longest flowers open in 3.5 seconds. Wearing one, or trying a count on it, holds the
  page up for about as long.

I didn't try a real hand, a screen reader or another browser.
