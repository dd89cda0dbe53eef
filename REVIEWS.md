# Reviews

Bugs 1 to 4 have since been fixed. So have the questions about Pin and Ground while she rides, and
about reporting a failed save. The owner has left the others as they are.

## 2027-01-08, after pins (at 199f615)

Two bugs, both of which lose saved work and need two tabs. In one tab, with room to save, I found
none. I used the built page in headless Chromium without a GPU, at 1280 by 800 unless it says
otherwise. Places are in units from the stage's middle.

### Bugs

**1. Restyling or wearing a long cloth silently undoes what another tab saves in the next second.**

- Input: open the page in windows A and B. In A, choose 4 and drag from (0, 0) to (100, 0). Reload,
  choose 12, and draw a zigzag of ten strokes: (0, 0), (300, 30), (0, 60) and so on to (0, 300). In
  B, wear the square. Click Shea in A, and half a second later click Pin in B.
- Right: the zigzag is on Shea, and the square is pinned. A pinned cloth stays so until it's
  unpinned, and README.md only allows a loss when two tabs save "within a few milliseconds".
- Seen: B showed the pin and saved it. Then the pin vanished from B and from storage, with no
  message, and choosing 8 in B rode the square afresh with eight. The two saves were 0.7 to 0.8
  seconds apart, and 1.1 in another run. Wearing the zigzag in A did the same.
- It loses a whole cloth too, and that needs no quick hand. Draw a flower in B, and click a ground in
  A about half a second before she finishes. The new cloth came onto B's shelf, and then was gone.
- The pin was lost when it came 0.3, 0.5 or 1 second after A's click, and kept at 2 seconds.

**2. After one failed save, a tab can stop saving for good, even once there's room.**

- Input: draw a flower in tab A, and wear it in tab B. Fill the site's storage with some other key,
  as another page at the same address could. Draw a flower in A, and dismiss "Your changes couldn't
  be saved on this device". Remove the other key. Pin the first flower in B. In A, draw a new flower,
  pin it and reload.
- Right: the new flower is there and pinned, since there was room for it and pins last through a
  reload. A also shows B's pin. Failing that, A says that it isn't saving.
- Seen: A showed the new flower and its pin with no warning, and never showed B's pin. After the
  reload only the first flower was left. If the notice isn't dismissed it stays up, but A still saves
  nothing. Without B's pin, A saves everything as soon as there's room.

### For the owner to decide

I saw each of these. They may be deliberate, but could cost someone a cloth or a pin.

- **Should Pin wait while she's riding a new flower?** It's for the faded cloth before it, as README.md
  says. Pin one flower, draw another and click Pin as she rides: the first is unpinned, and the new
  one isn't pinned.
- **Should every failed save be reported?** Once the notice has been dismissed, further cloths that
  don't fit come onto the shelf with no warning, though they aren't saved.
- **Should one unreadable cloth hide all the others?** With one cloth's ground changed by hand to an
  unknown name, the shelf opened empty, pins and all, and said nothing. The next cloth replaced it.
  The old text stays in storage as `cloths.unread`, but the page can't bring it back.
- **Should a tab from before pins be able to drop them?** Wearing one cloth in the page as it was at
  e85e317 took the pin off another. A tab left open across the update would do that.
- **Should a tab that's out of date overwrite a cloth?** Pin a flower at 7 in one tab, while another
  still shows it at 3. Unpinning and pinning it there makes it 3. Likewise, choosing only a Repeat
  there puts back the Ground that the first tab had changed.

### Tried, and right

- The ticket's cases 1, 2 and 6, by their saved counts and pins. A full shelf with three pins, in
  pictures, on a laptop and on a phone with touch. A twelfth pin, and Pin by keyboard.
- A reload straight after Pin, a frozen tab, going Back to the page, Escape during a press, and a
  drag far off the stage with a resize during its ride.
- 735 random steps in two tabs, 0.15 seconds or more apart: drawing, counts, pins, wearing, styles,
  lessons, Escape and reloads, with and without reduced motion. No pinned cloth changed or left, and
  nothing panicked.
- 11,859 loops and flowers from random presses, pick-ups and counts, at three zooms. Each was saved
  as JSON and ridden again to the same tracks, and none tripped the check on jumps.
- Twelve of the longest flowers open in 3.5 seconds. Wearing one, or trying a count on it, holds the
  page up for about as long.

I didn't try a real hand, a screen reader or another browser.

## 2027-01-08, a second look: painting, pictures and other devices (at 5569095)

Two more bugs. Both give a wrong or missing picture with no warning, and neither harms the shelf. The
code hasn't changed since the review above, so its two bugs still stand, and are worse than these. I
used one tab of the built page in headless Chromium, at 1280 by 800 unless it says otherwise.

### Bugs

**3. After the browser resets its graphics, the page goes blank and saves an empty picture.**

- Input: choose 5, drag from (0, 0) to (100, 0), and let her finish. Then have the browser lose and
  restore its canvases, as it does when a graphics driver restarts. I turned on GPU canvases with
  `--enable-gpu --use-gl=angle --use-angle=swiftshader --enable-unsafe-swiftshader
  --ignore-gpu-blocklist --enable-gpu-rasterization`, and sent the DevTools command
  `Browser.crashGpuProcess`. Wait 8 seconds, and click Save as a picture.
- Right: the cloth, the riders, the portrait and the swatches come back, since the browser has
  restored the canvases. The picture is the cloth, as README.md says, or the page says that it
  couldn't be made.
- Seen, in both of two runs: the ground was bare, and the portrait and every swatch were empty. The
  riders were gone, or were only their pale outline. The download was a 2400 by 2400 PNG whose every
  pixel is transparent, with no message. Wearing a cloth brought back all but the swatches, which
  stayed empty until a reload.

**4. Save as a picture ignores a click while the last picture is being made, even for another cloth.**

- Input: at 1440 by 900 with two pixels to a point, and no GPU, draw the same flower and wait 4
  seconds after it floods. Click Save as a picture, Mirror, and Save as a picture, 0.6 seconds apart.
- Right: two files, one in Half-drop and one in Mirror, since each click "downloads the cloth".
  Failing that, the button is disabled or the page says that it's busy.
- Seen, in five runs of five: only the Half-drop file, with Mirror on the ground and no message.
- It depends on how busy the page is. With the clicks a second apart, or at 1280 by 800, that input
  gave both files. But a picture took up to 4.3 seconds during her lap on a phone's screen, where I
  lost a second Save that came 3.3 seconds after the first. Wearing another cloth in between lost
  one too.

### For the owner to decide

- **Should a Ground that's chosen while she rides be for the new cloth?** Pin a flower, draw another,
  and click Midnight as she rides. The pinned one is saved on Midnight, and the new one comes out on
  Hibiscus. README.md allows it, but the new cloth never gets the ground that was clicked.
- **Should a pinch or an interrupted touch make a cloth?** At 2 or more, each saves a flower, and so
  would push one off a full shelf. So does a swipe to scroll down to the controls, if it begins on
  the stage, which is most of a phone's screen.
- **Should a large flower's swatch be bolder?** For a drag of 900 at 12 it's all but a blank square,
  though its cloth is bold. Drags of 300 and 500 at 12 give much the same faint ring.
- **Should a plain star be mostly bare?** README.md expects holes in "a horseshoe or a scribble". But
  (0, 0), (60, 40), (100, 0) at 5 gives five indigo hooks on bare ground, with hardly any other dye.
- **Should restyling a long flower hold the page up so long?** For eight curls of radius 30 at 12,
  Rosette froze it for 4 to 5 seconds without a GPU, and for 17 with the processor slowed four times
  to stand in for a phone. There the ride also took about 9 seconds, and not five.
- **Should the page suit people with poor sight?** In forced colors, the four grounds that aren't
  chosen are identical empty boxes. At the size that 400% zoom gives, the stage is 20 pixels wide.
  With the browser's text at 24 pixels, the title is cut off and the lessons' names run together.

### Tried, and right

- 40 random loops and flowers, measured from what the canvases were told to paint. They were drawn by
  touch on a scrolled phone and a sideways one, and by mouse on a large screen and at 110%. The frame
  stayed 130 long, her wheel never slid, and she kept within 4 of the pointer outside the red ring. The
  tracks that were shown, printed and worn after a reload were the same.
- 16 shapes in pictures, among them a figure of eight, a pentagram, a spiral and the stage's edge.
- Six loops saved by each of three earlier versions of the page, which all ride the same tracks now.
- The ticket's cases 3, 4 and 5, the order of Tab, and Escape with nothing focused.
- A pen, a right click during a drag, a release that never arrives, turning the phone while she
  waits, and a whole loop drawn by touch while the page was frozen.
- Plain HTTP, and a browser that blocks storage, where the page says that it couldn't save.
- 300 restyles, over which memory stayed level.

I didn't try a real phone, GPU or hand, a screen reader or another browser.
