# Reviews

## 2027-01-08, of 0e126dd

I read the rules, the page and their claims, and played the built site in Chromium, by keys, mouse and
an emulated touch screen, in windows from 320 by 320 to 1024 by 720. I followed a plait through Groom,
a failed trial, an honest offer, a trick, a soaking and the next evening. I tried keys inside the
notebook, a key held through an offer, a mouse let go over the controls, two tabs, starting over, a
killed browser and a rollback. On the rules alone I ran some 13,000 retreats and 3,500 charges straight
at the kelpie. Nothing that's proved failed. I found two bugs, both in what's only tested.

### Bug 1. One unbroken retreat teaches twice, if it goes on along an edge of the beach

**Input.** The save is `{"evenings":3,"trust":60,"habits":{"stand":85}}`.

1. Go down to the shore, hold Up for a second, and wait until the kelpie is ashore.
2. Press 3, and hold Down for a second. Hold Right until the description first says "to your left".
   You're now about 2.6 meters inland of it.
3. Press 1 and Space, and wait for "Now! Back away or look away".
4. Hold Down and Right together for six seconds, and touch nothing else.

**Right answer.** One lesson. README.md says that one unbroken retreat teaches at most one. The player
holds the same keys throughout, never stops, and moves away from the kelpie all the way. Nor should the
advice say to keep the pressure on meanwhile.

**What it did.** It taught twice in 9 of 14 evenings, the second time 4 or 5 seconds into the retreat.
In 3 of those the second lesson was a vice. In one, Stand went from 85 to 93, and then "Ignore you"
from 20 to 28. The same steps in a page test, at 20 frames a second, take Stand from 85 to 93 to 99,
and in between the advice says "It feels you. Keep the pressure on for a moment." On the rules alone,
from random places 2 to 3 meters off, 173 of 8,987 creeping retreats taught twice, at the water's edge
as well as inland.

### Bug 2. On a touch screen 320 pixels wide, the controls hide the plait and the marks of Stay

**Input.** A touch screen of 320 by 568, which in a page test is `add_touch_screen()` before the visit.
The save is `{"trust":60,"habits":{"stand":85,"accept_brush":85}}`. Pass Groom, and wait for the horse.
Or walk up to the kelpie, and start Stay.

**Right answer.** The plait's ticket says that it's plain to see in windows from 320 by 320 up. The
trials' ticket says the same of the marks, and that all of it works by touch. In Stay there should be
beach to press below their feet, as there is in the same window without a touch screen.

**What it did.** The Brush button takes a row of its own, and the controls reach up over both their legs.

- After Groom, the tag covers the top of the plait and its upper bow. The rest is a dim smudge behind
  the controls. Little more of the kelpie shows than its head and neck.
- In Stay, both marks are behind the controls, and so is the arrow's tip. The controls start at row
  341, and their feet are on row 363. Pressing the mark does nothing. The advice says to go round on
  the landward side, but pressing even the lowest beach in sight walks you toward the loch. I got round
  only by sliding a finger from the beach onto the controls.

The controls covered their feet at each height that I tried from 501 to 640. They didn't at 480, or in
a window 344 wide.

### For the owner to decide

- **A save that can't be read is dropped without a word.** The release before the plait can't read a
  save that has noted "Tail plaited". After a rollback it showed a new game, and going down to the shore
  saved a wild kelpie. Today's release then kept the wild one. The old text stays under `kelpie.unread`,
  where no player can reach it. Today's release is as silent about a sign that it doesn't know.
- **A killed browser loses recent saves,** as README.md says. I began three evenings in 25 seconds, and
  it came back with one.
- **At 320 by 320, the card after an offer opens scrolled to its foot.** After a soaking, "Drookit!" and
  "It was a trick" are out of sight until you scroll up.
- **The plait outlasts "The end of evening".** After a soaking, the description behind that card still
  says that the tail is plaited, although the tail is under water. README.md chose this for a crossing.
- **Some keys go by their letter.** With the key events of a Russian layout, B did nothing, and with a
  French one the pace needed Shift. The buttons are there for both.
