# Reviews

Bugs 1 to 4 below have since been fixed, and so has "Pausing can teach".

## 2027-01-08, of 0e126dd

I read the rules, the page and their claims, and played the built site in Chromium, by keys, mouse and
an emulated touch screen, in windows from 320 by 320 to 1024 by 720. I followed a plait through Groom,
a failed trial, an honest offer, a trick, a soaking and the next evening. I tried keys inside the
notebook, a key held through an offer, a mouse let go over the controls, two tabs, starting over, a
killed browser and a rollback. On the rules alone I ran some 13,000 retreats and 3,500 charges straight
at the kelpie. Nothing that's proved failed. I found two bugs, both in what's only tested.

### Bug 1. One unbroken retreat teaches twice, if it goes on along an edge of the beach

**Input.** The save is `{"evenings":3,"trust":60,"habits":{"stand":85}}`.

1. Go down to the shore, hold Up for a second, and wait until the kelpie is ashore.
2. Press 3, and hold Down for a second. Hold Right until the description first says "to your left".
   You're now about 2.6 meters inland of it.
3. Press 1 and Space, and wait for "Now! Back away or look away".
4. Hold Down and Right together for six seconds, and touch nothing else.

**Right answer.** One lesson. README.md says that one unbroken retreat teaches at most one. The player
holds the same keys throughout, never stops, and moves away from the kelpie all the way. Nor should the
advice say to keep the pressure on meanwhile.

**What it did.** It taught twice in 9 of 14 evenings, the second time 4 or 5 seconds into the retreat.
In 3 of those the second lesson was a vice. In one, Stand went from 85 to 93, and then "Ignore you"
from 20 to 28. The same steps in a page test, at 20 frames a second, take Stand from 85 to 93 to 99,
and in between the advice says "It feels you. Keep the pressure on for a moment." On the rules alone,
from random places 2 to 3 meters off, 173 of 8,987 creeping retreats taught twice, at the water's edge
as well as inland.

### Bug 2. On a touch screen 320 pixels wide, the controls hide the plait and the marks of Stay

**Input.** A touch screen of 320 by 568, which in a page test is `add_touch_screen()` before the visit.
The save is `{"trust":60,"habits":{"stand":85,"accept_brush":85}}`. Pass Groom, and wait for the horse.
Or walk up to the kelpie, and start Stay.

**Right answer.** The plait's ticket says that it's plain to see in windows from 320 by 320 up. The
trials' ticket says the same of the marks, and that all of it works by touch. In Stay there should be
beach to press below their feet, as there is in the same window without a touch screen.

**What it did.** The Brush button takes a row of its own, and the controls reach up over both their legs.

- After Groom, the tag covers the top of the plait and its upper bow. The rest is a dim smudge behind
  the controls. Little more of the kelpie shows than its head and neck.
- In Stay, both marks are behind the controls, and so is the arrow's tip. The controls start at row
  341, and their feet are on row 363. Pressing the mark does nothing. The advice says to go round on
  the landward side, but pressing even the lowest beach in sight walks you toward the loch. I got round
  only by sliding a finger from the beach onto the controls.

The controls covered their feet at each height that I tried from 501 to 640. They didn't at 480, or in
a window 344 wide.

### For the owner to decide

- **A save that can't be read is dropped without a word.** The release before the plait can't read a
  save that has noted "Tail plaited". After a rollback it showed a new game, and going down to the shore
  saved a wild kelpie. Today's release then kept the wild one. The old text stays under `kelpie.unread`,
  where no player can reach it. Today's release is as silent about a sign that it doesn't know.
- **A killed browser loses recent saves,** as README.md says. I began three evenings in 25 seconds, and
  it came back with one.
- **At 320 by 320, the card after an offer opens scrolled to its foot.** After a soaking, "Drookit!" and
  "It was a trick" are out of sight until you scroll up.
- **The plait outlasts "The end of evening".** After a soaking, the description behind that card still
  says that the tail is plaited, although the tail is under water. README.md chose this for a crossing.
- **Some keys go by their letter.** With the key events of a Russian layout, B did nothing, and with a
  French one the pace needed Shift. The buttons are there for both.

## 2027-01-08, of d95e454

This second review looked where the one above didn't. The code hasn't changed, so that one's two bugs
stand. I played the built site in Chromium, mostly stepping its frames by hand, with no real phone.

- I tried a pointer held still, two thumbs, touch screens from 320 by 320 to 844 by 390, and a corner
  of the beach.
- I tried pausing in mid-stride, Space on a focused button, starting a trial by keys alone, blocked
  storage, starting over from a second tab, large text, and windows from 1 by 1 to 3440 by 700.
- To try the proved rules on the page itself, I played 80 evenings of random keys, at 20, 60 and 140
  frames a second. They had 174 lessons, 118 offers and 91 trials, and the only passes were of Groom.
  Each lesson was for what the page had just shown, and none came in a trial. Every verdict fitted its
  signs, and the plait came and went when it should.

Nothing that's proved failed. I found two more bugs, both in what's only tested.

### Bug 3. A pointer that's held still eases off by itself, and can teach a vice

**Input.** A window of 1280 by 720, and the save
`{"evenings":3,"trust":60,"habits":{"approach":80,"stand":85}}`.

1. Go down to the shore, and wait until the kelpie is ashore.
2. Hold Right until the description says 3 meters. Wait a second and a half, and click Look.
3. Press the mouse on your own feet, and keep it down. Don't move it or touch anything else until the
   offer comes.

**Right answer.** No lesson. The player never eased off, and the game is about choosing when to.
README.md says that easing off is "by your own moves", and that the kelpie "learns nothing from a player
who keeps still". Without the press, the same steps taught nothing in 20 evenings.

**What it did.** It taught in 13 of 20 evenings. Each time, the figure took a step back of 2 centimeters
by itself, after standing still for a second or more. In 3 evenings the lesson was a vice, and came while
the advice said "Hold steady": "Rear" went from 10 to 18 in one, and "Ignore you" from 20 to 28 in two.
On the real clock, at 800 by 450, it taught in 6 of 10 evenings.

Ordinary ways of steering do it too, by mouse and by finger:

- When the tag is green, press half a meter behind you to back away, and keep holding. In 4 of 12
  evenings that one press taught a second lesson, 8 to 16 seconds after the first.
- At a stride, hold the pointer just ahead of you. In 7 of 12 evenings it taught "Shy away", from 3 to
  17 seconds later, though the pointer never moved.

### Bug 4. On a short, upright phone, pressing the beach can't take you inland during training

**Input.** A touch screen of 375 by 553, which is about what a small phone's browser leaves for the
page. The save is
`{"evenings":3,"trust":60,"habits":{"approach":100,"stand":100,"graze":0,"shy":0,"rear":0}}`, which
only serves to keep the kelpie near.

1. Go down to the shore, and hold Left for six seconds, to reach the end of the beach.
2. Refuse the first offer, and carry on. The advice says "You're out of room. Go round the kelpie, into
   the open."
3. Press and hold on the beach beyond the kelpie, as low as you can.

**Right answer.** You walk round it, as you do in four seconds at 375 by 664. README.md says that holding
the pointer on the beach walks you, and that it works on a phone. The ticket "One retreat, one lesson"
calls advice that can't be followed a fault.

**What it did.** The controls start at row 364, and their feet are on row 365, so there's no beach to
press on the landward side. The loch side is too narrow to pass. I held each of five places for 12
seconds, and never got round. Four of them left me stuck at the water's edge. I got round only by
sliding a finger from the beach onto the controls.

Their feet were also at or behind the controls at 375 by 501, 360 by 560 and 540 by 540. At 375 by 480
and 375 by 600 I could walk inland. Unlike Bug 2, this is outside a trial, and the buttons fit in one row.

### For the owner to decide

- **Pausing can teach.** Stride toward the kelpie with the tag lit, and click Notebook with the key still
  down. Closing the notebook counts as halting from a stride. It taught in 4 tries of 4, and in one
  "Ignore you" went from 20 to 28.
- **The kelpie can shut you in a corner while the advice says to go round it.** I let it land at the
  water's edge at the beach's right end, and went to the inland corner there. In 3 of 16 evenings it
  stopped where neither side had room to pass. The way opens when it next moves.
- **A tap is lost if the other thumb lands on the beach during it.** Touch Look, touch the beach, and
  lift the first thumb: the gaze doesn't change. In the other order it does. Notebook and Mute ignore a
  tap while a finger is on the beach.
