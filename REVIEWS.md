# Reviews

## 2027-01-08, at "Prove that a skid inside the grid doesn't run out before its second is up"

**No bug found.**

### What I tried

- An undisturbed hour of the shore at each of 0.1, 0.3, 0.5, 0.7 and 0.9 mm, watching for owners that stall, outrun a hurrying one, leave the turf or don't go back after a catch.
- Six hours with a splash, drag, lift or putting back about every second, anywhere on or off the grid, at 0.1 to 0.9 mm. The rules on grazing, homing, gardens, credit and reserves held at every tick.
- In the page: lifting and putting back twice over, changing from the keys to the pointer with an owner in hand, 300 random steps, a ledger of 135 rows, which sorted and added up, and both of the smallest windows. I looked at Odette's skid on a software GPU.
- Slips in a scratch copy. The compiler refused a stray change of the set height, and a bite outside a turn. All 191 claims were still proved when a drag revived a dried-out owner or drained a living one, when a missing owner's time stood still, and when shells "touched" nine patches apart. The program does none of those things, and README.md now names those gaps.

### For the owner to decide

None of these breaks the spec or a ticket. Each starts from a freshly opened page, and times are the shore's.

1. **An owner that's dropped on the bucket doesn't go in it.** At 360 by 740, pause, lift Odette away, close the card, and drag Floyd onto the panel "In the bucket". He lands on the rock under the panel, 14 s from home, and his card says "Hurrying home". Only the sea and Lift away fill the bucket. Should the panel take him?
2. **An owner with almost nothing to trim circles on one spot, and doesn't guard meanwhile.** Set the height to 0.9 mm, and choose Figaro. From 412 s to 422 s his card says "Trimming", while he turns within one patch and eats 0.01 mg. Pearl does it for 21 s from 1,709 s. Spells of 5 s or more came about 20 times an hour at 0.7 and 0.9 mm, and at lower heights only with meddling. Should such an owner patrol instead?
3. **A poacher on the far side of a garden goes unnoticed.** Touch nothing. From 670 s, Odette poaches 14 mg in five seconds in Buzz's garden, and he goes on trimming, 11 patches away by the end. An owner sees 5 patches while it trims and 12 otherwise, as it does for wanderers, which is what the ticket on poaching asked for. README.md left that limit out, and now gives it.
4. **Toasts cover the controls on a phone.** Lift four owners away, wait two minutes, and choose another. At 640 by 360, the toasts hide the card's name, Close button and gauges while they last. At 320 by 640 they hide half of the bucket's buttons, during the 40 s that are left to put those owners back.
5. **At 320 by 640, the ledger cuts its Eaten figures in half,** so that 84 reads as 8 until the table is scrolled sideways.
6. **Enter on Lift away leaves the focus off the Put back button that replaces it,** so a second Enter doesn't undo it.

## 2027-01-08, at "Have the looks at the picture take turns, so that pages load in time"

**One bug found.** I looked where the review above didn't: at a page that has been open for a long time, on touch screens, and at the built site in Chromium. I didn't check README.md's account of what's proved, as the issue said to skip that.

### Bug: from tide 10, the card covers the tide gauge on a sideways phone

- **Input.** Open the page on a touch screen of 740 by 360, and press Next owner, which chooses Figaro. Run the shore for 380 s, which is 38 s at 10×, and pause. The gauge says "Tide 10" and "High water in 28 s". Drag Figaro from his scar onto the dry rock at (30, 30), and play for a second, so that his card gains Moisture left.
- **The right answer.** The gauge and its bar stay in sight. README.md says "No panel covers the tide gauge", from 640 by 360 sideways upward. The ticket that asked for this says that it must stay clear "also while it shows Moisture left".
- **What it did.** The card hides all of the gauge's bar. The card's top is 78 pixels down, and the bar runs from 84 to 88. Even before the drag, the card overlaps the gauge's bottom edge by 3 pixels. The same drag in tide 9 leaves the gauge clear.
- **How far it goes.** The gauge is 29 pixels taller than usual from 377 s to 399 s, and again in each later tide that I looked at, until high water is 9 s off. That's when a dragged owner is likely to be on dry rock. The bar was hidden at each width that I tried from 701 to 2400, at a height of 360. The gauge was clear at 700 by 360 and at 844 by 390, and it kept its height without a touch screen. I saw it both in the built site and in a page test that began with `open_fresh(740, 360, has_touch: true)`. The text was in Chromium's stand-in for Arial, so a phone's own font may change the tide at which it begins.

### What else I tried

- Every owner's card in 20 windows, with and without touch, in tides 10 and 100. In tide 100 the ledger had 54 rows, and its totals added up.
- Letting an owner go outside the window, a right click during a drag, a release that never arrives, double clicks, turning a phone with each owner chosen, and Tab and Escape through the toolbar and the ledger.
- Four undisturbed hours of the shore at each of six set heights, and twelve at 0.1, 0.5 and 0.9 mm, watching for owners that dither, poach without eating or stay away from their gardens.
- Sixty generations of heirs on every plot, all of which settled on the turf, and every living one had a garden. An hour with every scar kept wet, in which nobody stalled or dried out.

### For the owner to decide

Each starts from a freshly opened page, and times are the shore's.

1. **A visitor's first splash may gain an owner nothing.** Choose Odette at once, and press Splash twice. Her Water expected goes from 0 s to 30 s, but the rising tide then covers the puddle, and she starts home at 31 s, just as she does with no splash. Should a splash on rock that the tide is about to reach be added to the end of that tide?
2. **Zooming out and then turning a phone counts as zooming in.** At 360 by 740, pause, pinch out by a tenth, turn to 740 by 360, and go to Coral with Next owner. The view is closer than it would be without the pinch, and her card hides the edge of her garden. README.md promises the whole garden if "the viewer hasn't zoomed in". Should turning the phone start the zoom afresh?
3. **Turning a phone can lose the chosen owner.** At 740 by 360, pause, go to Truvy with Next owner, and turn to 360 by 740. The middle of her garden is out of the window, and Bob's, Otis's or Coral's would be under the card. README.md only promises to show an owner as it's chosen. Should a turn show it again?
4. **Only the last three pieces of news are shown.** Lift all 15 owners away, and run at 10×. The toasts tell of three lapses and three heirs, and the other twelve owners leave the bucket without a word.
5. **A poacher can walk off the turf,** although a skid stops at its edge and an owner can't be put down beyond it. At 0.9 mm Pearl does so at 209 s, and it happens about 50 times an hour, for up to 5 s. No rule forbids it, and I saw no harm come of it.
