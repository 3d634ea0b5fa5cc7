# Reviews

## 2027-01-08, at "Prove that a skid inside the grid doesn't run out before its second is up"

**No bug found.**

### What I tried

- An undisturbed hour of the shore at each of 0.1, 0.3, 0.5, 0.7 and 0.9 mm, watching for owners that stall, outrun a hurrying one, leave the turf or don't go back after a catch.
- Six hours with a splash, drag, lift or putting back about every second, anywhere on or off the grid, at 0.1 to 0.9 mm. The rules on grazing, homing, gardens, credit and reserves held at every tick.
- In the page: lifting and putting back twice over, changing from the keys to the pointer with an owner in hand, 300 random steps, a ledger of 135 rows, which sorted and added up, and both of the smallest windows. I looked at Odette's skid on a software GPU.
- Slips in a scratch copy. The compiler refused a stray change of the set height, and a bite outside a turn. All 191 claims were still proved when a drag revived a dried-out owner or drained a living one, when a missing owner's time stood still, and when shells "touched" nine patches apart. The program does none of those things, and README.md now names those gaps.

### For the owner to decide

None of these breaks the spec or a ticket. Each starts from a freshly opened page, and times are the shore's.

1. **An owner that's dropped on the bucket doesn't go in it.** At 360 by 740, pause, lift Odette away, close the card, and drag Floyd onto the panel "In the bucket". He lands on the rock under the panel, 14 s from home, and his card says "Hurrying home". Only the sea and Lift away fill the bucket. Should the panel take him?
2. **An owner with almost nothing to trim circles on one spot, and doesn't guard meanwhile.** Set the height to 0.9 mm, and choose Figaro. From 412 s to 422 s his card says "Trimming", while he turns within one patch and eats 0.01 mg. Pearl does it for 21 s from 1,709 s. Spells of 5 s or more came about 20 times an hour at 0.7 and 0.9 mm, and at lower heights only with meddling. Should such an owner patrol instead?
3. **A poacher on the far side of a garden goes unnoticed.** Touch nothing. From 670 s, Odette poaches 14 mg in five seconds in Buzz's garden, and he goes on trimming, 11 patches away by the end. An owner sees 5 patches while it trims and 12 otherwise, as it does for wanderers, which is what the ticket on poaching asked for. README.md left that limit out, and now gives it.
4. **Toasts cover the controls on a phone.** Lift four owners away, wait two minutes, and choose another. At 640 by 360, the toasts hide the card's name, Close button and gauges while they last. At 320 by 640 they hide half of the bucket's buttons, during the 40 s that are left to put those owners back.
5. **At 320 by 640, the ledger cuts its Eaten figures in half,** so that 84 reads as 8 until the table is scrolled sideways.
6. **Enter on Lift away leaves the focus off the Put back button that replaces it,** so a second Enter doesn't undo it.
