# Reviews

## 2027-01-08, at 3a5189a: one small bug, on short screens

This looked where the review below didn't. Tried in Chromium, on the site that `stet release` builds:

- 200 whole random games in many seas, with and without the crab, with the sound on, and most with
  reduced motion. Every forecast, shortfall, brood, list of plugs and best score matched a model
  written separately from README's rules, and the console showed no error.
- 21 odd sea numbers; Ctrl, Alt, Meta and Caps Lock with a shortcut; Enter and Space held on an
  order; and keys after the focused button has gone.
- A double press on Molt, Start, Cancel, Skip and the help's button, at 19 window sizes. None gave a
  second order, even where the molt's yes opens under the finger.
- A save of 526 orders, 300 take-backs in a row, a restart of the browser, and best scores with a
  frozen tab.
- Which button a press reaches, in windows from 280 to 3,840 pixels wide, and taps on the picture.

All the cases are in sea 1. P is Pip and J is Juno.

### The bug

**On a phone held sideways, the molt's dialog opens already scrolled past an exit that will be lost.**

- **Input.** A touch screen of 800×280, which is about what a 360×800 phone has left under the
  browser's bars. With the crab: P Worm bed, J Worm bed, then tap Molt.
- **Right answer.** The dialog opens at its start, or at least shows the whole list before its yes.
  SPEC.md says, "Before a molt, the game lists exactly which exits will be lost", and here those are
  the Pinhole and the Buttonhole.
- **What it did.** It opened at its very end, with "Eat 3 food and molt" in full view. The only door
  named on screen was the Buttonhole. The Pinhole, the title and "These exits will close to Pip for
  good" were above the top edge, so nothing in view said that any door would close. A yes, P Rest and
  J Rest took Pip from 8 exits to 6, past taking back. The list is right if you think to scroll up.
- **Other sizes.** The Pinhole is also out of sight at 640×280, and without the crab at 568×260. At
  844×390 both exits show, but the record game's final molt opens past "Juno's last molt" and "never
  leave the sponge again". At 360×560, upright, the first molt's dialog shows its title and list.

### For the owner to decide

1. **Tend isn't marked "too late", though a trip is.** Send both to the whale bone eleven times, then
   P Pinhole, J Keyhole. Molt and rest three times each, and rest until year 11, tide 22. Then P Molt,
   P Rest, J Molt. The advice has dropped its deadline for "Pick an errand", and Tend gives no
   warning. J Tend raises the forecast from 5 to 10, and then the game ends with 0. J Rest gives 5.
   README promises the mark only for trips.
2. **On a phone, a tap on a shrimp can clear a door.** At 390×844: P Worm bed, J Worm bed, then tap
   Juno's back in the picture, as if to choose Juno. Pip spends 2 food on the Mousehole. A tap on Pip's
   tail clears the Keyhole. Take back undoes either.

## 2027-01-08, at b912542: no bug found

Tried in Chromium, on the page as it's served:

- 90 whole random games, half with the crab, with 7,623 orders, 4,157 take-backs and 290 reloads.
  Every take-back restored the figures and buttons from before its order, every reload came to the
  same figures, and every trip took the tides shown. Each of 1,819 molt dialogs listed the right
  exits, and no molt was saved before its yes.
- U in each dialog, with the focus inside and outside it; Enter held on Take back; a double click on
  the molt's answers; 30 take-backs in a row; and taking back on the last tide of year 11.
- Two windows side by side, a slowed one, a frozen one, going Back after another tab had played, and
  storage that's full or forbidden.
- Taps on a phone, and the layout at 360×640, 844×390 and 1366×620.

### For the owner to decide

None of these is counted as a bug, but each can cost a player. All are in sea 1. P is Pip and J is
Juno.

1. **The ticket's own mistake can't be taken back if a shell comes off after it.** This is README's
   open question. P Worm bed, J Worm bed, P Molt, P Snow drift, J Moss garden. Take back dims after
   0.6 seconds, "since that would undo Pip's molt", so the furnishing is spent for good, though
   Juno's order didn't cause the molt. In the record game, 7 of the 46 orders are past taking back
   by the time that the tides stop. Nothing warns of it before the press.
2. **A reload or a switch of tabs ends that chance early.** P Worm bed, J Worm bed, P Molt, P Whale
   bone, J Moss garden, then reload at once and press U. It's refused for Pip's molt, while Pip's
   card still says 4 mm and "molt due". README allows this, but the ticket says that Take back works
   on a reloaded game. A reload after the molt also shows Pip at 4 mm again, until it molts anew.
3. **A resting adult isn't asked when the crab arrives, and can lose a cleared door by it.** With the
   crab: P Worm bed, J Worm bed, P Porthole, J Molt, J Whale bone, P Whale bone, J Molt, J Whale bone,
   P Molt, P Whale bone, J Molt, J Whale bone, P Molt, P Whale bone, J Molt, J Whale bone, P Molt,
   P Rest, P Rest, P Molt, P Sunken log, J Shoo. It's year 2, tide 18, and Juno has to tend or rest.
   After J Rest, the crab takes the Porthole as year 3 begins, Juno isn't asked, Pip settles a tide
   later, and the Porthole is plugged. Rest does say "until Pip is free", but README says that an
   adult that can shoo is asked for orders. Should the crab's arrival end a rest?
4. **The forecast can be out of reach without saying so,** as its ticket asked. Send both to the whale
   bone eleven times, then P Pinhole, J Keyhole, and rest until year 4, tide 22. It gives 33 young,
   with no shortfall. Molts and rests shut them in during year 5, and they have 76.
