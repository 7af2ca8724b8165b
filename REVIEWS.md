# Reviews

## 2027-01-08, at b912542: no bug found

Tried in Chromium, on the page as it's served:

- 90 whole random games, half with the crab, with 7,623 orders, 4,157 take-backs and 290 reloads.
  Every take-back restored the figures and buttons from before its order, every reload came to the
  same figures, and every trip took the tides shown. Each of 1,819 molt dialogs listed the right
  exits, and no molt was saved before its yes.
- U in each dialog, with the focus inside and outside it; Enter held on Take back; a double click on
  the molt's answers; 30 take-backs in a row; and taking back on the last tide of year 11.
- Two windows side by side, a slowed one, a frozen one, going Back after another tab had played, and
  storage that's full or forbidden.
- Taps on a phone, and the layout at 360×640, 844×390 and 1366×620.

### For the owner to decide

None of these is counted as a bug, but each can cost a player. All are in sea 1. P is Pip and J is
Juno.

1. **The ticket's own mistake can't be taken back if a shell comes off after it.** This is README's
   open question. P Worm bed, J Worm bed, P Molt, P Snow drift, J Moss garden. Take back dims after
   0.6 seconds, "since that would undo Pip's molt", so the furnishing is spent for good, though
   Juno's order didn't cause the molt. In the record game, 7 of the 46 orders are past taking back
   by the time that the tides stop. Nothing warns of it before the press.
2. **A reload or a switch of tabs ends that chance early.** P Worm bed, J Worm bed, P Molt, P Whale
   bone, J Moss garden, then reload at once and press U. It's refused for Pip's molt, while Pip's
   card still says 4 mm and "molt due". README allows this, but the ticket says that Take back works
   on a reloaded game. A reload after the molt also shows Pip at 4 mm again, until it molts anew.
3. **A resting adult isn't asked when the crab arrives, and can lose a cleared door by it.** With the
   crab: P Worm bed, J Worm bed, P Porthole, J Molt, J Whale bone, P Whale bone, J Molt, J Whale bone,
   P Molt, P Whale bone, J Molt, J Whale bone, P Molt, P Whale bone, J Molt, J Whale bone, P Molt,
   P Rest, P Rest, P Molt, P Sunken log, J Shoo. It's year 2, tide 18, and Juno has to tend or rest.
   After J Rest, the crab takes the Porthole as year 3 begins, Juno isn't asked, Pip settles a tide
   later, and the Porthole is plugged. Rest does say "until Pip is free", but README says that an
   adult that can shoo is asked for orders. Should the crab's arrival end a rest?
4. **The forecast can be out of reach without saying so,** as its ticket asked. Send both to the whale
   bone eleven times, then P Pinhole, J Keyhole, and rest until year 4, tide 22. It gives 33 young,
   with no shortfall. Molts and rests shut them in during year 5, and they have 76.
