# Too Big for the Door

A short strategy game on a 2D canvas. Two young shrimp, Pip and Juno, can forage and furnish their
glass sponge only until they outgrow its eight doors. Then the years run, and you see how many young
their home sends into the sea.

It's written in Stet, whose pages are experimental, and has been tried only in Chromium.

    stet run --watch    # serves it at http://127.0.0.1:8080, with Node 22.15 or later
    stet test           # the page's tests need Chromium
    stet prove
    stet release        # writes the site to site/dist

## Playing

Time waits whenever a shrimp needs an errand. Point at a place to see what would happen there, and
press it to send the shrimp. Point at or press a year on the bar for its weather. `?` shows the help
and the keys.

Press a shrimp that's inside the sponge, or its card, to choose it if it's free. That never gives an
order. A press that just misses its body counts too, unless it's nearer to a door. The far ends of
its feelers don't count, since they sweep across the doors.

A press that's refused while time waits says why. One that's made as the tides run leaves no trace.
Once they stop, the prompt gives its usual advice, unless the mouse is on a button or the keyboard's
focus has been moved to one. The focus that a tap or a click leaves behind doesn't count.

- **Forage** at a patch to fill the larder.
- **Clear** a silted door to let its current in, while a shrimp still fits it.
- **Tend** the sponge to raise its health.
- **Furnish** it with up to three finds, to suit the weather on the bar at the top.
- **Molt** to carry more. Each molt closes two doors, and the fourth closes the last two.

They live twelve years. Each year after the one in which both are shut in brings current × health in
food, give or take the weather and the furnishings. They eat 10, and the rest becomes young. Each
numbered sea has its own currents, food and weather. The most that we've raised in sea 1 is 1,809.

The **forecast** gives the young that they'd have if they finished the errands that they're on, made
all their remaining molts, did nothing else, and were shut in this year. Its first brood's leftovers
are the larder, plus the haul of any trip under way, less the price of every molt that isn't yet paid
for. If that's below zero, it counts no leftovers, and says how much more food they need to finish
growing. It doesn't judge whether enough tides are left in the year.

## Taking back an order

**Take back** (the key U) returns the game to just before the latest order, with any tides that have
run since, and asks that shrimp again. The game then plays on as if the order had never been given.
It's free, works while the tides run, and can be pressed again for the order before. There's no redo.

- Pointing at it, or focusing it, names the order. A refused press, a declined molt and switching
  shrimp aren't orders.
- It's dimmed before the first order, and when a shell has come off or a door has been plugged since
  the latest one. Pressing it then says why. A molt that's only been paid for can be taken back.
- It's gone once the pair has settled or year 12 has begun, and never reaches into an earlier game.
- It's saved at once. A reload or another tab shows the same tide, and asks the same shrimp.
- A tab that was reloaded or hidden, or that follows another, may be showing tides that have already
  been seen. So there it's dimmed as soon as those tides are bound to bring a molt, a plug or the end.

## The crab

New game offers **With the crab**, a rival that puts deadlines on growing. It's off for a first game.
A reload and the ending's buttons keep the choice, and best scores with the crab are kept separately.

- **Its doors.** As year 1 begins, it takes one of the two doors that the first molt closes: the one
  with the stronger current, or the narrower on a tie. Years 2 to 4 go likewise with the later molts.
  Unless it's shooed, it leaves its shell as the year ends, which plugs the door for good. If the
  pair settles, it plugs its door unless a shoo has been ordered, and takes no more. A pair that's
  shut in just as a year begins has settled in that new year, and so loses that year's door too.
- **Shoo** (the key C) takes a shrimp that's already too big for that door. It costs no food and takes
  3 tides, so it can be ordered up to tide 22. The door is then as it was before the crab came. An
  adult that can shoo is asked for orders.
- **A resting adult is asked** if the crab takes a door while its partner is on the errand that will
  end in its last molt. That ends the rest, and the crab ends no other. An older save that ended
  without this question reopens at it.
- **A door is shut** from the crab's arrival until a shoo ends, or else for good. It can't be cleared
  if it would be shut during any of the job's tides.
- **Each way of a trip** takes the best door that's open for that whole swim, counting only the shoos
  already ordered. If there's none on the site's side, the shrimp goes round the outside from the
  narrowest open door that it fits, which takes 2 tides more than that way would without the crab. A
  trip keeps the doors and tides that it was ordered with.
- **Current, the forecast and the broods** leave out plugged doors, and the crab's door until a shoo
  is ordered. Storms pass over plugged doors. A plugged door is no longer an exit, but the one that
  the crab is in still is.

## The rules that it keeps

These are **proved** of the game's rules, for every sea and every run of orders:

- A shrimp goes through, or clears, only a door that's wider than its body. An equal width won't do.
- A shrimp never shrinks, and molts only after it's been told to.
- A molt closes exactly the exits on the list that's worked out for it. A plugged door isn't one.
- A shrimp that's outside always fits some door. A molt that would lock it out is put off until it's
  home, and any other happens at its next stop.
- A shrimp that sets out keeps the doors that were worked out for its trip, and is home after just
  those tides, unless year 12 begins first.
- A trip, a tending or a clearing that's ordered counts as too late just when its shrimp isn't an
  adult and won't be free before year 12 begins.
- The game can't stall. Until both are shut in or year 12 begins, either the tides are running or an
  order can be given, and no game goes on forever. No order, tide or replay of a save can panic or
  hang.
- A free shrimp with a molt to pay for can pay now or go for food, or else its partner is bringing
  some.
- A free shrimp may forage, clear, tend, furnish or molt exactly when that's still to be done, and it
  has the size, the strength, the room and the food for it. Clearing and tending can't use the last
  food that their molts will need, and a door has to be open for all of its clearing.
- An order adds to the sponge just what it was for, and no door or furnishing counts twice.
- Each molt raises the load that a shrimp can carry. It takes a full load from its patch, or all
  that's left there.
- An order takes just its price from the larder, which never goes below zero. That's 2 for a door,
  4, 7, 10 and so on for tending, and 3, 5, 8 and 12 for the molts. A refused order changes nothing.
- No food appears or vanishes while they're young. All that the sea was dealt is in a patch, on its
  way home or in the larder, or has paid for a door, a tending or a molt that they have.
- The sea and the larder always hold enough food for both to finish growing. There may not be enough
  time.
- The sponge has at most three furnishings.
- Paying for a molt, resting and the tides of one year change neither the forecast nor the food that
  it says they need. So a pair that only molts and rests, and is shut in that same year, has exactly
  the young that it gave.
- The forecast's leftovers, and the food that it says they need, are as given above.
- There's one brood for each year after they settle. It's current × health, half as much again in a
  bloom, or half in a lean year without the lantern. To that come 15 from the garden and, for the
  first brood only, the leftovers. They eat 10, the cradle adds a quarter to what's left, and
  fractions round down. No brood is negative.
- A quake without the anchor takes 2 health, but never the last. A storm without the broom silts up a
  clear door with the strongest current. Nothing else changes a settled home.
- Recording a score never lowers a best score, or touches another sea's.

These are **proved of the crab**, as well as all of those:

- It takes the doors given above, and each is shut from the start of its year until a shoo ends.
- No shrimp is ever swimming through, or clearing, a door that's shut.
- A shrimp that isn't an adult always has an open way out and back.
- It goes round only if no door on the site's side will do, and that takes just 2 tides more than by
  its usual door. That's proved of choosing one way. Putting a trip together from its two ways is
  only tested.
- A free shrimp, adult or not, may shoo exactly when it's too big for this year's door, no shoo has
  been ordered, and it's tide 22 or earlier. The shoo opens that door, and no other, after 3 tides.
- When it takes a door before the pair has settled, an adult that was resting may shoo it at once,
  unless its partner has a molt yet to pay for. Nothing else but a molt ends a rest before the
  partner is free. That the adult is asked in time when its rest goes on is only tested, in 1,000
  random games.
- Only the door that the crab is in gets plugged, and just when the year or their youth ends with no
  shoo ordered. It never opens again, gives no current, draws no storm and isn't counted as an exit.
- A cleared door counts toward the forecast and the broods unless it's shut with no shoo ordered.
- Without the crab, no door is ever shut, every cleared door counts, and a shoo is refused.

Those rules are about a game as it goes forward. These are **proved of taking back**, for every save:

- It removes the save's latest order, and keeps all the earlier ones. The save then loads as the game
  that those lead to, with that order's shrimp free.
- It never changes a shrimp's size or opens a plugged door.
- It's refused just when it would do either, when youth is over, or when there's no order. A refusal
  changes nothing.

They rest on three things that are only tested: that each order goes into the save as it was given,
that a save loads as the game that was played, and that the page knows how far the tides have got.

This is **proved of the page**, for every button and key, including any that's added later:

- Only the yes button of the molt's dialog can order a molt, and only once the dialog has worked out
  a list of lost exits for that same shrimp. Molts that are already in the save are played again
  without asking: on a reload, when another tab saves, and for Take back.

No proof says what's drawn, or that the page keeps the tides coming. The page's proof relies on
Stet's experimental model of pages.

These are **only tested**:

- The dialog works that list out from the game that's being played, and shows it, for all eight
  molts. Time waits while it's open, and its yes takes a press.
- Every dialog opens at its start, in eight windows down to 320×200. Scrolling or Tab shows each of
  a molt's exits before, or together with, its yes, and reaches both answers.
- The page runs the tides, and whenever time waits, its buttons are for a shrimp that's free.
- A shrimp's drawn path crosses the wall at the doors that the rules chose, out and back, with or
  without a molt between, and keeps outside when it goes round. One that works at home stays inside.
  Its legs, tail and load can overlap the lattice as it goes.
- A press on a shrimp in the sponge gives no order, and chooses it if it's free. Every door, patch
  and find can be pressed in the picture, by finger or by mouse.
- Which door each trip takes, the length of each trip and job, and the figures for widths, loads and
  weights. With the crab, 400 whole games are played against a slow model.
- Old saves and best scores keep their meaning. The tests pin what all 9,999 seas deal, how two whole
  saved games end, how 300 random games went before there was a crab, and the tide of each order in
  1,000 with it.
- The page's figures and lists, and the silt, doors, shrimp, crab, shells, furnishings and young on
  the canvas.
- Saving, that no tab saves over another's orders, which score is recorded and when, and that scores
  with the crab are kept apart.
- Take back's button, key and words, which shrimp it asks, and the picture after it. So is that it's
  saved at once, and that neither a reload nor another tab gets it past a molt, a plug or the end.
  Its rules are also played in 100 random games, against copies kept from before each order.
- The marks and words for an errand that's too late, the advice, and the saved game that raises
  1,809 in sea 1.
- That no key, tap or click as the tides run replaces the next advice.
- The keys, that a held one acts once, that the focus stays in sight, the layout on small
  screens, and that the forecast's figure and the shortfall are in view at 1366×620.

The sound's switch is tested, but nobody has listened to the chimes. Two things were tried only by
hand: that the picture comes back after the browser resets its graphics, and that a tab that was
frozen catches up with the save.

## Choices that the brief left open

- A molt is paid for at home, and the shell comes off at the next stop: the far end of a trip, or the
  end of a job or a rest. So a shrimp can leave by one door and need a wider one to get back.
- The molt's dialog opens with the focus on Not yet. If the window is too short to show that, the
  focus is on the title, and Tab goes through the exits first.
- Silt stops a door's current, but doesn't stop a shrimp.
- Only the shrimp has to fit a door, and not what it carries.
- A job counts from when it's ordered, but food counts only once it's home.
- Weather does nothing until the year after they settle, and leftover food goes to the first brood.
- A pair that hasn't settled before year 12 has no young. The game ends there, and a shrimp that's
  out stays there. A trip, a tending or a clearing that wouldn't end in time is marked "too late",
  but isn't refused. An adult's job holds nobody up, so it isn't marked.
- From year 5 on, the advice gives the year's deadline to any shrimp that has yet to grow up. Once a
  molt is paid for, it names the exits too.
- The width that the page asks for, to shoo the crab, is the first that a shrimp can grow to: 6 mm
  for the 5 mm Pinhole.
- The game and each sea's best score are kept in the browser, and a reload goes on from the latest
  order or take-back. There's one save, and every open tab follows it.

## The code

In site/src, rules/ has the game and its claims, and art/ has the drawings. play.stet has the state,
picture.stet paints a frame, and app.stet puts the views together and has the page's claims. A press
finds a shrimp by `outline`, in art/creature.stet, so change that if you redraw one.

A save is only a sea's number, whether it has the crab, its orders and, just after a take-back, who's
asked. So a change to the dealing, a price or a time changes players' old games, and so can moving a
door or a site in the scene. Tests then fail, on purpose.

It uses Stet's look, icons, dialog, toasts, tooltips and shortcuts. The list of broods doesn't use
extra/data_table, since it's a bar chart that grows as the years pass, with nothing to sort or filter.
Take back doesn't use extra/undo, whose history is in one tab's memory, since it has to work on a
reloaded game and an old save.
