# Too Big for the Door

This is a short strategy game for the browser. Two young shrimp, Pip and Juno, can forage and
furnish their glass sponge only until they outgrow its eight doors. Then they live on what they
arranged. Your aim is to have them send as many young into the sea as you can. A longer youth makes
a better home, but leaves fewer years for broods. The most that we've raised in sea 1 is 1,809.

## Try it

You need Stet, and Node 22.15 or later. Stet's pages are experimental, and the game has been tried
only in Chromium. Run this, and open http://127.0.0.1:8080.

    stet run

A first game is in sea 1, and the page asks "What should Pip do?"

1. Press **Worm bed** to send Pip for food, and press it again to send Juno. They come home with 6.
2. Press **Pinhole** for Pip and **Keyhole** for Juno, to clear those two doors.
3. Move the mouse off the buttons, and wait for the tides to stop.

It's now tide 10 of year 1, the larder has 2 food, and the current has risen to 9. The page says:

> What should Pip do? Once they're shut in, cleared doors bring the food. The narrow ones often have
> the best currents.
>
> If both were shut in this year: 91 young over 11 years
>
> They need 54 more food to finish growing.

## The rules

The pair lives for twelve years of 24 tides, and time waits whenever a shrimp needs an order. Each
numbered sea has its own currents, food and weather.

### Orders

- **Forage** at a patch to fill the larder. The shrimp takes a full load, or all that's left there.
- **Clear** a silted door to let its current in. That costs 2 food, and the shrimp has to fit it.
- **Tend** the sponge to raise its health. That costs 4 food, then 7, then 10, and so on.
- **Furnish** the sponge with up to three finds, each of which the shrimp must be able to carry.
- **Molt** to grow and carry more. The four molts cost 3, 5, 8 and 12 food.
- **Rest** to stay home until the other shrimp is free, or until a shell comes off.

An order is paid for from the larder, and one that's refused changes nothing. Clearing and tending
can't use the last food that the molts will need. A job counts from when it's ordered, but food
counts only once it's home.

### Doors and molts

A shrimp fits only a door that's wider than its body, and an equal width won't do. What it carries
doesn't have to fit, and silt stops a door's current but not a shrimp. A trip keeps the doors and
the tides that it was ordered with.

A shrimp never shrinks, and molts only when it's told to. Each molt closes two doors to it, and the
fourth shuts it in as an adult. A dialog first lists exactly the exits that will be lost, and time
waits for your yes.

A molt is paid for at home, and the shell comes off at the next stop: the far end of a trip, or the
end of a job or a rest. So a shrimp can leave by one door and need a wider one to get back. A molt
that would lock it outside is put off until it's home.

### Broods

The pair has settled once both are shut in, and has one brood in each later year. The sponge catches
current × health in food. The moss garden adds 15, and what's left in the larder goes to the first
brood. They eat 10, and the rest, if any, becomes young. The shell cradle adds a quarter to those.
Fractions round down.

Weather does nothing until the year after they settle, and nothing else changes a settled home.

- A bloom makes the catch half as much again.
- A lean year halves the catch, unless they have the sea lantern.
- A storm silts up a clear door with the strongest current, unless they have the feather broom.
- A quake takes 2 health, but never the last, unless they have the anchor stone.

A pair that hasn't settled before year 12 has no young. The game ends there, and a shrimp that's out
stays there. A trip, a tending or a clearing that wouldn't end in time is marked "too late", but
isn't refused. An adult's job holds nobody up, so it isn't marked.

### The forecast

The forecast gives the young that they'd have if they finished their errands, made all their
remaining molts, did nothing else, and were shut in this year. Its leftovers are the larder, plus
the haul of any trip under way, less the price of every molt that isn't yet paid for. If that's
below zero, it counts no leftovers, and says how much more food they need. It doesn't judge whether
enough tides are left.

### The crab

New game offers **With the crab**, a rival that puts deadlines on growing. It's off for a first
game, and a reload and the ending's buttons keep your choice.

- **It takes a door** as each of years 1 to 4 begins. In year 1 that's one of the two that the first
  molt closes, and so on. It picks the stronger current, or the narrower door on a tie.
- **That door is shut** until a shoo ends. It can't be cleared if it would be shut during any of the
  job's tides. Its current doesn't count toward the forecast or the broods until a shoo is ordered.
- **Shoo** is an order for a shrimp that's already too big for the door, and an adult that can shoo
  is asked for orders. It costs no food and takes 3 tides, so it can be ordered up to tide 22. The
  door is then as it was before. The page names the first size that will do, such as 6 mm for the 5
  mm Pinhole.
- **It plugs the door for good** if no shoo has been ordered when the year ends or the pair settles.
  A plugged door gives no current and draws no storm, and only then does it stop counting as an
  exit. The crab takes no more doors from a settled pair, but one that's shut in just as a year
  begins loses that year's door too.
- **Each way of a trip** takes the best door that's open for that whole swim, counting only the
  shoos already ordered. If there's none on the site's side, the shrimp goes round the outside from
  the narrowest open door that it fits. That takes 2 tides more than the way would without the crab.
- **It ends an adult's rest** if it takes a door while the partner is on the errand that will end in
  its last molt. It ends no other rest. An older save that ended without asking that adult reopens
  at the question.

### Taking back an order

**Take back** returns the game to just before the latest order, with any tides that have run since,
and asks that shrimp again. The game plays on as if the order had never been given. It's free, works
while the tides run, and can be pressed again for the order before. There's no redo. A refused
press, a declined molt and switching shrimp aren't orders.

It's dimmed before the first order, and when a shell has come off or a door has been plugged since
the latest one. A molt that's only been paid for can be taken back. It's gone once the pair has
settled or year 12 has begun, and never reaches into an earlier game.

A tab that was reloaded or hidden, or that follows another, may be showing tides that have already
been seen. So there it's dimmed as soon as those tides are bound to bring a molt, a plug or the end.

### Saving

The browser keeps one save, and every open tab follows it. Each order and take-back is saved at
once, and a reload goes on from there. After a take-back, every tab shows the same tide and asks the
same shrimp. The browser also keeps each sea's best score, and those with the crab are kept apart.

## The controls

Point at a button, or focus it, to see what it would do, and press it to give the order. Take back
names the order that it would undo. Point at or press a year on the bar for its weather. The keys
are M to molt, T to tend, R to rest, C to shoo, U to take back, S to switch shrimp and ? for the
help.

To choose a free shrimp, press its card, or press the shrimp itself while it's inside the sponge.
That never gives an order. A press that just misses its body counts too, unless it's nearer to a
door. The far ends of its feelers don't count, since they sweep across the doors.

A press that's refused says why, but one that's made as the tides run leaves no trace once they
stop. The prompt then gives its advice, unless the mouse is on a button or the keyboard's focus has
been moved to one. The focus that a tap or a click leaves behind doesn't count.

From year 5 on, the advice gives the year's deadline to any shrimp that has yet to grow up. Once a
molt is paid for, it names the exits too. The molt's dialog opens with the focus on Not yet. If the
window is too short to show that, the focus is on the title, and Tab goes through the exits first.

## What is proved

`stet prove` proves these for every sea and every run of orders. No proof says what's drawn, or that
the page keeps the tides coming.

- **Orders.** A free shrimp may forage, clear, tend, furnish or molt exactly when that's still to be
  done and the rules above allow it. An order takes just its price and its load, and adds to the
  sponge just what it was for. No door or furnishing counts twice.
- **Doors and molts.** A shrimp uses doors, molts and loses exits just as described, and each molt
  raises its load. One that's outside always fits some door, and is home after just its trip's tides
  unless year 12 begins first.
- **Food.** None appears or vanishes while they're young, and the larder never goes below zero. The
  sea and the larder always hold enough for both to finish growing, though there may not be enough
  time. A free shrimp with a molt to pay for can pay, or go for food, or has a partner that's
  bringing some.
- **Time.** The game can't stall or go on forever, and no order, tide or replay of a save can panic
  or hang. An errand counts as too late just as described.
- **Broods and the forecast.** The broods, the weather's harm, the leftovers and the food still
  needed are as described. Paying for a molt, resting and the tides of one year change neither the
  forecast nor that food. So a pair that only molts and rests, and is shut in that year, has exactly
  the young forecast.
- **The crab.** It takes, shuts and plugs doors, stops their currents, can be shooed and ends rests
  just as described. No shrimp ever uses a shut door, and any but an adult has an open way out and
  back. Each way goes round only when it must, and for just the extra tides. Without the crab, no
  door is shut, every cleared door counts, and a shoo is refused.
- **Take back.** Given how far the tides have got, it's refused just as described, and then changes
  nothing. Otherwise it removes just the latest order, and the save loads as the game before it,
  with that shrimp free. It never changes a shrimp's size or opens a plugged door.
- **Scores.** Recording one never lowers a best score, or touches another sea's.
- **The page.** Of all its buttons and keys, only the yes of the molt's dialog can order a molt, and
  only once a list of lost exits has been worked out for that shrimp. Molts already in the save are
  played again without asking. This proof relies on Stet's experimental model of pages.

## What is only tested

`stet test` covers the rest, and its tests of the page need Chromium.

- Tests pin each trip's doors, how its two ways are put together, the length of trips and jobs, and
  the widths, loads and weights. With the crab, random games are played against a slow model, and
  check that an adult whose rest goes on is still asked in time to shoo.
- Old saves and best scores keep their meaning. Tests pin what every sea deals, and how saved and
  random games went.
- Take back's proof rests on three tested things: each order is saved as it was given, a save loads
  as the game that was played, and the page knows how far the tides have got.
- The page runs the tides, and whenever time waits, its buttons are for a free shrimp. The molt's
  dialog shows the right list, and each exit comes into view no later than its yes.
- Tests read back the page's figures, words and canvas. A shrimp's drawn path crosses the wall only
  at the doors that the rules chose, though its legs, tail and load can overlap the lattice.
- Tests try the saving and the controls. Every place can be pressed in the picture, a held key acts
  once, and no tab saves over another's orders.
- On small screens the focus stays in sight, and every dialog opens at its start, down to 320×200.
  The forecast and the food needed are in view at 1366×620.

The sound's switch is tested, but nobody has listened to the chimes. Two things were tried only by
hand: that the picture comes back after the browser resets its graphics, and that a frozen tab
catches up with the save.

## The code

`stet run --watch` serves the page as you edit it, and `stet release` writes the site to site/dist.
The code is in site/src.

- **The rules** are in rules/. game.stet has a game's state, and game/ has its orders, refusals,
  tides, forecast and proofs. diary.stet is the save.
- **The page** starts in app.stet, which also has its keys and claims. play.stet keeps the game
  being played, and best.stet the best scores.
- **The buttons** are in orders.stet, and their words in wording.stet. topic.stet decides which one
  prompt.stet tells of, in place of advice.stet's advice.
- **The picture** is run by scene.stet, moved by cast.stet, and painted by picture.stet from art/.
  press.stet decides what a press on it means, so change its `outline` if you redraw a shrimp.
- **The other views** are named for what they show. The bar is timeline.stet, and the ending is
  chronicle.stet.

Tests are named for the file or the subject that they test. They share helpers.tests for the page,
rules/playing.tests for the rules, and the games in rules/scripts.tests. Keep each spec function,
and the model in rules/model.tests, apart from the code that it checks, so that one slip can't
change both.

A save holds only a sea's number, whether it has the crab, its orders and, just after a take-back,
who's asked. So a change to the dealing, a price or a time changes players' old games, and so can
moving a door or a site in the scene. Tests such as those in rules/old_saves.tests then fail, on
purpose.

The page uses Stet's look, icons, dialog, toasts, tooltips and shortcuts. The list of broods doesn't
use extra/data_table, since it's a growing bar chart with nothing to sort or filter. Take back
doesn't use extra/undo, whose history is in one tab's memory, since it has to work on a reloaded
game and an old save.
