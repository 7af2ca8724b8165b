# Too Big for the Door

A short strategy game on a 2D canvas. Two young shrimp, Pip and Juno, can forage and furnish their
glass sponge only until they outgrow its eight doors. Then the years run, and you see how many young
their home sends into the sea.

It's written in Stet, whose pages are experimental, and has been tried only in Chromium.

    stet run --watch    # serves it at http://127.0.0.1:8080, with Node 22.15 or later
    stet test           # the page's tests need Chromium
    stet prove
    stet release        # writes the site to site/dist

## Playing

Time waits whenever a shrimp needs an errand. Point at a place to see what would happen there, and
press it to send the shrimp. `?` shows the help and the keys.

- **Forage** at a patch to fill the larder.
- **Clear** a silted door to let its current in, while a shrimp still fits it.
- **Tend** the sponge to raise its health.
- **Furnish** it with up to three finds, to suit the weather on the bar at the top.
- **Molt** to carry more. Each molt closes two doors, and the fourth closes the last two.

They live twelve years. Each year after the one in which both are shut in brings current × health in
food, give or take the weather and the furnishings. They eat 10, and the rest becomes young. Each
numbered sea has its own currents, food and weather. The most that we've raised in sea 1 is 1,809.

The **forecast** gives the young that they'd have if they finished the errands that they're on, made
all their remaining molts, did nothing else, and were shut in this year. Its first brood's leftovers
are the larder, plus the haul of any trip under way, less the price of every molt that isn't yet paid
for. If that's below zero, it counts no leftovers, and says how much more food they need to finish
growing. It doesn't judge whether enough tides are left in the year.

## The rules that it keeps

These are **proved** of the game's rules, for every sea and every run of orders:

- A shrimp goes through, or clears, only a door that's wider than its body. An equal width won't do.
- A shrimp never shrinks, and molts only after it's been told to.
- A molt closes exactly the exits on the list that's worked out for it.
- A shrimp that's outside always fits some door. A molt that would lock it out is put off until it's
  home, and any other happens at its next stop.
- Each molt raises the load that a shrimp can carry.
- An order takes just its price from the larder, which never goes below zero. A refused order
  changes nothing.
- The sea and the larder always hold enough food for both to finish growing. There may not be enough
  time.
- The sponge has at most three furnishings.
- Paying for a molt, resting and the tides of one year change neither the forecast nor the food that
  it says they need. So a pair that only molts and rests, and is shut in that same year, has exactly
  the young that it gave.

These are **only tested**:

- The page shows that list before each molt, and waits for a yes.
- A shrimp's drawn path crosses the wall at the door that the rules chose. Its legs, tail and load
  can overlap the lattice as it goes.
- The prices, the length of a trip, the size of each brood, and that no food appears or vanishes.
- How much food the forecast says they need, and that it then counts no leftovers.
- The page's figures and lists, and the silt, doors, furnishings and young on the canvas.
- Saving, the keys and the layout on small screens.

The sound's switch is tested, but nobody has listened to the chimes.

## Choices that the brief left open

- A molt is paid for at home, and the shell comes off at the next stop: the far end of a trip, or the
  end of a job or a rest. So a shrimp can leave by one door and need a wider one to get back.
- Silt stops a door's current, but doesn't stop a shrimp.
- A job counts from when it's ordered, but food counts only once it's home.
- Weather does nothing until they've settled, and leftover food goes to the first brood.
- A pair that hasn't settled before year 12 has no young.
- There's no undo. The game and each sea's best score are kept in the browser, and a reload goes on
  from the latest order. With two tabs open, the one that last gave an order is kept.

## The code

In site/src, rules/ has the game and its claims, and art/ has the drawings. play.stet has the state,
picture.stet paints a frame, and app.stet puts the views together.

It uses Stet's look, icons, dialog, toasts, tooltips and shortcuts. The list of broods doesn't use
extra/data_table, since it's a bar chart that grows as the years pass, with nothing to sort or filter.
