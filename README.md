# Somewhere in the Provinces

A traveler wakes at a crossroads in an invented country, with an atlas and no idea where she is. You walk her along the roads, match the roofs, crops, fences and village names that she sketches to the atlas, and pin the district where she woke. A review then shows how each clue narrowed the map.

It's a web page of HTML and SVG, written in Stet. Stet's pages are experimental, and this one has only been tried in Chromium.

## Playing a morning

You need Stet, and Node 22.15 or later. Run `stet run --watch`, and open http://127.0.0.1:8080/?country=4242.

1. The road says "7 a.m. She wakes at a crossroads. A cottage. She studies its roof." Tick "Upswept eaves" in the atlas's legend, and it says "Your marks leave 21 of 44 districts."
2. Press the east button on the road. It says "8 a.m. A farm, with plenty to sketch."
3. Turn to the Crops plate and tick "Pumpkins", which leaves Brindal, Runwen, Alwen and Lunen.
4. Turn to Fences and tick "Hedgerows", which leaves Alwen.
5. Click Alwen on the map, and press "She woke in Alwen". The page says "Yes! She woke in Alwen. 100 points".

The keys N, E, S and W walk, H turns Hurry on and off, and 1 to 4 turn the plates.

## Rules and limits

### The country

- The address names the country, so a friend who follows your link wakes in the same places.
- Each district has four customs: a roof, a crop, a fence and an ending for its village's name. The scenery and the atlas come from the same records of them.
- Customs spread from their birthplaces, which "Watch them spread" replays. Crossing a border takes 10 years in open country, 30 at a river and 60 over mountains, and a district keeps whichever rival arrives first.
- A tour is five mornings, in five different districts. Each has a *telling walk* of at most five miles, whose clues fit no other district if Hurry is off.
- You aren't told that walk until the review, and there may be no other. In countries 1 to 5,000, a 12-mile round of all four lanes and three borders settles nearly every first morning, but only 69% of fifth ones.
- Districts with the same four customs are lookalikes. Of those that have a telling walk, the first morning's has the fewest lookalikes and the last has the most. No morning has fewer than the one before.

### Walking

- She can go wherever there's a road, until her guess or dark. A mile takes an hour, and she has 12. A second press is ignored until she has arrived.
- Wherever she stops, she sketches every custom or border that's there. The shore is a border, and a border is the same spot from either side.
- With Hurry on, a press takes her to the next crossroads or border, wherever she could walk. That's two miles from either, and one from anywhere else. It takes as long on the screen as one mile, but each mile counts as if she had walked it, and is drawn in her route.
- A mile that she hurries past never comes into view. It gives no sketch and no clue, even after a reload, unless she stops there another time.
- Hurry is off at each new morning, new country and reload, and it can't be used in the review.

### Ticks and crosses

- Her notebook has a page for each district that she has sketched, such as "1 district south". A page says so if she has only stood on its border.
- A page can have one tick for each plate, whether or not she sketched that there, and one for each border that she sketched. A press ticks or unticks just what was pressed, and replaces any rival on that page alone.
- The legend and the plates' check marks are for the page that's picked in the atlas. Each morning and reload begins at "Where she woke", and walking doesn't change the pick. Pressing a custom's sketch picks its page, but pressing a border's only ticks or unticks it.
- A sketch shows the tick that answers it, and right and wrong ticks look alike until the guess.
- A district fades just when it's crossed out, or some tick would be false had she woken there. A tick for a page that would lie in the sea is false. A faded district can still be pinned.
- Marks cost no points. One stays until you undo it, tick a rival or press "Rub them out", which clears every page. The pin moves only where you put it.
- With a pin placed and another page picked, the map outlines the district that the page would be, if it's land.

### The guess and the review

- Only a guess ends a day, and it's final. The right district earns 100 points, less 5 for each mile after the fifth, and one that borders it earns 25.
- The review has exactly the clues that came into view, once for each district, in the order that she saw them. Each leaves the districts that fit the clues so far. For a clue from another page, the map outlines the district that it's really about.
- It says after which mile her clues first left one district, if they did, and its replay stops at that clue. Picking a clue or a plate, or watching the spread, stops it sooner.
- It gives a shortest telling walk, and names that walk's *missed miles*, even if she found the district another way. Those are the ones whose places she hurried past, going either way, and never stopped at that day. They're counted along that walk, and it never says what was there.
- It marks each tick right (that page has that sketch), mistaken (it has a rival) or unseen (it has neither). If her marks ruled out the district where she woke, it blames every one that did, which may be an unseen tick.

### The map and the browser's themes

- A tick, a cross or a picked clue stops "Watch them spread".
- When the keyboard reaches a district of a zoomed map, and any of its name is out of the frame or under "Watch them spread", the map jumps to show it, at the same zoom. A click or a tap doesn't move the map. Each morning and review opens as it would in a fresh tab, with the whole map in view.
- The middle of a name is inside its own district, so a click there pins that one. To stay inside, a name may touch a peak, or in a very shallow district its own symbol.
- The road, the sketches, the legend and the map keep their colors under a high-contrast theme, and under Chromium's automatic dark theme. The rest of the page takes a high-contrast theme's colors, with its highlight for what's picked or ticked. The automatic dark theme darkens the rest only on a light device, where a page can't opt out.

### Saves and tabs

A *move* is anything that you do in a day: walking, hurrying, marking, pinning or guessing.

- Each move and new morning is saved in the browser's plain storage. If two tabs save within a few milliseconds, one move may be lost, and a browser that's killed may lose its last minute, even a guess.
- Only 50 tours are kept. A move in a 51st country drops the one that has gone longest unplayed, with no notice, and it can then be guessed afresh. Playing one country changes no other tour in any other way.
- A tab that has fallen behind another catches up at its next move or new morning, which does nothing else, so it can't skip a review. It can still pin, or guess the district on its button, if it's on the same morning and no guess has been made.
- A saved tour can always be played on. A day that can't be read, or couldn't have been played, starts over with no notice, though you may have seen its answer. A mark that can be read never causes that, whatever it says. The guesses before it stand, and any days after it, after an unfinished one or after the fifth are dropped.
- A tour that can't be read is left out. If the whole save isn't a list of tours in JSON, as when it's cut short, every tour is lost.
- Ticks that were saved before the notebook had pages belong to "Where she woke".
- A tab that's still open from an older build reads today's saves, but drops what it doesn't know if it saves. One from before pages drops the newer ticks. One from before Hurry takes every mile as seen, so once it saves, the miles that she hurried past give their clues.

## What's proved, and what's only tested

    stet prove
    stet test --scripts    # needs Chromium; without --scripts, it leaves out the tests of pixels

The proofs are about the plain functions in rules/, and hold for calls that return. Some take it that no two districts share a place on the grid. They stop at the page: that it passes those functions the right values, and draws and words their answers, is only tested.

These are proved.

- **Starts.** If a country has five districts with a telling walk, its tour's starts are as the rules say. No shorter walk would do, and the same walk from any other district would fill her notebook differently.
- **Walking.** She starts at her own crossroads, and each mile follows a road in the direction that she chose. Where she can go, where a hurry ends, what it costs and what she sees at each stop are all as the rules say.
- **Marks.** The rules hold for what a press does to the ticks and the pin, for when a mark goes, and for which districts fade. Fading doesn't depend on where she really woke, and right ticks never fade that district. All her sketches can be ticked at once, and with no other mark they leave the districts that the review ends with.
- **The review.** The rules hold for its clues and their order, what each leaves, which clue decides, the missed miles, the marking and the blame. No clue rules out where she woke, no missed mile is a place that she sketched, and no right tick is blamed.
- **The guess.** A day ends only with a guess and earns just the points above, and neither a move nor a new morning changes a finished one.
- **Saves.** The rules hold for the 50 tours and for a tab that has fallen behind, and any other tab's move takes effect. Whatever was read, the tour that's resumed could have been played, and keeps the guesses before the damage. One that was really played is resumed as it was. The compiler also checks that the page saves only for a move or a new morning.

These are only tested.

- **Inventing a country.** The spread is compared with a slow model. A sample of countries have five starts, no two districts in one place, each name well inside its district, and fewer than one name in 100 on a peak. slow/every_country.stet has tried the first two in all 999,999.
- **The rules that the proofs leave out.** Those are reading a save, adding up a tour, finding the deciding clue's mile, and that crossing out adds or removes just that district's cross.
- **The page.** Its pictures and map are compared with the records, and its review with notes taken from the screen on long walks in five countries. Other tests play by mouse, keyboard and touch, in two tabs and from damaged saves. The legend, the notebook and the atlas's pages fit a phone, and the review's judgment shows at 1280 by 800.
- **The drawings, by their pixels.** Every custom and border shows on the road, in the notebook and in the review, and every custom in the legend. Each roof, crop, fence and border matches an approved picture and differs from its rivals, a roof by its shape alone. That's on a wide screen in the morning, and not on a phone or at dusk.
- **The themes, by their pixels.** All 40 clues on the road, and one day's sketches, legend and map, look as usual under each theme. Under high contrast, the words outside the pictures have a contrast of at least 4.5, and whatever is picked, ticked or spent looks different. That's in Chromium's emulation, and not on Windows itself.

## The code

The page is all in site/src, and `stet release` writes the site to site/dist.

| Where | What |
|-|-|
| rules/ | The records, scenes, clues, starts, days and tours. These have no vars or views, and hold all the proofs. day.stet has its parts in day/. roads.stet is only for the claims, and says again where the roads run. |
| invention/ | Makes a country from its number. Links and saved tours hold only that number, so a change here, or to the choice of starts, changes what they mean. |
| game.stet, app.stet | The state of the game, and the page's layout. The files beside them are the road, the notebook, the help and the tour's ledger. |
| scenery/ | The pictures of the road, which the sketches use too. |
| atlas/ | The legend and the map. They show an `Overlay`, which tools.stet makes during the day. bookmark.stet says where the atlas is open. |
| review/ | What follows a guess. outcome.stet makes the review's `Overlay`, and findings.stet has its words. It imports from atlas/, and never the other way. |
| helpers/ | What the page tests share, for playing, reading the screen and writing a saved journal. |

The scripts in test/ look at pixels, and pictures.mjs says how to approve a new drawing. So that no theme repaints a drawing, give it a `Backdrop` in place of a CSS background, and take a crop's or a fence's dark colors from scenery/pigments.stet. slow/every_country.stet takes minutes, so run it by hand after a change to invention/ or the scenes.

The page uses Stet's look, icons, tabs, dialog, toasts, shortcuts, zoomable and data_table. It leaves tooltips, since the only hover text is on the map's shapes, where SVG's own `<title>` serves. The atlas picks a page with the look's segmented buttons, since its tabs are for the plates. Hurry is the browser's own switch, in the look's style.
