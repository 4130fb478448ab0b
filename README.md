# Somewhere in the Provinces

A traveler wakes at a crossroads in an invented country, with an atlas and no idea where she is.

1. **Walk** with the buttons on the road, or the keys N, E, S and W. She sketches each roof, crop, fence, village name and border that comes into view, and can go 12 miles before dark. With "Hurry" on, a press takes her to the next crossroads or border.
2. **Match** her sketches to the four plates of the atlas. Her notebook has a page for each district, such as "1 district south", and each page has its own ticks. Tick its customs in the legend and its borders in the notebook, and the districts that don't fit fade.
3. **Pin** the district where she woke. The review then shows how each clue narrowed the map, and marks her ticks.

A tour is five mornings in one country, and the later ones are in districts that have more lookalikes. "Watch them spread" replays how a plate's customs traveled from their birthplaces. The address names the country, so a friend who follows your link wakes in the same places. Your latest 50 tours are saved in the browser.

It's a web page of HTML and SVG, written in Stet. Stet's pages are experimental, and this one has only been tried in Chromium. These commands need Node 22.15 or later, and some tests need Chromium.

    stet run --watch       # serves it at http://127.0.0.1:8080
    stet prove
    stet test --scripts    # without --scripts, it leaves out the tests of pixels
    stet release           # writes the site to site/dist

## Hurrying

- With Hurry on, a walk button or its key takes her to the next crossroads or border, and the shore is a border. That's two miles from either, and one from anywhere else. It takes as long on the screen as one mile.
- Each mile takes its hour, counts toward her points and is drawn in her route. Where she can't walk, she can't hurry.
- **A mile that she hurries past never comes into view, so it gives no sketch and no clue,** even after a reload. She sketches it if she stops there later.
- The switch, or the key H, turns Hurry on and off. It's off at each new morning, new country and reload. In the review it's off, and can't be used.

## Ticks and the review

- A page has one tick for each plate, whether or not she sketched that there, and one for each border that she sketched. A rival replaces a tick on that page alone. Ticks cost no points, and "Rub them out" clears every page.
- The legend and the plates' check marks are for the page that's picked in the atlas. Pressing a custom's sketch picks its page, but pressing a border's only ticks or unticks it. Each morning and reload begins at "Where she woke", and walking doesn't change the pick.
- A sketch shows the tick that answers it, and right and wrong ticks look alike until the guess. A page says so if she hasn't entered its district, and has only stood on its border.
- A district fades just when it's crossed out, or some tick would be false had she woken there. A tick for a page that would lie in the sea is false. A faded district can still be pinned.
- With a pin placed and another page picked, the map outlines the district that the page would be, if it's land. In the review, it outlines the one that a clue from another page is really about.
- The review marks each tick right (that page has that sketch), mistaken (it has a rival) or unseen (it has neither). If her marks ruled out the district where she woke, it names every tick or cross that did, which may be an unseen tick.
- It says after which mile her clues first left one district, if they did, and the replay stops at that clue.
- It gives a shortest walk that would have settled it, and names each mile of that walk whose place she hurried past, going either way, and never stopped at that day. They're counted along that walk, and named even if she found the district another way. It never says what was there.
- A tick, a cross or a picked clue stops "Watch them spread".
- Ticks that were saved before there were pages belong to "Where she woke". A tab that's still open from then can read the new saves, but drops the new ticks if it saves.

## The map and the browser's themes

- When the keyboard reaches a district of a zoomed map, and any of its name is out of the frame or under "Watch them spread", the map jumps to show it, at the same zoom. A click or a tap doesn't move the map.
- The middle of a name is inside its own district, so a click there pins that one. To stay inside, a name may touch a peak, or in a very shallow district its own symbol.
- The road, the sketches, the legend and the map keep their own colors under a high-contrast theme, and under Chromium's automatic dark theme for sites. The rest of the page takes a high-contrast theme's colors, and uses its highlight for what's picked or ticked. The automatic dark theme darkens the rest only on a light device, where a page can't opt out.

## Limits

- **A start has one telling walk, and may have no other.** The player isn't told which it is. In countries 1 to 5,000, a plain 12-mile round of all four lanes and three borders settles nearly every first morning, but only 69% of fifth ones.
- **Only 50 tours are kept.** A move in a 51st country drops the tour that has gone longest unplayed, with no notice, and it can then be guessed afresh.
- **A damaged day starts over with no notice,** though she may already have seen its answer.
- **A tab that's still open from before Hurry** reads the new saves, but takes every mile as seen. If it saves, the miles that she hurried past give their clues from then on.
- **Tours are in the browser's plain storage.** If two tabs save within a few milliseconds, one move may be lost, and a browser that's killed may lose its last minute, even a guess.

## The rules that it keeps

The proofs are about the plain functions in rules/, and hold for calls that return. They stop at the page: that it passes them the right values, and draws their answers, is only tested. Nothing about inventing a country is proved either, and some proofs take it that no two districts share a place on the grid.

**The scenery and the atlas come from the same records.**
- Proved: a walk starts at her own crossroads, and each mile follows a road in the direction that she chose. Until dark or her guess, she can go wherever there's a road. Each scene where she stops lists all that the records put at that spot, and nothing else. A border is the same spot from either side.
- Tested: a picture has the customs that its scene lists and no others, and the right kind of border. The map's tints, symbols, rivers, ranges and coast match the records. The legend and the notebook fit a phone. In a sample of countries, the middle of each name is well inside its district, and fewer than one name in 100 touches a peak, for want of room.
- Tested by pixels: every custom and border can be seen on the road, in the notebook and in the review, and every custom in the legend too. Each roof, crop, fence and border matches an approved picture and differs from its rivals, a roof by its shape alone. That's on a wide screen in the morning, and not on a phone or at dusk. On a phone, no row of the atlas's pages begins with a line.
- Tested by pixels, in Chromium's emulation of each theme and not on Windows itself: under dark and light high contrast and the automatic dark theme, each of the 40 clues looks on the road as it usually does. So do one day's sketches, legend and map. Under high contrast, the words outside the pictures have a contrast of at least 4.5, on the road, in the review, the help and the tour. Whatever is picked, ticked or spent there looks different.

**She only wakes where a short walk singles out one district.**
- Proved: every chosen start has a walk of at most five miles whose clues fit that district and no other, and no shorter walk would do. The same walk from any other district would fill her notebook differently. That's one walk, with Hurry off. Another walk may not be enough, and nor may the same one in a hurry.
- Proved: if five districts have such a walk, a tour has five starts, all different. A district's lookalikes are those with the same four customs. Of the districts that have such a walk, the first start has the fewest lookalikes and the last has the most. No morning has fewer than the one before.
- Tested: a country has five such districts, and no two of its districts share a place. The tests try a sample, and slow/every_country.stet has tried all 999,999.

**The review uses exactly the clues that came into view.**
- Proved: it has every sight of every scene where she stopped, once for each district that it was in, and nothing else. The only mile where she doesn't stop is the middle of a two-mile hurry. What she saw at an earlier mile comes first. Each clue leaves just the districts that fit the clues so far, and never drops the one where she woke.
- Tested: the cards, counts and map agree with notes taken from the screen at each stop, on long walks in five countries with every sketch ticked. Wrong ticks don't change them. The walks turn corners, double back, hurry, and reach a pass, a river and a shore from the far side. A mile that she hurries past is never drawn, and a quick second click can't cut a scene short.
- Proved: the miles of a walk that count as missed are just those whose places she came to, and hurried past every time. None is a place that she sketched. That the review asks this of its own walk, and puts it into words, is only tested.
- Tested: each review and each morning opens as it would in a fresh tab, with the whole map in view.

**Hurrying costs the same daylight and points as walking.**
- Proved: a hurry takes her to the next crossroads or border, by the same miles and for the same points as walking there. With Hurry off she goes one mile, and sees it. Where she can't walk, neither moves her.
- Tested: that the switch chooses between the two, by key, click and tap, and when it goes off. So are the time that a hurry takes on the screen, the hours that are shown and her route.

**Ticks narrow the map as clues do, and give nothing away.**
- Proved: a district fades just when it's crossed out, or some tick would be false had she woken there. That goes only by her marks and the atlas, and not by where she really woke.
- Proved: right ticks never fade the district where she woke. No two of her sketches are rivals, so all can be ticked at once. If they are, with no other mark, the map leaves exactly the districts that the review ends with.
- Proved: a tick is marked right, mistaken or unseen just as her sketches say, and a mistaken one comes with its rival. The ticks that are blamed are exactly those that are false where she woke, and none of them is right. Her district has faded just when there's such a tick, or a cross on it.
- Proved: the deciding clue is the first that leaves one district. Finding its mile, and stopping the replay there, are only tested.
- Tested: picking a page, the ticks on the sketches, the outlines, the note on a district that she hasn't entered, and the review's wording. So are ticking by keyboard and by touch, tabbing through a zoomed map, and that the judgment shows at 1280 by 800.

**Customs spread from their birthplaces, slowed by mountains and rivers.** Crossing a border takes 10 years in open country, 30 at a river and 60 over mountains, and a district keeps whichever rival arrives first. This is only tested, against a slow model and in the finished records.

**A guess is final.** The right district earns 100 points, less 5 for each mile after the fifth, and one that borders it earns 25. Here a move is anything that she does in a day: walking, hurrying, marking, pinning or guessing.
- Proved: a day earns just those points, has at most 12 miles, and ends only with a guess. Neither a move nor a new morning changes a finished day. Nor do they change another country's tour, except that only the latest 50 tours are kept.
- Proved: a move or a new morning takes effect, unless it comes from a tab that has fallen behind, and then the tour stays as it was. Such a tab can still pin or guess on the same morning, if no guess has been made.
- Proved: during a day, her pin moves only where she puts it, and a tick or a cross goes only when she undoes it, ticks a rival on the same page or rubs them all out. A press ticks or unticks just what was pressed, and leaves it no rival. That crossing out adds or removes that district's cross, and that no other cross appears, is only tested.
- Checked by the compiler: the page saves only for a move or a new morning.
- Tested: the totals, and that a tour survives a reload and a second tab. A tab that has fallen behind catches up at its next move. It can't guess twice, guess any district but the one on its button, or skip a review.

**A saved tour can always be played on.** If it has a day that couldn't have been played, that day starts over. Any days after that one, after an unfinished one or after the fifth are dropped. A tick or a cross that can be read never makes a day start over, whatever it says.
- Proved: whatever was read, the tour that's resumed has at most five days, and each earlier day ended in a guess. Its walks keep to the roads, and its pins are on land. Every mile that she hurried past is a lane that she went straight through. The guesses before the damage stand, and a tour that was really played is resumed as it was.
- Tested: the reading. A day with any part that can't be read starts over too, and a tour that can't be read is left out, but all else is read as it was saved. If the save as a whole isn't a list of tours in JSON, as when it's cut short, every tour is lost. A damaged tour loads and plays without a panic.

## The code

The page is all in site/src.

| Where | What |
|-|-|
| rules/ | The records, scenes, clues, starts, ticks and scoring. These have no vars or views, and hold all the proofs. roads.stet is only for the claims, and says again where the roads run. hurrying.stet has only proofs. |
| invention/ | Makes a country from its number. Links and saved tours hold only that number, so a change here, or to the choice of starts, changes what they mean. |
| scenery/ | The pictures of the road. |
| atlas/, review/ | The map, and what follows a guess. |
| game.stet | The state of the game. The files beside it are the rest of the page. |

The scripts in test/ look at pixels. pictures.mjs says how to approve a new drawing, and themes.mjs and contrast.mjs try the browser's themes. So that no theme repaints a drawing, give it a `Backdrop` in place of a CSS background, and take a crop's or a fence's dark colors from scenery/pigments.stet. slow/every_country.stet takes minutes, so run it by hand after a change to invention/ or the scenes.

It uses Stet's look, icons, tabs, dialog, toasts, shortcuts, zoomable and data_table. It leaves tooltips, since the only hover text is on the map's shapes, where SVG's own `<title>` serves. The atlas picks a page with the look's segmented buttons, since its tabs are for the plates. Hurry is the browser's own switch, in the look's style.
