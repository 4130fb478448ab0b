# Somewhere in the Provinces

A traveler wakes at a crossroads in an invented country, with an atlas and no idea where she is.

1. **Walk** with the buttons on the road, or the keys N, E, S and W. She sketches each roof, crop, fence, village name and border that comes into view, and can go 12 miles before dark.
2. **Match** her sketches to the four plates of the atlas. Tick what she saw where she woke, and the other districts fade. What she sees beyond a border tells you about the neighbor instead.
3. **Pin** the district where she woke. The review then shows how each clue narrowed the map.

A tour is five mornings in one country, and the later ones are in districts that have more lookalikes. "Watch them spread" replays how a plate's customs traveled from their birthplaces. The address names the country, so a friend who follows your link wakes in the same places. Your latest 50 tours are saved in the browser.

It's a web page of HTML and SVG, written in Stet. Stet's pages are experimental, and this one has only been tried in Chromium. These commands need Node 22.15 or later, and some tests need Chromium.

    stet run --watch    # serves it at http://127.0.0.1:8080
    stet prove
    stet test
    stet release        # writes the site to site/dist

## The rules that it keeps

The proofs are about plain functions, and hold for calls that return. They rely on the helpers that look up a district, its neighbor and its border, which are only tested. No proof says what's drawn, so page tests read that back.

**The scenery and the atlas come from the same records.**
- Proved: on any walk, all that a scene lists as in sight is what the records give for that district.
- Tested: a picture shows the customs that its scene lists and no others, and the right kind of border. The map's tints, symbols, rivers, ranges and coast match the records. Each step takes her one mile, along a road.

**She only wakes where a short walk singles out one district.**
- Proved: every chosen start has a walk of at most five miles whose clues fit that district and no other. The same walk from any other district would fill her notebook differently. That's one walk, and not every walk, so a player may need more.
- Tested: a country has five such starts, all different, and the walk that the review suggests is a shortest one.

**The review uses exactly the clues that came into view.**
- Proved: it has every sight of every scene that she passed, once for each district that it was in, and nothing else. Each step leaves just the districts that fit the clues so far, and never drops the one where she woke.
- Tested: the page gives the review the scenes that it showed, the clues keep their order, and the cards, counts and map say what the review found. A quick second click can't hurry her past a scene.

**Customs spread from their birthplaces, slowed by mountains and rivers.** Crossing a border takes 10 years in open country, 30 at a river and 60 over mountains, and a district keeps whichever rival arrives first. This is only tested, against a slow model.

**A guess is final.** The right district earns 100 points, less 5 for each mile after the fifth, and one that borders it earns 25.
- Proved: no move changes a day after its guess, a day has at most 12 miles, and a right guess always beats a wrong one.
- Tested: the exact points and totals, and that a tour survives a reload and a second tab.

## The code

It's all in site/src.

| Where | What |
|-|-|
| rules/ | The records, scenes, clues, starts and scoring. These have no vars or views, and hold all the claims. |
| invention/ | Makes a country from its number. Links and saved tours hold only that number, so a change here, or to the choice of starts, changes what they mean. |
| scenery/ | The pictures of the road. |
| atlas/, review/ | The map, and what follows a guess. |
| game.stet | The state of the game. The files beside it are the rest of the page. |

It uses Stet's look, icons, tabs, dialog, toasts, shortcuts, zoomable and data_table. It leaves tooltips, since the only hover text is on the map's shapes, where SVG's own `<title>` serves.
