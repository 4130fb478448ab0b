# Reviews

## 2027-01-08, at 2f9d59d, after Hurry

**No bug was found.**

### What was tried

The built page was played in Chromium, by real keys, clicks and taps.

- 185 random mornings in 37 tours, a third of them on a phone, with about 2,800 walks, hurries, ticks, crosses and reloads. The scenes, daylight, faded districts, cards, marked ticks, blame and points all agreed with a model that was written apart, from the records alone.
- All 2,010 starts of 402 countries, by the same model. Each suggested walk leaves one district, and no shorter walk does.
- Hurry with a walk key held down, with Caps Lock, with the focus on the switch, under "How to play", and after going Back to the page.
- Two tabs in one country and in two, both walking at once, full and blocked storage, 15 damaged or edited saves, a 51st tour, and 12 odd addresses.
- Double clicks, drags, swipes and quick taps on the map, 18 window sizes from 280 to 1920 wide, dark mode, and all 24 customs on a small phone at sunset or dusk.

### For the owner to decide

README.md gives each of these rules or limits. They're here because they could hurt a player.

1. **The review can advise the very route that she just took.** In country 4242, on the third morning, press H and E, and guess Garis. The review says "Garis fits all that she saw, but so do 12 other districts. It can be settled in 2 miles: east, east." She did go east twice, but hurried past the farm, and the review doesn't say so. Of the 918 starts whose suggested walk is two miles straight on, hurrying it leaves 544 unsettled. Should the review mention the mile that she missed?
2. **Damage to a save loses guesses, with no notice.** A journal that's cut short opens at "Morning 1 of 5 · 0 points", even where the tour itself is whole and the cut comes after it. One unreadable tick in a finished day reopens that day, after she has seen its answer. Should the page say so?
3. **A 51st country drops a tour, with no notice.** With 50 saved, one step in a new country removed the oldest tour and its guesses.
4. **A sensible walk often doesn't settle a late morning.** A 12-mile round of all four lanes and three borders settled 70% of the 402 fifth mornings, which agrees with the README's 69%.

### Smaller things

- While the map is zoomed in, Tab can go to a district that's out of view, and the map doesn't follow.
- A double click to zoom also moves the pin to the district under the pointer.
- The README warns of what a tab from before Hurry does if it saves. With 9c39fb5 open beside this build, the old tab couldn't save at all, and said "Your changes couldn't be saved on this device." It did show the sketches of a mile that she had hurried past.
