# Reviews

## 2027-01-08, at 2f9d59d, after Hurry

**No bug was found.**

### What was tried

The built page was played in Chromium, by real keys, clicks and taps.

- 185 random mornings in 37 tours, a third of them on a phone, with about 2,800 walks, hurries, ticks, crosses and reloads. The scenes, daylight, faded districts, cards, marked ticks, blame and points all agreed with a model that was written apart, from the records alone.
- All 2,010 starts of 402 countries, by the same model. Each suggested walk leaves one district, and no shorter walk does.
- Hurry with a walk key held down, with Caps Lock, with the focus on the switch, under "How to play", and after going Back to the page.
- Two tabs in one country and in two, both walking at once, full and blocked storage, 15 damaged or edited saves, a 51st tour, and 12 odd addresses.
- Double clicks, drags, swipes and quick taps on the map, 18 window sizes from 280 to 1920 wide, dark mode, and all 24 customs on a small phone at sunset or dusk.

### For the owner to decide

README.md gives each of these rules or limits. They're here because they could hurt a player.

1. **The review can advise the very route that she just took.** In country 4242, on the third morning, press H and E, and guess Garis. The review says "Garis fits all that she saw, but so do 12 other districts. It can be settled in 2 miles: east, east." She did go east twice, but hurried past the farm, and the review doesn't say so. Of the 918 starts whose suggested walk is two miles straight on, hurrying it leaves 544 unsettled. Should the review mention the mile that she missed?
2. **Damage to a save loses guesses, with no notice.** A journal that's cut short opens at "Morning 1 of 5 · 0 points", even where the tour itself is whole and the cut comes after it. One unreadable tick in a finished day reopens that day, after she has seen its answer. Should the page say so?
3. **A 51st country drops a tour, with no notice.** With 50 saved, one step in a new country removed the oldest tour and its guesses.
4. **A sensible walk often doesn't settle a late morning.** A 12-mile round of all four lanes and three borders settled 70% of the 402 fifth mornings, which agrees with the README's 69%.

### Smaller things

- While the map is zoomed in, Tab can go to a district that's out of view, and the map doesn't follow.
- A double click to zoom also moves the pin to the district under the pointer.
- The README warns of what a tab from before Hurry does if it saves. With 9c39fb5 open beside this build, the old tab couldn't save at all, and said "Your changes couldn't be saved on this device." It did show the sketches of a mile that she had hurried past.

## 2027-01-08, at 22191b3, a second look

**Two bugs were found, both in how the page is drawn under a high-contrast theme.** None was found in the rules, the scores or the saves.

Both were seen in Chromium, with `forced-colors: active` emulated as DevTools does it. That's the mode that Windows' contrast themes turn on. Windows itself wasn't tried.

### Bugs

1. **Under a dark high-contrast theme, the road is solid black.**
   - Input: emulate `forced-colors: active` and `prefers-color-scheme: dark`, and open `/?country=4242`. Starting Chromium with `--force-high-contrast --force-dark-mode` shows it too, nearly black.
   - Right: she wakes by a cottage with upswept eaves, and it can be seen. SPEC.md has her look around, and has the review use "exactly the clues that came into view". README.md says that every custom and border can be seen on the road.
   - Seen: only the buttons show, on a black box. It stays black as she walks and in the review, which still counts the clues. The notebook's sketches do show. But the legend loses its tints, and its symbols are dark brown on black, so it's hard to tell which custom is which on the map.
   - Chromium's automatic dark theme for sites (`Emulation.setAutoDarkModeOverride`) does much the same: the road is nearly black, and the legend's names are pale on pale. Ordinary dark mode is fine.
2. **Under a light high-contrast theme, the review's current card and a ticked border lose their words.**
   - Input: emulate `forced-colors: active` with the light scheme. In country 4242, walk east twice, tick "Open country to the east", and guess Alwen.
   - Right: the ticked sketch keeps its caption, and the first card reads "1. Upswept eaves" and "44 → 21", since the review is to show how each clue narrowed the map.
   - Seen: those words are white on cream (#ffffff on #fffcf2), and can't be read. The other cards can, and so can the sentence under the map. In both themes, the picked page in the atlas is red on blue, and hard to read.

### What else was tried

- About 3,700 random actions in pairs of tabs, on a desktop and a phone, with some 250 uses of "New country", Back and Forward among them. Nothing panicked, and at all 124 checks the page matched a fresh tab.
- Real saves from three earlier builds (ac1edbf, efca559 and 9c39fb5), opened and played on in this one. The guesses, miles, pins, ticks and crosses were kept.
- The shapes of 10,000 maps, looking for clipped or tiny districts, closed straits, skewed neighbors and repeated names. The six oddest that I drew could all be read. In 400 countries, the page has the same districts as the native build, and the middle of each name is over its own district.
- A reload and a new country in the middle of a step, Enter held through a guess, double clicks and taps on "Next morning", and walk keys with Ctrl, Alt or Command.
- Arabic, German and Turkish locales, reduced motion, a 24px default font, a phone slowed six times (it loads within 2 seconds), and 120 countries in one tab (the heap stays near 5 MB).

### Smaller things

- In 5 of the 10,000 countries, the middle of a name lies right on its border. In country 2865, a click on the middle of "Nevney" pins Lormar. The button does say Lormar before she guesses.
- With a larger default font, the narration and the review's judgment stay at 16px while the text around them grows.
- A build from before Hurry can save if it's loaded afresh after this one, as after a rollback. So the README's warning still has a use.
