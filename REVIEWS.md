# Reviews

## 2027-01-08, at 6195032

**No bug was found.** The built page was played in Chromium, with a mouse, keys and emulated touch. No other browser or real phone was tried.

### What was tried

- **Six whole summers of random moves,** some 900 of them, with 131 takings back, reloads and a second tab. After each, the week, coins, jars, shelf, choices, preview and save were compared with a model written from README.md, which also chose the scout's pourings.
- **Two more, at 390 by 844 and 1280 by 800,** taking back every week. "Pour" and "Take back" were always in view. The scout's bees, each jar's color and rows, the total of drops and the missed blooms matched the model.
- **Doing things twice:** double clicks, and double taps up to 450 ms apart, where one button takes another's place. Also a held Enter, and quick taps down the list of choices.
- **Saves:** U in one tab with S in another, Back to a page that had fallen behind, storage that's full, blocked or cleared, damaged saves, and odd numbers in a link.

### For the owner to decide

README.md allows each of these, and each was seen.

1. **A friend's link can wipe a damaged save without asking.** Save three weeks of summer 7, cut week 1's plan to one bee, and open `/?summer=9`. Summer 9 replaces it at once, and no copy is kept, though one is for an unreadable save. The notice says "It resumes at week 1", of a summer that's gone.
2. **A week with no drops makes the pouring before it final.** In summer 8, send five bees to Moonclover, pour, and send five to Sunspur. Nothing has been poured since, but "Take back" is disabled. The ticket says only that it "undoes the latest pouring".
3. **A keeper can try out a week.** Send week 1's bees in summer 7, begin summer 7 again, and send the same bees. They bring the same drops, and nothing marks a second try, so a friend's score has to be taken on trust.
4. **Damage that leaves a playable game goes unannounced.** Change the summer from 7 to 9 in a save of the ticket's three weeks, all poured left. It opens with 42 coins in place of 216, and no notice.
