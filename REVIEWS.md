# Reviews

## 2027-01-08, at 6195032

**No bug was found.** The built page was played in Chromium, with a mouse, keys and emulated touch. No other browser or real phone was tried.

### What was tried

- **Six whole summers of random moves,** some 900 of them, with 131 takings back, reloads and a second tab. After each, the week, coins, jars, shelf, choices, preview and save were compared with a model written from README.md, which also chose the scout's pourings.
- **Two more, at 390 by 844 and 1280 by 800,** taking back every week. "Pour" and "Take back" were always in view. The scout's bees, each jar's color and rows, the total of drops and the missed blooms matched the model.
- **Doing things twice:** double clicks, and double taps up to 450 ms apart, where one button takes another's place. Also a held Enter, and quick taps down the list of choices.
- **Saves:** U in one tab with S in another, Back to a page that had fallen behind, storage that's full, blocked or cleared, damaged saves, and odd numbers in a link.

### For the owner to decide

README.md allows each of these, and each was seen.

1. **A friend's link can wipe a damaged save without asking.** Save three weeks of summer 7, cut week 1's plan to one bee, and open `/?summer=9`. Summer 9 replaces it at once, and no copy is kept, though one is for an unreadable save. The notice says "It resumes at week 1", of a summer that's gone.
2. **A week with no drops makes the pouring before it final.** In summer 8, send five bees to Moonclover, pour, and send five to Sunspur. Nothing has been poured since, but "Take back" is disabled. The ticket says only that it "undoes the latest pouring".
3. **A keeper can try out a week.** Send week 1's bees in summer 7, begin summer 7 again, and send the same bees. They bring the same drops, and nothing marks a second try, so a friend's score has to be taken on trust.
4. **Damage that leaves a playable game goes unannounced.** Change the summer from 7 to 9 in a save of the ticket's three weeks, all poured left. It opens with 42 coins in place of 216, and no notice.

## 2027-01-08, a second review, at ff0c613

**No bug was found.** This one looked where the first didn't. It too used the built page in Chromium, with emulated touch, and no other browser, real phone or screen reader.

### What was tried

- **Real saves from when there was one jar.** That page was built from a4a8581, and 24 games were played in it, 16 of them to the end. Today's page opened each with the same coins, signs and missed blooms, and the same dialogs for all 208 jars. An old tab that's left open can't overwrite the new game, and says that it couldn't save.
- **All 99,999 summers.** In each, every flower has a full bloom and a nearly bare spell, and some flower is out in the first week and the last.
- **The keyboard:** a week by Tab and Enter, Caps Lock, modifiers, other layouts, keys pressed under each dialog, dice that land under one, and 19 ways to type a summer's number.
- **Dialogs,** in 23 sizes of window, for a button that lies under the one that opens or closes them. Also five quick clicks or taps on a patch, and on its count.
- **Other screens and settings:** phones held sideways, large text, high contrast, dark mode, fractional pixel densities and a refused clipboard. Also pointing at each week of the chart.
- **A long session.** Taking back and pouring week 20 three hundred times left the same coins, and no extra elements or animation loops.

### For the owner to decide

Neither SPEC.md nor README.md rules these out, and each was seen. The first review's four still stand.

1. **A second Enter clears a summer for good.** With three weeks played, put the focus on "New summer" and press Enter twice, a tenth of a second apart. The second answers the dialog, a random summer begins, and no copy is kept. One Enter does it after a friend's link. A held Enter is safe.
2. **On a phone held sideways, "Pour" is in view and the choices aren't.** At 844 by 390, send the ticket's week 1 in summer 7. "Pour" lies over the first flower's row, and the rest need scrolling to. At 844 by 340 it hides "Choose a jar for each" too. Tab can also move to a choice that's out of sight.
3. **Large text makes the open jars tiny again.** At 390 pixels, raise the browser's font size from 16 to 24. Each picture shrinks from 67 pixels wide to 17, with empty space above it, which is the look that the ticket had mended at 320. At 1280 it shrinks from 76 to 31.
4. **A slow double tap on "Close" can send the bees.** At 360 by 740, place every bee, open "How to play", and tap the lower edge of "Close" twice, 450 ms apart. "Send the bees" lies under it, so the week is flown and the last pouring is final. Taps up to 300 ms apart were safe.
5. **The meadow moves under a quick player's finger.** At 768 by 1024, pour week 3, and tap Moonclover three times, half a second apart, starting while the nectar runs in. The first tap moves the meadow back up, so she gets one bee and not three.
