# Reviews

## 2027-01-08, at da4391e

**No bug found.**

### What was tried

All of it was on the built page, in Chromium. No other browser, touch screen or screen reader was tried.

- 2,950 random requests, holds, limits, ways out, steps, reloads and ways to start over, with 170 Undos among them. Each was compared with a separate model of README.md's rules, on the laptop shown, the count, the holds, the limits, the ways out and the tightest figure, and after most changes on whether Undo was offered. None differed. The cards' counts weren't compared.
- A link from each of the ticket's six cases, and kinds that the limits rule out.
- About 40 typed figures, and 22 odd or damaged links.
- Double clicks on the Start over menu at four window sizes, and on Undo, a card, a row and a stop. Shortcuts while a menu, a dialog, a select or a limit's field has the focus.
- Five Undos on offer at once, an Undo among other notices, and 210 steps in 7 seconds. The address fell behind in that last one, and then caught up.
- A trail of all 300 models. It opens in 1.6 s, steps in 0.4 s, and comes back whole by Undo.
- Pressing half of the map's dots, and some of them zoomed in. Searching the list. A phone's screen, both ways up.

### For the owner to decide

These follow README.md, so they aren't counted as bugs, but each could hurt a user.

1. **Undo can drop a budget without saying so.** Open `?trail=43.weight`, start over with Everyday laptop, limit the price to $1,000, and press Undo within the ten seconds. The limit goes, and the notice says only "Your other trail is back." That can be undone in turn. A step that drops a limit names it, and Undo could too.
2. **Stepping back, and then starting over, loses a budget.** Open `?trail=43.weight.price-max-1500`, press Back, and start over with Gaming laptop. It shows the Brack Wyvern 16 Mk 4 at $1,899, with no limit. The ticket asks for just the present stop's limits, and Back's notice did say that the limit was off.
3. **A link that's cut short can open something else, with no warning.** `?trail=43.23` is the Tuppence Riot 16, and `43.2` is the Sorrel Kite 14. This goes for limits too: `43.memory-min-16` cut by one character opens with "At least 1 GB".
4. **Lighter can say "There is none" though the catalog has a lighter model.** At `?trail=56.20`, the 850 g model is the stop before. The page does add "Only an earlier stop on your trail beats it."
5. **A figure in the wrong unit is accepted, and limits nothing.** The page shows "900 g" and "1 TB", but a weight of `1200` is "At most 1200 kg", and a storage of `1` is "At least 1 GB". The field and the limit both show the unit.

### What's called proved

README.md said more than the claims do about starting over and Undo. In a scratch copy, `stet prove` still passed all 138 claims with these four slips in session.stet at once:

- A kind drops the limits just after the new trail is put in place.
- A kind that should be refused starts over with no limits.
- So does a Surprise me that should be refused.
- Undo replaces the trail, and offers no Undo of its own.

The committed page does none of these. README.md now says that they're only tested.

## 2027-01-08, a second review, at cd17baa

**One small bug, in high-contrast mode only.** No wrong figure, broken promise or lost trail was found.

### The bug

**In high-contrast mode, an unavoidable drawback looks like any other, and the present stop's name can't be read.**

- **Input:** turn on forced colors, as Windows' contrast themes do, and open `?trail=43.hold-weight.price-max-2000.speed.battery`. This was seen with Chromium's emulation of `forced-colors: active`, both light and dark.
- **Right answer:** beside More memory, "$550 more" stands out from "2 h less battery" and "256 GB less storage", as it does in ordinary colors. Every candidate with more memory is pricier, and README.md says that a drawback is drawn solid just when no candidate avoids it. Stop 3 on the trail reads "Marlow Porch 14 Mk 3".
- **What it did:** all three drawbacks are the same plain text. The legend still says "Another match would avoid this" and "Every match is worse on this", with no swatch beside either, and the map's key loses its dots too. Stop 3's name is white on pale green, or black on dark green in a dark theme.

### What was tried

This looked where the review above didn't. All of it was in Chromium, with touch and keyboard layouts emulated. No other browser, real phone or screen reader was tried, and what's called proved wasn't checked again.

- 2,970 screens from random walks, 510 of them on the released site, compared with a separate model. That covered 8,753 cards (which ones, their order, counts, models and "same model" lines), each button's preview and solid drawbacks, the comparison, the strong and weak points, the map's dots and ticks on random axes, and the list's first page sorted by each feature. None differed.
- Searching the list for each of the 299 other names. Its pages, sorting and hidden columns across moves. A stop with no candidates.
- 160 taps on the map, some after a pinch. Seven that were over 7 pixels from any dot did nothing, and the rest picked the nearest. Double taps on Set, the menu, Undo, a card, a way out and a row.
- Caps Lock, Shift, Ctrl, Alt, held keys, the number pad, French and Russian layouts, and F8 to reach Undo, which lasts its ten seconds.
- Copy link after 230 quick steps, and with no clipboard. Links with other parameters, and leaving the page and coming back.
- Dark mode, large fonts, German and Arabic settings, and a trail of 17 stops at widths from 320 to 1,400 pixels.

### For the owner to decide

These aren't counted as bugs. The five above are still open.

1. **A screen reader isn't given which drawbacks are unavoidable.** At the bug's link, Chromium describes More memory as "16 GB more memory $550 more 2 h less battery 256 GB less storage". Only color marks the one that can't be avoided.
2. **Holding the number down after H makes a request too.** At `?trail=43`, press H, and hold 2 until it repeats. The weight is held, and then each repeat asks for Lighter.
3. **Switching between Map and List forgets their settings.** Sort the list by price, look at the map, and come back: the sorting is gone. So are the map's chosen axes. README.md has them kept across starting over, and says nothing of the tabs.
4. **The shortcuts depend on the keyboard's layout.** On a Russian one, the B and H keys do nothing. On a US one, keeping Shift down from H through the number holds nothing, and the page goes on waiting.
5. **Rounding decides a few near ties for "most similar".** At `?trail=200`, More storage gives the Vesper Moth 14. Without rounding each difference down to thousandths, the Quill Wisp 13 Mk 2 is closer, by under 2%. That's so for 11 of some 2,100 first requests. Changing it would change where old links lead.
