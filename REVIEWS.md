# Reviews

## 2027-01-08, at da4391e

**No bug found.**

### What was tried

All of it was on the built page, in Chromium. No other browser, touch screen or screen reader was tried.

- 2,950 random requests, holds, limits, ways out, steps, reloads and ways to start over, with 170 Undos among them. Each was compared with a separate model of README.md's rules, on the laptop shown, the count, the holds, the limits, the ways out and the tightest figure, and after most changes on whether Undo was offered. None differed. The cards' counts weren't compared.
- A link from each of the ticket's six cases, and kinds that the limits rule out.
- About 40 typed figures, and 22 odd or damaged links.
- Double clicks on the Start over menu at four window sizes, and on Undo, a card, a row and a stop. Shortcuts while a menu, a dialog, a select or a limit's field has the focus.
- Five Undos on offer at once, an Undo among other notices, and 210 steps in 7 seconds. The address fell behind in that last one, and then caught up.
- A trail of all 300 models. It opens in 1.6 s, steps in 0.4 s, and comes back whole by Undo.
- Pressing half of the map's dots, and some of them zoomed in. Searching the list. A phone's screen, both ways up.

### For the owner to decide

These follow README.md, so they aren't counted as bugs, but each could hurt a user.

1. **Undo can drop a budget without saying so.** Open `?trail=43.weight`, start over with Everyday laptop, limit the price to $1,000, and press Undo within the ten seconds. The limit goes, and the notice says only "Your other trail is back." That can be undone in turn. A step that drops a limit names it, and Undo could too.
2. **Stepping back, and then starting over, loses a budget.** Open `?trail=43.weight.price-max-1500`, press Back, and start over with Gaming laptop. It shows the Brack Wyvern 16 Mk 4 at $1,899, with no limit. The ticket asks for just the present stop's limits, and Back's notice did say that the limit was off.
3. **A link that's cut short can open something else, with no warning.** `?trail=43.23` is the Tuppence Riot 16, and `43.2` is the Sorrel Kite 14. This goes for limits too: `43.memory-min-16` cut by one character opens with "At least 1 GB".
4. **Lighter can say "There is none" though the catalog has a lighter model.** At `?trail=56.20`, the 850 g model is the stop before. The page does add "Only an earlier stop on your trail beats it."
5. **A figure in the wrong unit is accepted, and limits nothing.** The page shows "900 g" and "1 TB", but a weight of `1200` is "At most 1200 kg", and a storage of `1` is "At least 1 GB". The field and the limit both show the unit.

### What's called proved

README.md said more than the claims do about starting over and Undo. In a scratch copy, `stet prove` still passed all 138 claims with these four slips in session.stet at once:

- A kind drops the limits just after the new trail is put in place.
- A kind that should be refused starts over with no limits.
- So does a Surprise me that should be refused.
- Undo replaces the trail, and offers no Undo of its own.

The committed page does none of these. README.md now says that they're only tested.
