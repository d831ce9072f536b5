# Like This but Lighter

This page helps you choose a laptop when you can't name the specifications that you want. It shows one of three hundred made-up models, and you say what's wrong with it. You get the most similar model that's better on that point, and see what you'd give up for it.

## Running it

The page has no server. It's written in Stet, whose pages are experimental. With Node 22.15 or later, run this and open the address that it prints:

    stet run --watch

## Choosing a laptop

- **Ask** for cheaper, lighter, longer battery life, a bigger screen, faster, more memory or more storage. Each button shows beforehand what you'd gain, and its *drawbacks*.
- **Hold** a feature that you like, and it won't get worse.
- **Limit** a feature to a figure, such as a budget.
- **Take a way out**, such as "Allow 8 GB of memory", when holds or limits leave a button with no answer.
- **Make a trade.** Up to four *cards* show common tradeoffs, such as lighter with a smaller screen.
- **Step back.** Each model that you visit is a *stop* on your *trail*. You can return to any stop, or compare them side by side.
- **See the *candidates*,** which are the models "still in the running", on a map or in a list, and go straight to any of them.
- **Start over** with another kind of laptop, or a surprise, and keep your limits.

The address holds the trail, so you can reload it or send it to a friend.

### An example

1. Open the page. It shows the Halden Loaf 14 Mk 2, at $1,049 and 1.5 kg, with 8.5 hours of battery. There are 299 models in the running.
2. Press **Limit** beside the price, type `1200`, and press Enter. The laptop is within that budget, so it stays, and 136 are left.
3. Press **Hold** beside the battery. That leaves 105.
4. Press **Lighter**. You get the Marlow Porch 14 Mk 4, at $1,049 and 1.4 kg. Its battery lasts 10 hours, and is now held at that, which leaves 79.
5. Press **Back**. The Halden Loaf 14 Mk 2 returns, with your budget, your hold and the same 105.

## What's proved

The proofs cover how each answer is worked out, and not that the page then keeps it and shows it. They say nothing of code that panics or never ends.

These hold for every catalog and every trail. They don't cover starting over, Clear everything or Undo, which replace the whole trail. The first three are the brief's promises, stated in [promises.stet](site/src/promises.stet).

1. Asking for lighter gives a strictly lighter model whenever a candidate is lighter, and otherwise changes nothing. The same goes for every other feature, for a trade's gains and loss, and for picking a model.
2. A held feature never gets worse from one stop to the next. It stays held until you let it go, take its way out or step to another stop.
3. Coming back to a stop gives the same model, holds, limits and candidates, in the same order. That lasts until you change a hold or a limit there or earlier, or ask for something earlier.
4. A request or a change of hold keeps the stops behind, and drops those ahead. You can step to any stop, and that changes none of them.
5. The candidates are exactly those that [the rules](#requests-and-holds) give, in the catalog's order. A request goes to the most similar one that meets it, and a tie goes to the first.
6. A preview is of the model that you'd get, has exactly its drawbacks, and marks just those that are unavoidable.
7. Each card has a common tradeoff and true counts. There are at most four, with the most common first, and no two have the same gains or the same loss. A common tradeoff is left out only if there are four cards, or one has its gains or its loss.
8. A button with no answer blames the catalog just when no model is better, and your trail only if every better model is on it. It blames holds, limits or both just when they rule out a better model that you haven't passed through, and counts those models correctly.
9. The model shown and every candidate meet all of that stop's limits. A limit stays as you set it until you change it, take its way out or step to another stop.
10. Setting or removing a limit stays at the stop, makes a new one or changes nothing, as [the rules](#limits) say, and makes no held feature worse. A limit is accepted just when it's no tighter than the figure that's worked out for a refusal.
11. A way out is found for each hold or limit that's all that rules out some better model, and for no other. It changes only its own hold and limit. Afterward the same model is shown, its button has an answer, and no candidate has gone. No nearer figure would have let an answer in.

The rest are about [session.stet](site/src/session.stet) and [session/](site/src/session), and assume Stet's experimental model of a page. A *move* is a request, a step, a way out, or a change of hold or limit.

12. A move that a control sends is made once, unchanged, from your trail and with the whole catalog. If it succeeds, the address is rewritten. Only opening a link makes moves in any other way.
13. A move, starting over and Clear everything ask for Undo to be offered just when [the rules](#undo) say, and hand it exactly the trail that you had.
14. A move gives a notice about holds just when it loses one that you didn't change yourself, and likewise for limits. A way out counts as your own change.
15. The trail that's made for a kind or Surprise me has one stop, no holds, and exactly the limits of the stop that you were on. Its model is the kind's typical one if that meets them, or else the most similar of that kind that does, or for a surprise any other that does. None is chosen just when there's none. Clear everything's trail has one stop, with no holds or limits.
16. Undo asks for a notice whenever the stop that you were on has a hold or a limit. Its words are made from just what's lost.

The compiler also checks that only confirming a field uses the notice that a limit rules nothing out.

## What's only tested

- Page tests check that each control sends the right move, and read back what's drawn and how it's worded. They also cover the keys, and the map's and the list's settings.
- They check that the page keeps the trail that it's given and changes it in no other way, that a refused start leaves it alone, and that Undo is shown, works and can be undone. They check which holds and limits a step's notice names, and when the notices about starting over and about ruling nothing out appear.
- Other tests cover the measure of similarity, which cards win when they compete, the order of the ways out, which hold goes with which limit, and which models are typical. They also cover reading a typed figure, the map's axes, the strong and weak points, and what a speed is good for.
- The catalog is tested to have 300 different ids and names, with believable figures that can all be typed as limits. A pick goes by its id.
- Tests check what the address says, that links read back or are refused, and where three links lead from each model.
- [without_color.mjs](test/without_color.mjs) reads high contrast, and what a screen reader is given for a drawback, from the built page.
- That nothing panics is only tested. What the compiler couldn't prove safe is checked at run time.

The page has been looked at only in Chromium, with high contrast emulated, and hasn't been tried with a screen reader.

## The rules in detail

### Requests and holds

- The candidates are the models that you haven't passed through, that are no worse on anything held, and that meet every limit. Requests go only to candidates, so Lighter and Cheaper can't bounce between two models. When there's none, the button says whether that's down to the catalog, your trail, or your holds, your limits or both.
- A hold tightens at each stop. If a held price drops from $1,049 to $849, it's then held at $849.
- "Most similar" is by the weighted, squared, relative differences of the seven features. Each is first rounded down to thousandths of the two figures' sum, which decides a few near ties. A tie goes to the model that's first in the catalog.
- A bigger screen counts as better, since the brief gives a smaller one as a drawback.
- A drawback is *unavoidable* just when no candidate gives the gains without it. On buttons and cards it's then drawn solid, and a screen reader is given "(unavoidable)" after it.
- The shown model's speed is good for "Browsing" below 70 pts, "Office work" below 150, and otherwise "Editing and games".

### Cards

- A tradeoff is one or two gains and one loss. It's common if at least two candidates make it, and at least half of those that have its gains. When tradeoffs compete for a card, it goes to the one that the most candidates make beyond what chance would give.
- A card's count names its features, as in "152 of the 166 that are faster are also pricier". A card that leads to the same model as an earlier one says so, and names the first such card.

### Limits

- Price and weight can have an "at most", and battery, speed, memory and storage an "at least". The screen can have either or both. An equal figure meets a limit. A feature can have both a limit and a hold, and unlike a hold, a limit never tightens by itself.
- A figure is above 0 and below 10,000. It's in kilograms to two decimals at most, hours or inches to one, or whole dollars, points or GB. A price may have a "$" and a thousands comma. Spaces around a figure are ignored, and ".9" is 0.9. Anything else is refused beside the field.
- Units aren't guessed, so a storage of 1 is 1 GB, and a weight of 900 is 900 kg. A limit is always shown in the unit that it's typed in, so 1 TB is 1024 GB.
- Enter or Set confirms a field, and leaving it doesn't. An empty field removes the limit. Confirming what's already so changes nothing.
- If the model shown meets a new limit, or you remove one, you stay at the stop. Otherwise you go to the most similar candidate that meets it. That's a new stop, labeled with the limit, and the one that you left keeps its old limits. If there's no such candidate, nothing changes, and you're told the tightest figure that would be accepted, which may be the shown model's own.

### Ways out

- Here a hold and its feature's limit count as one thing. The screen's hold goes with its "at least", and its "at most" stands alone.
- When holds or limits leave a button with no answer, take the better models that you haven't passed through. For each thing that's all that rules some of them out, the button offers the nearest figure among those. The offers are in the features' order, with the screen's "at least" first. If there are none, it says that more than one thing would have to give.
- Pressing one lets go of that hold, if any, and sets that limit to the figure, unless it already allows it. That's one change, at this stop, and nothing else loosens. The request isn't made.

### Stepping

- A step in either direction restores the holds and limits that you left that stop with, so a hold from later on doesn't prevent it.
- The stops ahead are kept until you ask for something, or change a hold or a limit. A request drops nothing if it finds no model, or makes the one stop ahead again just as it was.

### Starting over

- A kind, or Surprise me, gives a trail of one stop, with no holds. It keeps all of the present stop's limits, including any that a way out set, and no other stop's. The old trail's holds and stops rule nothing out.
- A kind starts at its most typical model. If that breaks a limit, it starts at the model of that kind that's most similar to it and meets them all. Surprise me picks at random among the other models that meet them all.
- If there's no such model, nothing changes, and a notice says why. No limit is dropped to make room, and no other kind is shown instead.
- Clear everything gives a first visit's trail, with no holds or limits.

### Undo

- Undo is offered for ten seconds after any move that drops or changes a stop ahead. It's also offered after starting over, Clear everything and Undo itself, unless they replace a lone model with no holds or limits.
- It brings back exactly the trail that you had.

### Notices

- A step or an Undo *loses* each hold that goes, and each limit that goes or loosens, between the stop that you were on and the one that you reach. A step has a notice that names any lost holds, and one for any lost limits. Undo's one notice names the holds and then the limits.
- After starting over or Clear everything, the notice that offers Undo reads "Your trail was cleared.", and adds "Your limits are kept." if any are.
- A figure that every model in the catalog meets is accepted, with a notice that it rules nothing out. That's given whenever you confirm such a figure, even one that's already set, and at no other time.

### The map and the list

- The map's axes fit the candidates and all of the trail's stops, including those ahead, with round ticks that suit the range. A ruled-out model that's beyond them isn't drawn. Where several models share a dot, pressing it lets you choose among them.
- Until you reload, the map keeps its axes, and the list keeps its search, sorting, hidden columns, rows per page and page, whichever is showing. The Start over menu leaves those settings alone. The map's zoom and picked dot last only while it shows.
- The list does go back to its first page when the model shown, the holds or the limits change, even while the map is showing.

### Keys and color

- The keys 1 to 7 ask, and B and F step back and forward. To hold, press H, with or without Shift, and then the number. The page shows that it's waiting, until you press Escape or anything changes the trail or your place on it.
- A number that's pressed after H changes its hold once, however long it stays down. Without H, it asks again each time that it repeats, except while the page is waiting, when its repeats do nothing.
- Shortcuts go by the character that's typed, and not by where the key is. So the letters do nothing on a Russian layout, and on a US one Shift has to be let go before the number.
- In high contrast (forced colors), an unavoidable drawback is solid and the others are outlined, the present stop has the theme's highlight, and the map's marks differ in size and shape.
- The list marks better and worse figures by color alone.

### Links

- A link is read by making its moves again, so it can't break a rule. It's refused if a move can't be read or made.
- A limit is written as the feature, `max` or `min`, and the figure as it's typed, with `_` for the decimal point, since dots part the moves. `none` removes it. Each does just what confirming it would, so it may make a stop. `?trail=43.price-max-1200.screen-min-13_3.weight.price-max-none` sets two limits, asks for lighter, and removes the first at the second stop. Starting over writes its limits too, as in `?trail=121.price-max-1200`.
- A link that opens today must always open the same trail. Links have no checksum, so they can be written by hand, but `?trail=43.23` cut to `43.2` opens another laptop with no warning. So could any old link after a change to the catalog or the measure of similarity.

## The code

    stet prove           # proves the claims
    stet test            # runs the tests, a few of them in Chromium
    stet test --scripts  # also looks at the built page in high contrast
    stet release         # writes the site to site/dist

The rules are at the top of site/src. Read laptop.stet, limits.stet, requests.stet and trail.stet first. The state is in session.stet and session/, and app.stet lays out views/.

[plain.tests](site/src/plain.tests) is a plain version of the rules, which calls none of the real code. Every kind of move is compared with it from each of the 300 models, and so are random moves, and catalogs full of ties. [walks.tests](site/src/walks.tests) compares the whole page with it after each press.

The page uses Stet's look, icons, data table, zoomable frame, tabs, menus, popovers, dialog, toasts and shortcuts. It keeps the wait after H itself, since the shortcuts' own sequences time out and can't be shown. It leaves out the combobox, since the list's search already finds a model by name, the range slider, since shoppers come with an exact figure to type, and tooltips, since drawbacks have to show without a pointer. The map is drawn by hand, as there's no part for charts.
