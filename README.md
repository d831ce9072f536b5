# Like This but Lighter

A catalog of three hundred made-up laptops, which you browse by saying what's wrong with the one in front of you. It's a web page with no server, written in Stet. Stet's pages are experimental.

    stet run --watch     # serves the page, and needs Node 22.15 or later
    stet prove           # proves the claims
    stet test            # runs the tests, a few of them in Chromium
    stet test --scripts  # also looks at the built page in high contrast
    stet release         # writes the site to site/dist

## Using it

- **Ask** for cheaper, lighter, longer battery life, a bigger screen, faster, more memory or more storage. Each button shows beforehand what you'd gain and give up. Here and on the cards, a drawback is drawn solid just when no candidate gives the gains without it, and a screen reader is given "(unavoidable)" after it.
- **Hold** a feature that you like, and it won't get worse.
- **Limit** a feature to a figure, such as a budget of $1,200. Unlike a hold, a limit stays where you put it.
- **Take a way out** when holds or limits leave a button with no answer, such as "Allow 8 GB of memory".
- **Make a trade.** Up to four cards show tradeoffs that are common among the remaining models, such as lighter with a smaller screen.
- **Step back** to any stop on the trail, or compare the stops side by side.
- **Start over** with another kind of laptop, or a surprise, and keep your limits. Clear everything drops them too.
- **See what's left** on a map or in a list, and go straight to any of those models. Where several share a dot, pressing it lets you choose among them.

In high contrast (forced colors), an unavoidable drawback is solid and the others are outlined, the present stop has the theme's highlight, and the map's marks differ in size and shape. The list marks better and worse figures by color alone.

The address holds the trail, so you can reload it or send it to a friend. The keys 1 to 7 ask, and B and F step back and forward. To hold, press H, with or without Shift, and then the number. The page shows that it's waiting, for as long as you like. Escape ends the wait, and so does any change to the trail or your place on it. A number that's pressed after H changes its hold once, however long it stays down. Without H, it asks again each time that it repeats, except while the page is waiting.

Shortcuts go by the character that's typed, and not by where the key is. So the letters do nothing on a Russian layout, and on a US one Shift has to be let go before the number.

## The rules

- The *candidates*, or models "still in the running", are those that you haven't passed through, that are no worse on anything held, and that meet every limit. Requests go only to candidates, so they skip the models that you've passed through. Otherwise Lighter and Cheaper could bounce between the same two models. When there's none, the button says whether that's down to the catalog, your trail, or your holds, your limits or both.
- A hold tightens at each step. If a held price drops from $1,049 to $849, it's then held at $849.
- Stepping back restores the holds that you left that stop with, so a hold from later on doesn't prevent it. When a step in either direction lets go of any holds, a notice names them. The stops ahead are kept until you ask for something, or change a hold or a limit.
- Undo is offered for ten seconds after starting over or Clear everything, and after anything else that drops stops. It brings back exactly the trail that you had, and can itself be undone. Its notice compares the stop that you were on with the one that you return to, and names any holds that go, and then any limits that go or loosen. A request drops nothing if it finds no model, or makes the one stop ahead again just as it was. A lone model with no holds or limits doesn't count as a trail to lose, so replacing one offers no Undo.
- A bigger screen counts as better, since the brief gives a smaller one as a drawback.
- "Most similar" is by the weighted, squared, relative differences of the seven features. Each is first rounded down to thousandths of the two figures' sum, which decides a few near ties. A tie goes to the model that's first in the catalog.
- A tradeoff is one or two gains and one loss. It's common if at least two candidates make it, and at least half of those that have its gains. When they compete for a card, it goes to the one that the most candidates make beyond what chance would give.
- A card's count names its features, as in "152 of the 166 that are faster are also pricier". A card that leads to the same model as an earlier one says so, and names the first such card.
- The map's axes fit the candidates and all of the trail's stops, including those ahead, with round ticks that suit the range. A ruled-out model that's beyond them isn't drawn.
- Until you reload, the map keeps its axes, and the list keeps its search, sorting, hidden columns, rows per page and page, whichever is showing. The map's zoom and picked dot last only while it shows.
- The list goes back to its first page when the model shown, the holds or the limits change, even while the map is showing.
- The shown model's speed is good for "Browsing" below 70 pts, "Office work" below 150, and otherwise "Editing and games".
- A link that opens today must always open the same trail. Links have no checksum, so they can be written by hand, but `?trail=43.23` cut to `43.2` opens another laptop with no warning. So could any old link after a change to the catalog.

### Limits

- Price and weight can have an "at most", and battery, speed, memory and storage an "at least". The screen can have either or both. An equal figure meets a limit. A feature can have both a limit and a hold, and requests carry limits on unchanged.
- A figure is above 0 and below 10,000: kilograms to two decimals at most, hours or inches to one, or whole dollars, points or GB. A price may have a "$" and a thousands comma. Spaces around it are ignored, and ".9" is 0.9. Anything else is refused beside the field. A limit is always shown in the unit that it's typed in, so 1 TB is 1024 GB.
- Units aren't guessed, so a storage of 1 is 1 GB, and a weight of 900 is 900 kg. Whenever you confirm a figure that every model in the catalog meets, even one that's already set, it's accepted and a notice says that it rules nothing out. Only confirming a field gives that notice.
- Enter or Set confirms a field, and leaving it doesn't. An empty field removes the limit. Confirming what's already so changes nothing, and keeps the stops ahead.
- If the model shown meets a new limit, or you remove one, you stay at the stop. Otherwise you go to the most similar candidate that meets it. That's a new stop, labeled with the limit, and the one that you left keeps its old limits. If there's no such candidate, nothing changes, and you're told the tightest figure that would be accepted, which may be the shown model's own.
- Stepping restores that stop's own limits, and a notice names any that it removes or loosens.
- In the address, a limit is the feature, `max` or `min`, and the figure as it's typed, with `_` for the decimal point, since dots part the moves. `none` removes it. So `?trail=43.price-max-1200.screen-min-13_3.weight.price-max-none` sets two limits, asks for lighter, and removes the first at the second stop. Each does just what confirming it would, so it may make a stop.

### Ways out

- For these, a hold and its feature's limit count as one thing. The screen's hold goes with its "at least", and its "at most" stands alone.
- When holds or limits leave a button with no answer, take the better models that you haven't passed through. For each thing that's all that rules some of them out, the button offers the nearest figure among those. The offers are in the features' order, with the screen's "at least" first. If there are none, it says that more than one thing would have to give.
- Pressing one lets go of that hold, if any, and sets that limit to the figure, unless the limit there already allows it. That's one change, at this stop, and nothing else loosens. The request isn't made.

### Starting over

- Choosing a kind, or Surprise me, gives a trail of one stop, with no holds. It keeps all the limits of the stop that you were on, including any that a way out set, and no other stop's. The address has them, as in `?trail=121.price-max-1200`.
- A kind starts at its most typical model. If that breaks a limit, it starts at the model of that kind that's most similar to it and meets them all. Surprise me picks at random among the other models that meet them all. The old trail's holds and stops rule nothing out.
- If no model of that kind meets the limits, or no other model does for Surprise me, nothing changes, and a notice says why. No limit is dropped to make room, and no other kind is shown instead.
- Clear everything gives a first visit's trail, with no holds or limits. Like the rest of the menu, it leaves the map's and the list's own settings alone.
- The notice that offers Undo reads "Your trail was cleared. Your limits are kept." if any are, and otherwise "Your trail was cleared."

## What's proved

The proofs are about how each answer is worked out. That the page then keeps that answer and shows it is [only tested](#whats-only-tested). They also say nothing of a step that panics or never ends.

### The trail

These hold for every catalog and every trail. They don't cover starting over, Clear everything or Undo, which replace the whole trail, with its holds and limits. The first three are the brief's promises, which are stated in [promises.stet](site/src/promises.stet) with those about limits.

1. Asking for lighter gives a strictly lighter model whenever a candidate is lighter. Otherwise it answers that there's none, and changes nothing. The same goes for every other feature, for a trade, which gives all of its gains and its loss, and for picking a model.
2. A held feature never gets worse from one stop to the next. It stays held until you let it go, take its way out or step to another stop, which has its own model and holds.
3. Coming back to a stop gives the same model, holds and limits, and the same candidates in the same order. That lasts until you change a hold or a limit at that stop or an earlier one, or ask for something at an earlier one.
4. A request or a change of hold keeps the stops behind, and drops those ahead. You can step to any stop, and that changes none of them.
5. The candidates are exactly the models that you haven't passed through, that are no worse on anything held and that meet every limit, in the catalog's order.
6. A request goes to the most similar candidate that meets it, and a tie goes to the first. The measure of similarity itself is only tested.
7. A button's or a card's preview is of the model that you'd get, and has exactly the features that would get worse. A drawback is marked unavoidable just when every candidate with the same gains has it.
8. Each card has one or two gains and one loss, true counts, and a tradeoff that's common by the rule above. There are at most four, with the most common first, and no two have the same gains or the same loss. A common tradeoff is left out only if there are four cards, or one has its gains or its loss. Which ones win when they compete is only tested.
9. A button with no answer gives a true reason. It blames the catalog just when no model is better, and your trail only if every better model is on it. It blames holds, limits or both just when they rule out a better model that you haven't passed through, and it counts those models correctly.
10. The model shown and every candidate meet all of that stop's limits. A limit stays as you set it until you change it, take its way out or step to another stop.
11. Setting or removing a limit stays at the stop, makes a new one or changes nothing, as the rules above say. It never makes a held feature worse. The tightest figure that's worked out for a refusal would be accepted, as would any looser one, and no tighter one would.
12. A way out is found for each hold or limit that's all that rules out some better model, and for no other. It has the nearest figure among those models, and changes only its own hold and limit. The ways' order, and which hold goes with which limit, are only tested.
13. After a way out, the same model is shown and its button has an answer. No nearer figure would have let an answer in, and every model that was in the running still is.

### Notices, Undo and starting over

These are about the page's own code in [session.stet](site/src/session.stet) and [session/](site/src/session), and assume Stet's experimental model of a page. A *move* is a request, a step, a way out, or a change of hold or limit.

14. A move that a control sends is made once, unchanged, from your trail and with the whole catalog. If it succeeds, the address is rewritten. Only opening a link makes moves in any other way.
15. A move asks for Undo to be offered just when it drops or changes a stop ahead, so no move takes a model off the trail without that. Starting over and Clear everything ask for it just when they replace two stops or more, or one with a hold or a limit. Each hands Undo exactly the trail that you had.
16. A move gives a notice about holds just when one goes that you didn't let go of yourself. It gives one about limits just when one goes or loosens that you didn't change. A way out counts as your own change.
17. The new trail that's made for a kind or Surprise me has one stop, no holds, and exactly the limits of the stop that you were on. Its model meets them all. The one that's made for Clear everything has one stop, with no holds or limits.
18. A kind chooses its typical model if that meets the limits, and otherwise the most similar one of that kind that does. Surprise me chooses a model other than the one shown. Each comes up empty just when no such model meets the limits.
19. Bringing a trail back asks for a notice whenever the stop that you were on has a hold or a limit. Its words are made from just the holds that go, and the limits that go or loosen, between that stop and the one that you return to. The wording itself is only tested.

The compiler also checks that nothing but confirming a field uses the notice that a limit rules nothing out.

## What's only tested

- That the page keeps the trail that a move or starting over gives it, with its limits, and that a refused kind or Surprise me leaves your trail alone.
- That each control sends the right move, that the views give the rules the right values, and all that's drawn: the figures and their wording, the cards, the comparison, the map, the list, and the strong and weak points. Page tests read these back.
- That Undo is shown, brings the trail back and can itself be undone, and that nothing else in session.stet changes the trail.
- Which model is typical of each kind and of the catalog, and the notices about starting over.
- How a typed figure is read or refused, what a field then says, and what a speed is good for.
- Which holds and limits a step's notice names, every notice's wording, and which figures get the notice that they rule nothing out.
- The wait after H, and that a key press never both changes a hold and makes a request.
- The map's axes, the settings that the map and the list keep, and the list's return to its first page.
- What a screen reader is given for a drawback, and what's drawn in high contrast. [without_color.mjs](test/without_color.mjs) reads those from the built page in Chromium, since page tests can't force colors.
- That the catalog has 300 different ids and names, with believable figures that can all be typed as limits. A pick goes by its id.
- What the address says, that a link reads back as the same trail, and that it's refused if a move in it can't be read or made. A link is read by making its moves again, so it can't break the rules above. But one that's cut short may still be read, as another trail. Changing the catalog or the measure of similarity would change where old links lead, so a test pins where three links lead from each model.
- That nothing panics. An index, a sum or a figure's range is checked at run time wherever the compiler couldn't prove it safe.

[plain.tests](site/src/plain.tests) is a plain version of the trail, the cards, the ways out and starting over, which calls none of the real code. Every kind of move is compared with it from each of the 300 models, and so are random sequences of moves, and catalogs full of ties. [walks.tests](site/src/walks.tests) presses the page's own controls, and compares what's shown with the plain version after each press.

The page has been looked at only in Chromium, with high contrast emulated, and hasn't been tried with a screen reader.

## The code

The rules are the files at the top of site/src, apart from session.stet, which has the state, and app.stet, which lays out the views in site/src/views. The address, starting over and Undo are in site/src/session. Read laptop.stet, limits.stet, requests.stet and trail.stet first.

The page uses Stet's look, icons, data table, zoomable frame, tabs, menus, popovers, dialog, toasts and shortcuts. It keeps the wait after H itself, since the shortcuts' own sequences time out and can't be shown. It leaves out the combobox, since the list's search already finds a model by name, the range slider, since shoppers come with an exact figure to type, and tooltips, since what a request costs has to show without a pointer. The map is drawn by hand, as there's no part for charts.
