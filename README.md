# Like This but Lighter

A catalog of three hundred made-up laptops, which you browse by saying what's wrong with the one in front of you. It's a web page with no server, written in Stet. Stet's pages are experimental.

    stet run --watch    # serves the page, and needs Node 22.15 or later
    stet prove          # proves the claims
    stet test           # runs the tests, a few of them in Chromium
    stet release        # writes the site to site/dist

## Using it

- **Ask** for cheaper, lighter, longer battery life, a bigger screen, faster, more memory or more storage. Each button shows beforehand what you'd gain and give up. Here and on the cards, a drawback is drawn solid just when no candidate gives the gains without it.
- **Hold** a feature that you like, and it won't get worse.
- **Limit** a feature to a figure, such as a budget of $1,200. Unlike a hold, a limit stays where you put it.
- **Take a way out** when holds or limits leave a button with no answer, such as "Allow 8 GB of memory".
- **Make a trade.** Up to four cards show tradeoffs that are common among the remaining models, such as lighter with a smaller screen.
- **Step back** to any stop on the trail, or compare the stops side by side.
- **Start over** with another kind of laptop, or a surprise, and keep your limits. Clear everything drops them too.
- **See what's left** on a map or in a list, and go straight to any of those models. Where several share a dot, pressing it lets you choose among them.

The address holds the trail, so you can reload it or send it to a friend. The keys 1 to 7 ask, and B and F step back and forward. To hold, press H, with or without Shift, and then the number. The page shows that it's waiting, for as long as you like. Escape ends the wait, and so does any change to the trail or your place on it.

## The rules

- The *candidates*, or models "still in the running", are those that you haven't passed through, that are no worse on anything held, and that meet every limit. Requests go only to candidates, so they skip the models that you've passed through. Otherwise Lighter and Cheaper could bounce between the same two models. When there's none, the button says whether that's down to the catalog, your trail, or your holds, your limits or both.
- A hold tightens at each step. If a held price drops from $1,049 to $849, it's then held at $849.
- Stepping back restores the holds that you left that stop with, so a hold from later on doesn't prevent it. When a step in either direction lets go of any holds, a notice names them. The stops ahead are kept until you ask for something, or change a hold or a limit.
- Undo is offered for ten seconds after starting over or Clear everything, and after anything else that drops stops. It brings back exactly the trail that you had, and can itself be undone. A request drops nothing if it finds no model, or makes the one stop ahead again just as it was. A lone model with no holds or limits doesn't count as a trail to lose, so replacing one offers no Undo.
- A bigger screen counts as better, since the brief gives a smaller one as a drawback.
- "Most similar" is by the weighted, squared, relative differences of the seven features. A tie goes to the model that's first in the catalog.
- A tradeoff is one or two gains and one loss. It's common if at least two candidates make it, and at least half of those that have its gains. When they compete for a card, it goes to the one that the most candidates make beyond what chance would give.
- A card's count names its features, as in "152 of the 166 that are faster are also pricier". A card that leads to the same model as an earlier one says so, and names the first such card.
- The map's axes fit the candidates and all of the trail's stops, including those ahead, with round ticks that suit the range. A ruled-out model that's beyond them isn't drawn.
- The list goes back to its first page when the model shown, the holds or the limits change. It keeps its search and its sorting.
- The shown model's speed is good for "Browsing" below 70 pts, "Office work" below 150, and otherwise "Editing and games".
- A link that opens today must always open the same trail. Links have no checksum, so they can be written by hand, but `?trail=43.23` cut to `43.2` opens another laptop with no warning. So could any old link after a change to the catalog.

### Limits

- Price and weight can have an "at most", and battery, speed, memory and storage an "at least". The screen can have either or both. An equal figure meets a limit. A feature can have both a limit and a hold, and requests carry limits on unchanged.
- A figure is above 0 and below 10,000: kilograms to two decimals at most, hours or inches to one, or whole dollars, points or GB. A price may have a "$" and a thousands comma. Spaces around it are ignored, and ".9" is 0.9. Anything else is refused beside the field. A limit is always shown in the unit that it's typed in, so 1 TB is 1024 GB.
- Enter or Set confirms a field, and leaving it doesn't. An empty field removes the limit. Confirming what's already so changes nothing, and keeps the stops ahead.
- If the model shown meets a new limit, or you remove one, you stay at the stop. Otherwise you go to the most similar candidate that meets it. That's a new stop, labeled with the limit, and the one that you left keeps its old limits. If there's no such candidate, nothing changes, and you're told the tightest figure that would be accepted, which may be the shown model's own.
- Stepping restores that stop's own limits, and a notice names any that it removes or loosens.
- In the address, a limit is the feature, `max` or `min`, and the figure as it's typed, with `_` for the decimal point, since dots part the moves. `none` removes it. So `?trail=43.price-max-1200.screen-min-13_3.weight.price-max-none` sets two limits, asks for lighter, and removes the first at the second stop. Each does just what confirming it would, so it may make a stop.

### Ways out

- For these, a hold and its feature's limit count as one thing. The screen's hold goes with its "at least", and its "at most" stands alone.
- When holds or limits leave a button with no answer, take the better models that you haven't passed through. For each thing that's all that rules some of them out, the button offers the nearest figure among those. The offers are in the features' order, with the screen's "at least" first. If there are none, it says that more than one thing would have to give.
- Pressing one lets go of that hold, if any, and sets that limit to the figure, unless the limit there already allows it. That's one change, at this stop, and nothing else loosens. The request isn't made.

### Starting over

- Choosing a kind, or Surprise me, gives a trail of one stop, with no holds. It keeps all the limits of the stop that you were on, including any that a way out set, and no other stop's. The address has them, as in `?trail=121.price-max-1200`.
- A kind starts at its most typical model. If that breaks a limit, it starts at the model of that kind that's most similar to it and meets them all. Surprise me picks at random among the other models that meet them all. The old trail's holds and stops rule nothing out.
- If no model of that kind meets the limits, or no other model does for Surprise me, nothing changes, and a notice says why. No limit is dropped to make room, and no other kind is shown instead.
- Clear everything gives a first visit's trail, with no holds or limits. Like the rest of the menu, it leaves the map's and the list's own settings alone.
- Undo's notice reads "Your trail was cleared. Your limits are kept." if any are, and otherwise "Your trail was cleared."

## What's proved

These hold for every catalog and every trail, for calls that return. A trail can be changed only by `Trail.make`, which is what the page calls, and 1 to 4 and 10 to 13 are about that. The first three are the brief's. They and the promises about limits are stated in [promises.stet](site/src/promises.stet).

1. Asking for lighter gives a strictly lighter model whenever a candidate is lighter. Otherwise it answers that there's none, and changes nothing. The same goes for every other feature. Likewise a trade gives a model with all of its gains and its loss, and picking a model goes to that one, whenever a candidate fits.
2. A feature is no worse at the end of any stretch of the trail along which it was held. It stays held whatever you ask for, whichever limits you set, and whichever other holds you change or give up by a way out. Stepping to another stop isn't covered, since that brings back the stop's own model and holds.
3. Coming back to a stop gives the same model, the same holds and limits, and the same candidates in the same order. That's so whatever you did in between, unless you asked for something or changed a hold or a limit at an earlier stop, or changed one at that stop.
4. A request or a change of hold keeps the stops behind, and drops those ahead. You can step to any stop, and that changes none of them. A new trail has one stop and no holds. It has no limits either, unless it's made by starting over, when it has just those of the stop that was left.
5. The candidates are exactly the models that you haven't passed through, that are no worse on anything held and that meet every limit, in the catalog's order.
6. No candidate that meets a request is more similar than the one chosen, and a tie goes to the first. The measure of similarity itself is only tested.
7. An offer names the model that its request leads to, and exactly the features that would get worse. One is marked unavoidable just when every candidate that has the request's gains is worse on it, whether or not that candidate has a trade's loss.
8. Each card has one or two gains and one loss, and its two counts are true of the candidates. At least two of them make it, and at least half of those that have its gains. There are at most four cards, with the most common first, and no two have the same gains or the same loss. A common tradeoff is left out only if there are four cards, or one has the same gains or loss. So there's a card whenever any tradeoff is common. Which ones win when they compete is only tested.
9. "Nothing in the catalog beats it" is the reason given just when that's so, and the trail is blamed only if every better model is on it. When holds or limits are blamed, the count is that of the better models, not yet passed through, that they rule out. Holds are named just when they rule out one of those, and so are limits.
10. The model shown and every candidate meet all of that stop's limits, however you got there. A limit stays as you set it until you change it, take its way out or step to another stop.
11. Setting or removing a limit stays at the stop, makes a new one or changes nothing, just as the rules above say. A figure is accepted just when it's no tighter than the one that's worked out for a refusal, and it never makes a held feature worse.
12. At a dead end, a way out is found for just those holds and limits that are all that rules out some better model, with the nearest figure among those models. Taking one changes only its own hold and limit, as the rules say. Their order, and which hold goes with which limit, are only tested.
13. After a way out, the same model is shown, its request has an answer, and no answer is nearer than its figure. Every model that was in the running still is.

These are proved of the page's own code in [session.stet](site/src/session.stet), assuming Stet's experimental model of a page.

14. `make`, which the controls call, makes just the move that it's sent, once, from the page's trail and with the whole catalog. It rewrites the address if the move is made. Some controls call it through `step_by` or `make_and_show`, which pass on just their move. Only `make` and the reading of a link can make a move.
15. `make` calls for an Undo just when a stop ahead isn't left as it was, and no model leaves the trail without one. Start over, Clear everything and Undo call for one just when they replace two stops or more, or one with a hold or a limit. Each is given exactly the trail that you had.
16. `make` shows its notice about holds just when one goes that you didn't let go of yourself, and its notice about limits just when one that you didn't change goes or loosens. A way out counts as your own change to its hold and limit.
17. Choosing a kind or Surprise me either leaves the trail alone, or replaces it with one that has one stop, no holds, and exactly the limits of the stop that you were on. Its model meets them all. Clear everything replaces it with the catalog's most typical model, and no holds or limits.
18. A kind goes to the typical model that it's given if that meets the limits, and otherwise to a most similar one of that kind that does. Surprise me goes to another model. Each is refused just when there's no such model.

The proofs stop there. None says which move a control sends, that the page keeps the trail that results from a move, what the address or a notice then says, that an Undo that's called for is shown and works, which values a view passes to the rules, or what it draws.

## What's only tested

- That each control makes the right move, and all that's drawn: the figures and their wording, the cards, the comparison, the map, the list, and the strong and weak points. Page tests read these back.
- That Undo is shown and brings the trail back, which model is typical of each kind and of the catalog, and the notices about starting over.
- How a typed figure is read or refused, what a field then says, and what a speed is good for.
- Which holds and limits a notice names, the wait after H, the map's axes, and the list's return to its first page.
- That the catalog has 300 different ids and names, with believable figures that can all be typed as limits. A pick goes by its id.
- That a link reads back as the same trail, and is refused if a move in it can't be read or made. A link is read by making its moves again, so it can't break the rules above. But one that's cut short may still be read, as another trail. Changing the catalog or the measure of similarity would change where old links lead, so a test pins where three links lead from each model.
- That nothing panics. An index, a sum or a figure's range is checked at run time wherever the compiler couldn't prove it safe.

[plain.tests](site/src/plain.tests) is a plain version of the trail, the cards, the ways out and starting over, which calls none of the real code. Every kind of move is compared with it from each of the 300 models, and so are random sequences of moves, and catalogs full of ties. [walks.tests](site/src/walks.tests) presses the page's own controls, and compares what's shown with the plain version after each press.

The page has been looked at only in Chromium, and hasn't been tried with a screen reader.

## The code

The rules are the files at the top of site/src, apart from session.stet, which has the state, and app.stet, which lays out the views in site/src/views. Read laptop.stet, limits.stet, requests.stet and trail.stet first.

The page uses Stet's look, icons, data table, zoomable frame, tabs, menus, popovers, dialog, toasts and shortcuts. It keeps the wait after H itself, since the shortcuts' own sequences time out and can't be shown. It leaves out the combobox, since the list's search already finds a model by name, the range slider, since shoppers come with an exact figure to type, and tooltips, since what a request costs has to show without a pointer. The map is drawn by hand, as there's no part for charts.
