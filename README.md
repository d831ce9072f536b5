# Like This but Lighter

A catalog of three hundred made-up laptops, which you browse by saying what's wrong with the one in front of you. It's a web page with no server, written in Stet. Stet's pages are experimental.

    stet run --watch    # serves the page, and needs Node 22.15 or later
    stet prove          # proves the claims
    stet test           # runs the tests, a few of them in Chromium
    stet release        # writes the site to site/dist

## Using it

- **Ask** for cheaper, lighter, longer battery life, a bigger screen, faster, more memory or more storage. Each button shows beforehand what you'd gain and give up. A drawback is drawn solid if no match avoids it.
- **Hold** a feature that you like, and it won't get worse.
- **Make a trade.** Up to four cards show tradeoffs that are common among the remaining models, such as lighter with a smaller screen.
- **Step back** to any stop on the trail, or compare the stops side by side.
- **See what's left** on a map or in a list, and go straight to any of those models.

The address holds the trail, so you can reload it or send it to a friend. The keys 1 to 7 ask, H and then a number holds, and B and F step back and forward.

## How the brief was read

- The *candidates*, or models "still in the running", are those that you haven't passed through and that are no worse on anything held. Requests go only to candidates, since otherwise Lighter and Cheaper could bounce between the same two models. When there's none, the button says whether that's down to the catalog, your holds or your trail.
- A hold applies to every step. If a held price drops from $1,049 to $849, the limit is then $849.
- Stepping back restores the holds that you left that stop with, so a hold from later on doesn't prevent it. The stops ahead are kept until you ask for something or change a hold. Starting over clears both trail and holds.
- A bigger screen counts as better, since the brief gives a smaller one as a drawback.
- "Most similar" is by the weighted, squared, relative differences of the seven features. A tie goes to the model that's first in the catalog.
- A tradeoff is one or two gains and one loss. It's common if at least two candidates make it, and at least half of those that have its gains.

## What's proved

These hold for every catalog and every trail, for calls that return. The first three are the brief's, and are stated in [promises.stet](site/src/promises.stet).

1. Asking for lighter gives a strictly lighter model whenever a candidate is lighter. Otherwise it answers that there's none, and changes nothing. The same goes for every other feature.
2. A feature is no worse at the end of any stretch of the trail along which it was held. A request carries the holds on to the next stop, and changing one hold leaves the others alone.
3. After leaving a stop by a request, and doing anything further along the trail, stepping back gives the same model, the same holds and the same candidates in the same order.
4. No candidate that meets a request is more similar than the one chosen. The measure of similarity itself is only tested.
5. An offer names the model that its request leads to, and exactly the features that would get worse. One is marked unavoidable just when every matching candidate is worse on it.
6. A tradeoff's two counts are true of the candidates, and at least two of them make it. Which tradeoffs get shown is only tested.
7. "Nothing in the catalog beats it" is the reason given just when that's so, and the trail is blamed only if every better model is on it. The count of models that holds rule out is only tested.

## What's only tested

- All that's drawn: the figures and their wording, the cards, the comparison, the map, the list, and the strong and weak points. Page tests read these back, and check that each control makes the right move.
- That the catalog has 300 different names with believable figures.
- That a link reads back as the same trail, and a damaged one is refused. A link is read by making its moves again, so it can't break the rules above. Changing the catalog or the measure of similarity changes where old links lead.

Random sequences of presses are also compared with a plain version of the trail. The page has been looked at only in Chromium, and hasn't been tried with a screen reader.

## The code

The rules are the files at the top of site/src, apart from session.stet, which has the state, and app.stet, which lays out the views in site/src/views. Read laptop.stet, requests.stet and trail.stet first.

The page uses Stet's look, icons, data table, zoomable frame, tabs, menus, dialog, toasts and shortcuts. It leaves out the combobox, since the list's search already finds a model by name, and tooltips, since what a request costs has to show without a pointer. The map is drawn by hand, as there's no part for charts.
