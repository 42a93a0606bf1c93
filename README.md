# The Marriage of Two Islands

Two floating kingdoms are drifting together. Negotiate their wedding contract, and then watch forty years of storms and births test every clause that you traded away or left vague.

It's a page of HTML and SVG, written in Stet, whose pages are experimental. Run `stet run --watch`, and open the address that it prints.

## How to play

1. **Bargain.** You speak for Larkmoor. Each of six articles can go your way, go Brume's way, be halved, be vague or be left out. You know what your Queen cares about, and have twelve proposals in which to learn what Brume's envoy does. A package that she accepts becomes her standing offer. One that she refuses gets a counteroffer, which replaces it.
2. **Sign** her standing offer whenever you like, or tear it up and marry with no contract. Vague words please both sides, since each expects them to be read its own way.
3. **Live with it.** Up to eighteen events put the contract to work. Accommodations strengthen the bond between the islands, and quarrels weaken it. At zero, they undock.
4. **Open the album,** which also has the envoy's secret orders, so that you can check every answer she gave.

A betrothal's number decides the Queen, the envoy and the weather, so you can try one again or give it to a friend. The browser keeps one game, which its tabs share.

## The rules it keeps

The rules are in `site/src/rules`, which has no vars or views. These are **proved**, for every call that returns:

| Rule | Where |
|-|-|
| The envoy's priorities never change during the talks. She says yes exactly when they allow a package, so the same package always gets the same yes or no. | `talks.stet` |
| She never rejects her standing offer, or one that she made in an earlier exchange. | `talks.stet` |
| Giving her an article never turns a yes into a no. | `envoy.stet` |
| She answers twelve proposals, and no more. | `talks.stet` |
| The marriage is lived under her standing offer, unless you tore it up. After the wedding, proposing or signing again changes nothing. | `game.stet` |
| Each dispute cites the signed clause on its topic, word for word. Only a clause that was left out has nothing to cite. | `marriage.stet`, `dispute.stet`, `wording.stet` |
| A dispute has rival readings exactly when its clause is vague or missing. Under a plain clause, it goes the way that was agreed. | `marriage.stet`, `dispute.stet` |
| Only an undocking cuts the story short, and it can't come before the sixth event. | `marriage.stet` |
| Every betrothal has a contract that the envoy accepts and that delights the Queen, since her hopes are set by one. | `betrothal.stet` |

These are **only tested**:

- That the page shows what the rules worked out: the quotations, the figures, the chart and the pictures. So are saving, two tabs at once, and fitting a phone.
- That a saved game replays to the same talks, and that each term has the right words. The parchment and the disputes get those words from one table.
- That the envoy always finds a counteroffer, and that her hints are true.
- That the first six events cover all six articles, so that even the shortest marriage tests each one.
- The sums behind her costs, the Queen's favor and the bond.
- That the "best plain bargain" is plain, is the best, and lasts the forty years in all 9,999 betrothals.

That each story's prose agrees with its clause was checked by reading, and is tested for just a few of them.

## Where the brief was silent

- Besides altitude, rain, inheritance and shadow, there are articles on the moorings and the helm, which leave more to trade.
- Signing doesn't use up an exchange. The page won't spend one on her standing offer, or on a package that she has already refused.
- A plain clause can still cause a quarrel, if it takes something that the loser cares about. That quarrel has no rival readings.

## Stet's parts

The page uses the starter's look, icons, the dialog, tabs and tooltips widgets, and extra/data_table for the envoy's papers. It leaves out:

- **extra/data_table, for the minutes,** which are a short log of buttons whose order must stay as it is.
- **extra/diff_view,** since a counteroffer swaps whole clauses, and a diff of their words would only be noise.
- **widgets/toasts,** since the envoy's answer has to stay on the screen.
- **widgets/shortcuts,** since each screen has only a few buttons, and Enter already turns the page.

The drawings are in `site/src/art`, and the screens in `bargaining`, `married` and `album` beside it.
