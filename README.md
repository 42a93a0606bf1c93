# The Marriage of Two Islands

Two floating kingdoms are drifting together. Negotiate their wedding contract, and then watch forty years of storms and births test every clause that you traded away or left vague.

It's a page of HTML and SVG, written in Stet, whose pages are experimental. Run `stet run --watch`, and open the address that it prints.

## How to play

1. **Bargain.** You speak for Larkmoor. Each of six articles can go your way, go Brume's way, be halved, be vague or be left out. You know what your Queen cares about, and have twelve proposals, for the whole game, in which to learn what Brume's envoy does. A package that she accepts becomes her standing offer. One that she refuses gets a counteroffer, which replaces it, and a hint, which the minutes keep. Stand firm on an article or two, and her counteroffer looks elsewhere.
2. **Sign** her standing offer whenever you like, or tear it up and marry with no contract. Vague words please both sides, since each expects them to be read its own way.
3. **Live with it.** Up to eighteen events put the contract to work. Accommodations strengthen the bond between the islands, and quarrels weaken it. At zero, they undock.
4. **Bargain again** at the anniversaries of years 13 and 26, with the exchanges that you saved. A codicil changes the terms for the years to come.
5. **Open the album,** which also has the envoy's secret orders and your proposals, so that you can check every answer she gave.

A betrothal's number decides the Queen, the envoy and the weather, so you can try one again or give it to a friend. The browser keeps one game, which its tabs share.

## Limits

- When she can't afford both marked articles, she keeps the one that costs her less, and says so. In betrothal 7, Mostly ours and We get sun cost her 40 on their own, and she may concede 32.
- A new betrothal replaces a save that can't be read, without asking.
- A browser that crashes may forget the last moves, even a signing.

## The rules it keeps

The rules are in `site/src/rules`, which has no vars or views. These are **proved**, within the limits that follow the tables.

| The envoy | Where |
|-|-|
| A game meets its own betrothal's envoy and weather. She hears your saved proposals in order, each with the marks that were saved with it. | `game.stet` |
| Her priorities never change. She says yes exactly when the sum in her secret orders allows a package. | `talks.stet`, `envoy.stet` |
| Her yes or no, her reaction and her hint depend on the package alone, and never on its marks or on when you propose it. | `talks.stet` |
| She never rejects her standing offer, or one that she made in an earlier exchange. After a yes, her standing offer is your proposal, and after a no, it's her counteroffer. | `talks.stet` |
| Every refusal has a hint, no acceptance has one, and later exchanges don't change it. It names the article on which she can't bear vague words, if you left that vague, and otherwise one that cost her most. | `talks.stet`, `envoy.stet` |
| Giving her an article never turns a yes into a no, and a package that costs her less never gets a worse reaction. | `envoy.stet` |
| She answers twelve proposals, and no more. She always finds an offer or a counteroffer that she would accept. | `talks.stet`, `counteroffer.stet` |
| While exchanges are left, you can propose any draft except her standing offer and those that she has refused. Marks make no difference to that. | `game.stet` |

| The marks | Where |
|-|-|
| Her answer leaves the marked articles as you proposed them, unless she would reject every package that did. Even then she leaves the one that costs her less, so a lone mark always holds. How she chooses among the other articles is only tested. | `counteroffer.stet`, `talks.stet`, `betrothal.stet` |
| You can mark any two articles, but not a third. Marking or releasing one changes no other mark, spends no exchange, and changes no earlier answer and nothing that's signed. | `marks.stet`, `game.stet`, `moves.stet` |
| Nothing is marked when a betrothal begins, or when you send for the envoy. Otherwise a mark stays until you release it or leave the betrothal. | `game.stet`, `moves.stet` |

| Signing, and the anniversaries | Where |
|-|-|
| Whatever you sign is her standing offer, and isn't the contract already in force. | `moves.stet` |
| Only signing makes a contract, so an elopement has none until you sign one. A signed contract counts even if every article is left out. | `moves.stet` |
| Once the wedding or an anniversary is settled, what was or wasn't signed there never changes, unless you throw the whole game away. | `game.stet`, `moves.stet` |
| What's signed at an anniversary changes no earlier event's citation, readings, outcome or bond. | `marriage.stet` |
| Sending for the envoy starts your draft as the terms in force, and leaves the talks as they were. After the wedding, nothing can be proposed unless she's there. | `game.stet` |
| No page after an unsettled anniversary can be open. Unless you agree to skip them, you can settle only the anniversary that you're looking at, and can't reach the album while one is left. | `game.stet`, `moves.stet` |
| Pages turn one at a time, forward or back. Turning past the last opens the album. | `game.stet` |

| The marriage | Where |
|-|-|
| Each dispute cites, word for word, the clause on its topic that's in force in its year. Only a clause that was left out or struck out has nothing to cite. | `marriage.stet`, `dispute.stet`, `versions.stet`, `wording.stet` |
| A dispute records the codicil that last changed its clause, if any. A first contract doesn't count as a codicil. | `dispute.stet`, `versions.stet` |
| Each one-sided clause has the phrase that gives the advantage to the realm that won it, such as "Larkmoor’s pilot shall set the course". | `wording.stet` |
| A dispute has two different readings exactly when its clause is vague or missing. On the moorings, each realm's reading names only the other realm. That each clause and age gets its own pair is only tested. | `marriage.stet`, `dispute.stet`, `readings.stet` |
| Under a plain clause, a dispute goes the way that was agreed, and its story ends that way. | `marriage.stet`, `dispute.stet` |
| Equal shares never cause a quarrel. Every quarrel weakens the bond, and nothing else does. The bond moves by just the amount on each page, which is zero only if the bond is full. | `marriage.stet` |
| Only an undocking cuts the story short, and it can't come before the sixth event. | `marriage.stet` |
| The Queen's favor for a whole marriage is the average, rounded down, of her favor in its three ages, which begin at the wedding, in year 13 and in year 26. | `queen.stet` |
| Every betrothal has a best plain bargain: of the plain contracts that the envoy accepts, none wins more favor. It delights the Queen, since her hopes are set by it. A marriage counts as the best bargain exactly when it had one that good in all three ages. | `betrothal.stet`, `queen.stet` |

| The save | Where |
|-|-|
| A move changes nothing if another tab has changed the betrothal, the draft, the marks, the proposals, the wedding or an anniversary, and this tab hasn't caught up. | `moves.stet` |
| A move drops a betrothal or a proposal, tears up an offer or undoes a wedding only after you've said yes to a question that says what will be lost. A save that can't be read counts as no game, so a new betrothal replaces it without asking. | `moves.stet`, `site/src/app.stet` |

**Where the proofs stop:**

- They can't read English. They say which text is used, and not what it means.
- They say nothing of what the page draws, or of which game, age or terms it asks the rules about.
- They cover each rule, but not all the steps that lead to it. These are only tested:
  - that each button makes the right move, and that the move applies the right rule
  - that a proposal is saved with the draft and the marks that you had chosen
  - that you can sign a codicil whenever her offer differs from the contract in force
  - which page is open, where the anniversaries fall among the events, and whether one is open or still to come
- They take it that drawing a betrothal and its weather finishes, and say nothing of a call that panics.
- The rule about asking first rests on Stet's experimental model of a page. It's proved that only the one-line function `make_and_save` saves, but not that it saves nothing except the move.

These are **only tested, in every case:**

- That all 26 stories test their own articles and go the way that their clauses say, and that all 72 readings differ, and argue their own realm's side. Each is checked by a key phrase, and a new story fails until it has one. So are the envoy's remarks and the epitaphs. The rest of that prose was only read.
- That each of the 24 clauses has the exact words that its button promises, on the parchment, in the deed and in the album.
- That each of the 9,999 betrothals can be drawn, that the six events before, between and after its anniversaries each cover all six articles, and that its best plain bargain lasts the forty years.
- That in none of the 9,999 elopements do the stories, the readings or the verdict tell of a contract. That goes by a list of telltale words.
- That each number keeps the realms and the weather that it had in the first version, by a checksum.

These are **only tested, on examples or generated games:**

- That the page shows what the rules worked out: the stories, the figures, the chart and the pictures. Most of those tests play betrothal 7. In three others, the events are read back, and the envoy's answers are worked out again from her published papers. So are those of six generated talks.
- The ledgers and their figures on the parchment, the Queen's favor after an undocking, and that the earlier screens and pictures look the same after a signing.
- That the resumed talks answer as unbroken ones would, in 80 games of random moves.
- Saving, opening an older save, two tabs at once, fitting a phone, marking by keyboard, opening each screen at its top, and that no tooltip is for the mouse alone.
- That each kind of move, made in a stale tab, leaves the save as it was. So does a no to each question.
- That each dialog keeps its words whatever another tab does, and hands the rules the game that it opened on. That you sign the very words that you read rests on this test.
- That each screen from the wedding on tells of a contract exactly when one was signed, by the same telltale words. That includes an anniversary's talks, apart from the terms that are being drafted.
- That a saved game replays to the same talks, and that her answers, hints and counteroffers and the bond haven't changed, by checksums over sample talks in every betrothal. Those with nothing marked date from before there were marks, and show that she still answers as she did.
- Which unmarked articles she takes, against a plain model in every betrothal. Also that the minutes name each exchange's marks, and that she and they say when she couldn't afford both.
- That she speaks the hint that's recorded, and that the minutes show the one that she spoke.
- That in Chromium's two contrast themes, the words on each screen can be read, each kind of shape shows, and shapes or buttons that differ only by color still look different. Page tests can't turn those themes on, so `test/contrast_themes.mjs` drives the browser and reads its pixels.
- That Tab and Shift+Tab keep the focus in sight, in five windows from 320 by 150 to a laptop's, and that each term and mark can be pressed in the smallest.
- That each package in the minutes gives its own terms in words, by mouse, touch or keyboard, and that reading it leaves the save as it was.
- That the page shows the exchanges left, and says when the bond is full.
- The sums behind the Queen's favor, and how far each dispute moves the bond. That's compared with a plain model, along with who wins each quarrel.

These are **checked at run time:** a betrothal number that's out of range is refused, whether it's typed or saved. A save's proposals after the twelfth are ignored, and a place past the last page, or past an unsettled anniversary, is taken as that page. A save isn't read if its settlements don't fit its stage or its proposals, or if it has three marks at once. Any index or sum that the compiler couldn't prove safe has a guard.

## What the owner has settled

These must always hold. The lists above say how far each is proved or tested.

- Only her standing offer can be signed. The twelfth proposal is meant to be a gamble, and the page warns of it.
- What you sign is the offer that you were shown when you opened the dialog.
- The envoy answers twelve proposals at most in a whole game, all by the same priorities.
- Nothing that you do at an anniversary changes an earlier page, or anything that you signed before.
- Each dispute cites the clause in force in its year, and has rival readings exactly when that's vague or missing.
- A signed contract must outlast later versions of the page, and a saved game reopens with the same answers, contract, codicils, events and bond. A save doesn't hold the terms, so the draws and her counteroffers in the twelve exchanges are fixed for good. Keep the tests in `rules/game/saves.tests` that pin them.
- With nothing marked, she answers exactly as she did before there were marks.
- A mark never changes her yes or no, her manner or her hint.
- Marking or releasing never changes an answer that she has already given, or anything that you've signed.
- A page tells of a signed contract exactly when you had signed one by then. Until you do, an elopement has its own words at the wedding, at each dispute and anniversary, in the finale and in the keepsakes, and has no deed. Its events, readings, bond, ending and Queen's mood are then those of a contract with all six articles left out. If you sign such a contract, it's still told as one.
- The minutes give each refusal the hint that she spoke then, and it never changes. It shows without hovering, and tells nothing that she didn't say. An acceptance has none.
- The number of exchanges left shows throughout the talks, as well as any advice.
- An accommodation that adds nothing says that the bond is full.
- Reading the minutes never changes your draft, your marks or anything else that's saved.
- A move that's refused as stale changes nothing.
- Each of the four questions that throw something away says what will be lost, and a no changes nothing. "New betrothal" names a contract only if you've signed one.

## Standing firm

- **The marks.** Each article on the parchment has a "Stand firm" mark, before the wedding and at the anniversaries. Two at most can be marked, and the others then say why they can't be. Marking and releasing cost no exchange.
- **A mark stays on its article** when you change the term, propose, copy a package to your draft or reload. Nothing is marked when a betrothal begins, or when you send for the envoy.
- **Her counteroffer** leaves the marked articles as you proposed them, and doesn't blur them either. She takes what she needs from the others, choosing among them as she does with no marks. If that leaves her less in reserve than she'd like, she takes all the others and makes do.
- **If the two marked articles alone cost more than she may concede,** no offer of hers can leave both. She keeps the one that costs her less, and amends the other. She says so, and so do the minutes.
- **A package that she has refused** can't be proposed again, however it's marked.
- **The minutes** name the articles that were marked in each exchange, even one that she accepted.
- **Saves.** Each proposal is saved with the marks that it had. An older save has none. An earlier version of the page can't read a newer save, and shows the title screen.

## The anniversaries

- **The pages.** Years 13 and 26 each have a page between the events, unless the islands have undocked. It shows the terms in force, and a ledger of each article's net change to the bond so far. You send for the envoy, or let things stand.
- **The talks resume.** The twelve exchanges last a lifetime. Her priorities, standing offer, minutes and exchange numbers carry on, and she answers as she would have before the wedding. Your draft starts as the terms in force, and the parchment shows each article's figure from the ledger. You can sign her standing offer, even with no exchanges left, unless it's the contract in force. Or you can still let things stand, and spent exchanges stay spent.
- **Settling.** Signing, or letting things stand, settles an anniversary for good. Back shows what was decided. Neither turning pages nor Play passes an unsettled one. While one is unsettled or still to come, "Skip to the album" asks first, and a yes lets them stand. It doesn't ask about one that the islands won't reach.
- **A codicil** governs later events only. Signing doesn't move the bond, and earlier quarrels still count against their article. A dispute names the codicil that last changed its clause. A clause that's struck out is told as that, and counts as left out. Each picture shows the terms of its own year.
- **After an elopement,** she brings a copy of the offer that you tore up. What you sign then is a first contract, and not a codicil. The keepsakes have both confetti and deed.
- **The Queen** judges the whole marriage, by the average, rounded down, of her favor for the terms in force from the wedding, from year 13 and from year 26. After an undocking, the last terms count for what's left. At an anniversary, each favor and mood is what she'd end with if those terms lasted.
- **The album** has the anniversaries in their places, and the final ledger. They aren't accommodations or quarrels. The deed stays as first signed, followed by each codicil's year and changed clauses. Her secrets say when each proposal was made, and what each signed version cost her. The dashed line is still the best plain bargain, never amended. "You found the best bargain" needs such a bargain in force throughout, though a codicil may swap it for one that ties with it.
- **Readings.** Each article's first, second and third events have their own pairs of rival readings.
- **Saves.** A reload keeps all this, even in mid-talks. An older save reopens on the same event, or album, with the same figures, and the anniversaries behind it were let stand.

## Seeing and reaching everything

- **In a contrast theme,** dark or light, every screen tells all that it does in the usual colors. Only the pictures keep their own. In the minutes, an article's tile is then solid if it goes your way, partly filled if it's halved, hollow if it goes Brume's way, round if it's vague, and bare if it's left out.
- **On the parchment,** an article that's left out reads "(The draft says nothing of this.)", whatever has been signed.
- **The minutes** show each package as six tiles, beside its marks and its hint. Press one to read it in words, article by article. Only the "Copy to draft" button there replaces your draft, and it leaves your marks.
- **In a window down to 320 by 150,** every term, mark and button can be seen and pressed, and nothing hides the focus. The parchment's footer stays in view if the window is at least 384 pixels high, at the usual size of text, and otherwise scrolls with the page.

## Where the brief was silent

- Besides altitude, rain, inheritance and shadow, there are articles on the moorings and the helm, which leave more to trade.
- Signing doesn't use up an exchange. The page won't spend one on her standing offer, or on a package that she has already refused.
- A plain clause can still cause a quarrel, if it takes something that the loser cares about. That quarrel has no rival readings.
- A settled anniversary stays open until you turn the page. Play waits at an unsettled one, and goes on if you let things stand there. Sending for the envoy turns Play off.
- If another tab changes the game while a question or "Read it before you sign" is open, or while this tab is frozen, your yes, your signing or your next move isn't carried out. Until you answer, the dialog stays as it was. The page then says so, and shows the game as it now is. Turning pages doesn't count as a change.

## Stet's parts

The page uses the starter's look, icons, the dialog, tabs, toasts and tooltips widgets, and extra/data_table for the ledgers and the envoy's papers. It leaves out:

- **extra/data_table, for the minutes,** which are a short log of buttons whose order must stay as it is.
- **widgets/menus' popover, for reading a package,** since the tap that dismissed it could land on a term and change the draft. It's a dialog instead.
- **extra/diff_view,** since a counteroffer swaps whole clauses, and a diff of their words would only be noise.
- **widgets/toasts, for the envoy's answer,** which has to stay on the screen.
- **widgets/shortcuts,** since each screen has only a few buttons, and Enter already turns the page.

The drawings are in `site/src/art`, and the screens in `bargaining`, `married` and `album` beside it.
