# The Marriage of Two Islands

Two floating kingdoms, Larkmoor and Brume, are drifting together. You speak for the Queen of Larkmoor, and negotiate their wedding contract with Brume's envoy, whose priorities are secret. Then you watch forty years of storms and births test every clause that you traded away or left vague. The aim is to please your Queen and still keep the islands together.

The game is a web page of HTML and SVG, written in Stet, whose pages are experimental. To start it, run `stet run --watch`, and open the address that it prints.

## How to play

A game is called a **betrothal**. Its number decides what the Queen and the envoy want, and what the years will bring, so you can try one again or give it to a friend.

**First you bargain** over six **articles**, which are altitude, rain, inheritance, shadow, moorings and helm. Each article takes one of five **terms**. It can go your way, be halved or go Brume's way, and those three terms are **plain**. It can also be vague, or be left out. A term's full words are its **clause**.

A **package** is a term for each article, and your **draft** is the package that you are editing on the parchment. A meter shows how much **favor** it would win from your Queen, and whether her **mood** would be displeased, content or delighted. Proposing your draft spends one of your twelve **exchanges**. If the envoy refuses, she gives a **hint** as to why, and answers with a package of her own, which is her **counteroffer**. You can put a **mark** on an article, with "Stand firm", to have her leave it alone. The **minutes** record each exchange.

**Then you marry.** The envoy always has a **standing offer**, which is a package that she will sign. Signing it makes it the **contract**. If you tear it up and marry with no contract, that is an **elopement**.

**Then you live with it,** a page at a time. Each of up to eighteen **events** brings a dispute about one article. It ends in an **accommodation** or a **quarrel**, which moves the **bond** between the islands. At the **anniversaries** of years 13 and 26, you can send for the envoy and bargain again. What you sign there to amend a contract is a **codicil**, and the latest terms that you signed are **in force**. The wedding and the anniversaries each open one of the marriage's three **ages**. The game ends with the **album**, which tells the whole story and gives away the envoy's secrets.

### A short game

1. Enter betrothal 7, and press "Receive the envoy". Your draft halves everything, which wins 42 favor and would leave your Queen displeased.
2. Press "Propose these terms". The envoy refuses, and says, "What you ask on the rain pains me most." Her counteroffer takes the rain and the helm.
3. Give her those two and the heirs, and take the rest. Choose We ride high, Mostly theirs, Their heirs, We get sun, They pay and They steer. That wins 52 favor, which would delight your Queen. Propose it, and the answer is "Accepted, just".
4. Press "Sign her offer" and "Sign and seal", and turn the pages. In year 8, "The New Spires" brings a quarrel over the shadow, which costs the bond 5.
5. In year 13, the bond stands at 65, and you have 10 exchanges left. Press "Send for the envoy", change the shadow to Swap at noon, and propose that. She accepts gladly, so sign it as before.
6. Press "Skip to the album" and "Let them stand". The ending is "One Country", with 15 accommodations, 3 quarrels and a bond of 78. Your Queen is content, and a very good pear is named after you.

## The rules

A rule that ends in *(Proved.)* is proved, as far as [Checks](#checks) explains. Every other rule is only tested.

### The envoy

- A game meets its own betrothal's envoy and events. She hears your saved proposals in order, each with the marks that were saved with it. *(Proved.)*
- She cares about each article from 1 to 6, and that never changes. An article costs her that much times 4 if it goes your way, times 2 if it is halved, times 1 if it is vague or left out, and nothing if it goes her way. On one article, her **sticking point**, vague words count 4 times. She accepts a package exactly when its total cost is within her **allowance**. *(Proved.)*
- Her yes or no, her manner and her hint depend on the package alone, and never on its marks or on when you propose it. Giving her an article never turns a yes into a no, and a cheaper package is never taken worse. *(Proved.)*
- A package that she accepts becomes her standing offer. When she refuses, she always finds a counteroffer, and that becomes her standing offer. She never rejects an offer of her own, even one from an earlier exchange. *(Proved.)*
- Every refusal has a hint, which never changes, and no acceptance has one. It names her sticking point if you left that vague, and otherwise an article that cost her most. *(Proved.)*
- Her counteroffer starts from your proposal, and tries to keep one point of her allowance in reserve for each exchange that is left. In exchanges 2, 5, 8, 10, 11 and 12, she first makes vague the article where that saves her most, if any does. Then she moves one article at a time toward Brume. She takes the mildest change that is enough, or if none is, the one that saves her most.

### Exchanges and marks

- She answers twelve proposals in a whole game, and no more. While exchanges are left, you can propose any draft except her standing offer and those that she has refused, however it is marked. *(Proved.)*
- The number of exchanges left shows throughout the talks. The last one is meant to be a gamble, since a refusal replaces her offer, and the parchment warns of that.
- You can mark any two articles, but not a third. Marking or releasing one spends no exchange, and changes no other mark, no earlier answer and nothing that is signed. *(Proved.)*
- Nothing is marked when a betrothal begins, or when you send for the envoy. Otherwise a mark stays until you release it or leave the betrothal. *(Proved.)*
- Her counteroffer leaves the marked articles as you proposed them, unless she would reject every package that did. Even then she leaves the one that costs her less, so a lone mark always holds. *(Proved.)*
- She takes what she needs from the unmarked articles, and if that leaves her short of her reserve, she makes do. When she can't afford both marks, she says so.
- The minutes show each exchange's packages as six tiles, its marks, any mark that she couldn't afford, and just the hint that she spoke. Pressing a package gives it in words, and changes nothing. Only "Copy to draft" replaces your draft.

### Signing

- Whatever you sign is her standing offer, and isn't the contract already in force. *(Proved.)*
- Unless it is in force, you can sign her standing offer at any point in the talks, even with no exchanges left, and signing spends none. You sign the very words that the dialog opened with.
- Only signing makes a contract, and a signed contract counts even if every article is left out. *(Proved.)*
- The wedding or an anniversary is **settled** once you sign there, or go on without signing. What was or wasn't signed there then never changes, unless you throw the whole game away. *(Proved.)*
- An elopement goes as a contract with all six articles left out would, but has words of its own. From the wedding on, a screen tells of a signed contract exactly when you had signed one by then. An article that your draft leaves out always reads "(The draft says nothing of this.)".
- After an elopement, the envoy brings a copy of the offer that you tore up. The first thing that you sign is a contract, and not a codicil.

### The marriage

- Each age has six events, one for each article.
- Each dispute cites, word for word, the clause that is in force in its year, and records the codicil that last changed it, if any. Only a clause that was left out has nothing to cite. *(Proved.)*
- A clause that a codicil strikes out counts as left out, but is told as struck out.
- A one-sided clause has the phrase that gives the advantage to the realm that won it, such as "Larkmoor’s pilot shall set the course". Under a plain clause, a dispute goes the way that was agreed, and its story ends that way. *(Proved.)*
- A dispute has two different **readings**, one from each realm, exactly when its clause is vague or missing. On the moorings, each realm's reading names only the other realm. *(Proved.)*
- Each such clause has its own pair of readings in each age. A plain clause can still cause a quarrel, if it takes something that the loser cares about. Earlier quarrels count against their article, even after a codicil.
- The bond starts at 60, and is full at 100. Every quarrel weakens it, nothing else does, and equal shares never cause a quarrel. It moves by just the amount that each event gives, which is zero only if it is full. *(Proved.)*
- If the bond falls to zero, the islands **undock**. Nothing else cuts the story short, and it can't happen before the sixth event. *(Proved.)*
- An accommodation that adds nothing says that the bond is full. Each picture shows the terms of its own year.

### The anniversaries, and turning pages

- Each anniversary has a page between the events, unless the islands have undocked. It shows the terms in force, and a **ledger** of what each article has done to the bond so far. You send for the envoy, or let things stand.
- Sending for the envoy starts your draft as the terms in force, and leaves her standing offer, the minutes and the exchanges as they were. After the wedding, nothing can be proposed unless she is there. *(Proved.)*
- In those talks, the parchment shows each article's figure from the ledger. You can still let things stand, but spent exchanges stay spent. Signing doesn't move the bond.
- What is signed at an anniversary changes no earlier event's citation, readings, outcome or bond. *(Proved.)*
- Pages turn one at a time, forward or back, and turning past the last opens the album. No page after an unsettled anniversary can be open. Unless you agree to skip them, you can settle only the anniversary that you are looking at, and can't reach the album while one is left. *(Proved.)*
- Skipping lets stand the anniversaries that are left, and doesn't ask about one that the islands won't reach. A settled anniversary stays open until you turn the page, and shows what was decided. The pages before it read and look as they did.
- Play turns a page every fourteen seconds. It waits at an unsettled anniversary, and goes on if you let things stand there. Sending for the envoy turns it off.

### The Queen, and the album

- The parchment shows how much the Queen cares about each article. Vague words tempt her, as they do the envoy, since each expects them to be read her own way.
- Her favor for a whole marriage is the average, rounded down, of her favor in its three ages. *(Proved.)*
- After an undocking, the last terms count for the ages that are left. At an anniversary, each favor and mood is what she would end with if those terms lasted.
- Every betrothal has a **best plain bargain**. Of the plain packages that the envoy accepts, none wins more favor. It delights the Queen, since her hopes are set by it. A marriage counts as the best bargain exactly when it had one that good in all three ages. *(Proved.)*
- That bargain always lasts the forty years. The dashed line on the album's chart is the bond under it, never amended.
- The album has the events and the anniversaries in order, and the final ledger. An anniversary counts as neither an accommodation nor a quarrel. The contract is kept as first signed, followed by each codicil's year and changed clauses, and an elopement keeps the torn-up offer as confetti.
- "Her secrets" gives the envoy's orders, when each proposal was made, and what each proposal and signing cost her, so that you can check every answer that she gave.

### Saves, tabs and questions

- The browser keeps one game, which its tabs share. A reload keeps it, even in the middle of talks.
- A save from an earlier version reopens on the same event or album, with the same figures. If it dates from before there were marks, it has none. If it dates from before there were anniversaries, those behind it were let stand.
- A move drops a betrothal or a proposal, tears up an offer, undoes a wedding or skips an anniversary only after you have said yes to a question that says what will be lost. *(Proved.)*
- A no changes nothing, and a dialog keeps its words until you answer it.
- A move changes nothing if another tab has changed the betrothal, the draft, the marks, the proposals, the wedding or an anniversary, and this tab hasn't caught up. *(Proved.)*
- The same goes for a yes or a signing, if the game has changed since its dialog opened. The screen then says so, and shows the game as it now is. Turning pages doesn't count as a change.

### Seeing and reaching everything

- Every screen fits a phone, and opens at its top. The game can be played by keyboard, and no tooltip is for the mouse alone.
- In a window down to 320 by 150, every term, mark and button can be seen and pressed, and nothing hides the focus. The parchment's footer stays in view if the window is at least 384 pixels high, at the usual size of text, and otherwise scrolls.
- In a contrast theme, dark or light, every screen tells all that it does in the usual colors, and only the pictures keep their own. A tile in the minutes is then solid if its article goes your way, partly filled if it is halved, hollow if it goes Brume's way, round if it is vague, and bare if it is left out.

## Limits

- Betrothals are numbered from 1 to 9999. Any other number is refused, whether it is typed or saved.
- Two marks can cost more than the envoy can afford. In betrothal 7, Mostly ours and We get sun cost her 40, and her allowance is 32.
- A save that can't be read counts as no game, so a new betrothal replaces it without asking. That includes a save from a later version, one with three marks at once, and one whose signings don't fit its stage or its proposals.
- A save's proposals after the twelfth are ignored. One that has turned past the last page, or past an unsettled anniversary, opens there.
- A browser that crashes may forget the last moves, even a signing.

## Checks

```sh
stet prove --thorough             # This proves the claims, in about a minute.
stet test --thorough --scripts    # This runs every test, in about five, and needs Chromium and node.
stet test site/src/saving.tests   # This runs one file's tests.
```

### What is proved

The rules that are marked as proved are claims in `site/src/rules`, and the one about asking first is also in `site/src/app.stet`. The proofs stop in these places:

- They can't read English. They say which text is used, and not what it means.
- They say nothing of what the screen draws, or of which game, age or terms it asks the rules about.
- They don't cover every step that leads to a rule. It is only tested that each button makes the right move, that the move applies the right rule, and that a proposal is saved with the draft and the marks that you chose. So is which page is open, where the anniversaries fall among the events, and whether one is open or still to come.
- They take it that drawing a betrothal and its events finishes, and say nothing of a call that panics. Any index or sum that the compiler couldn't prove safe is checked as the game runs.
- The rule about asking first rests on Stet's experimental model of a page. It is proved that only the one-line function `make_and_save` saves, but not that it saves nothing except the move.

### What is only tested

- **The prose is tested in every case, mostly by key phrases.** All 26 stories test their own articles and go the way that their clauses say, and all 72 readings differ and argue their own realm's side. A new story fails until it has such a phrase. The envoy's remarks and the epitaphs are checked in the same way, and the 24 clauses word for word. The rest was only read.
- **All 9,999 betrothals are drawn,** to check their events, that the best plain bargain lasts, and that no elopement's stories or verdict have a telltale word about a contract.
- **Plain models** check her counteroffers, on sample drafts in every betrothal, and the bond and who wins each quarrel, on generated marriages. The sums behind the Queen's favor are tested on examples. Eighty games of random moves check that resumed talks answer as unbroken ones would.
- **The screens are read back,** mostly in betrothal 7, and that includes the short game above. In a few others, her answers are worked out again from "Her secrets" alone. Saves, two tabs, the keyboard and small windows are tested on examples.
- **Contrast themes** are tested by `test/contrast_themes.mjs`, which drives Chromium and reads its pixels, since Stet's page tests can't turn them on. No other browser has been tried.

## Changing the game

**A save holds only the player's choices,** and not the terms that were signed. Everything else is worked out again from them, and a saved game must always reopen with the same answers, contract, codicils, events and bond. So what each number draws, and the envoy's counteroffers with marks or without, must never change. The checksums in `site/src/rules/game/saves.tests` pin them, over sample talks in every betrothal. If one fails, you have rewritten games that people already have.

| Where | What is there |
|-|-|
| `site/src/rules` | The rules have no vars or views. Start with `game.stet` and `moves.stet`. The code calls an article a `Topic`, any package a `Contract`, and an event as it was lived an `Episode`. |
| `site/src/app.stet`, `play.stet` | The first chooses the screen, and the second holds the saved game. |
| `site/src/bargaining`, `married`, `album` | These are the screens, and the drawings are beside them in `art`. |
| `site/style.css` | This has the palette and the shared styles. A view's own styles are beside it. |
| `site/src/**/*.tests` | Tests are beside what they test, or are named for their subject. They share `steps.tests` and `rules/samples.tests`. |

The page uses Stet's look, its icons, its dialog, tabs, toasts and tooltips widgets, and extra/data_table for the ledgers and the envoy's papers. It leaves out these parts:

- The minutes don't use extra/data_table, since they are a short log of buttons whose order must stay as it is.
- A package is read in a dialog and not in widgets/menus' popover, since the tap that dismissed one could land on a term and change the draft.
- A counteroffer doesn't use extra/diff_view, since it swaps whole clauses, and a diff of their words would only be noise.
- The envoy's answer isn't a toast, since it has to stay on the screen.
- There is no widgets/shortcuts, since each screen has only a few buttons, and Enter already turns the page.
