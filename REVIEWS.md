# Reviews

## 2027-01-08, at faebc77

One small bug was found, in the page's words. None was found in the envoy's answers, the marks, the citations, the figures or the saves.

### Bug

1. **After an elopement, the anniversary's parchment tells of a contract that was never signed.**
   - **Input:** in betrothal 7, press "Sign her offer", "Marry with no contract" and "Tear it up". Turn to year 13, and press "Send for the envoy".
   - **Right answer:** no words that speak of a contract as if there were one. README.md says that "a page tells of a signed contract exactly when you had signed one by then", and the page just before says "There is still no contract."
   - **What it did:** all six articles read "(The contract says nothing of this.)". The answers and figures there are right.

### For the owner to decide

- **Two marks don't always hold,** though the ticket says that they do. This is README.md's open question, and it's a likely case: in 904 of the 9,999 betrothals, she can't afford to give the Queen her two dearest articles. The mark that she keeps is the cheaper to her, which may matter least to the Queen. In betrothal 7, mark the rain (the Queen cares 5) and inheritance (2), and propose Mostly ours and Our heirs with the rest halved. She leaves the heirs, takes the rain all the way to Mostly theirs, and says that she amended it. The exchange is spent.
- **Another tab can change the offer inside "Read it before you sign".** Propose the bargain in betrothal 7, and open that dialog. In a second tab, propose all six our way. The dialog's text changes to her counteroffer, and "Sign and seal" signs that for good. The dialog does show the new terms, and that they aren't your draft, but doesn't say that they changed. The four questions refuse a yes in the same situation. Should this one too?
- **A save that can't be read is replaced without a question.** With a save from a later version, as after a rollback, or one that's cut short, the title screen shows no notice, and "Receive the envoy" starts a new game over it. The old text is kept in the browser's storage as `game.unread`, but the page has no way to get it back.

### What was tried

All of it was in Chromium, on the page that `stet run` serves.

- 199 random whole games, with 1,451 exchanges, marks, reloads, elopements, codicils and undockings, in betrothals from 1 to 9999. A separate model, built from her published orders, checked each yes or no, hint and favor, and that her offers were acceptable and left the marks. Each citation was checked against the deed, and each ledger against the stamps. In 100 exchanges she couldn't afford both marks, and she and the minutes said so in just those.
- Saves from both earlier versions, on either side of each anniversary, past the last page and in mid-talks. Also full storage, which the page reports.
- Two tabs: signing a codicil in one while the other's dialog is open, and Play in both.
- Double clicks and taps where a new button appears under the pointer, such as "Skip to the album" and then "Let them stand". The second press is dropped.
- Tab and Shift+Tab through the talks in six window sizes, from a 320-pixel phone to a laptop. The focus was never hidden, and nothing overflowed.
- Odd betrothal numbers, such as 0, 10000, 007, 1e3 and full-width digits.

### What the proofs let through

In a scratch copy, `stet prove` passed with all of these slips at once. None is in the program, and the tests weren't run on them. README.md now says that these parts are only tested.

- Every proposal is saved with no marks.
- Proposing and Back do nothing, and every mark goes on the rain.
- No codicil can ever be signed.
- Year 26 never counts as an anniversary that's left, so the album opens without a question.
- The open page never gets past the third event.
- A vague clause has its first age's readings in all three ages.

## 2027-01-08, again, at ab0e27f

This review looked where the one above didn't: at the released build, the browser's settings, its history and its restarts. It found one bug, which shows only in a high-contrast theme. None was found in the rules or the figures. The code hasn't changed since the review above, so its bug and its questions are still open.

### Bug

1. **In a high-contrast theme, every priority shows as 0 out of 6, and no term looks chosen.**
   - **Input:** turn on forced colors, as a Windows contrast theme does. Here that was Chromium's emulation of `forced-colors: active`. In betrothal 7, make two different proposals, sign, skip to the album, and open "Her secrets".
   - **Right answer:** the Queen's diamonds show 4, 5, 2, 6, 3 and 1, and Brume's show 1, 6, 3, 4, 2 and 5. README.md says that "you know what your Queen cares about", and that the secret orders let you "check every answer she gave". Those figures are visible nowhere else.
   - **What it did:** every row has six empty diamonds, on the parchment and in both columns of "Her secrets". An article's five buttons look the same whichever is chosen, so only the clause beneath tells you. Every package in the minutes is the same six icons.

### For the owner to decide

- **At 400% zoom on a small laptop, the parchment's footer covers all the articles.** A window of 1280 by 600 is then 320 by 150, and the footer is at least 156 high. At no scroll position can any of the 30 terms or 6 marks be clicked, and Tab puts the focus behind the footer. In a window of 1366 by 650, it leaves a strip of 3 to 22 pixels. At 300%, everything can be reached. Should the page support that much zoom?
- **On a phone, reading an old package in words costs you your draft.** The minutes give a package's terms as colors with no key, and in a tooltip that neither a tap nor a long press opened. Set all six articles to Vague, and tap an earlier counteroffer to see what it was. It replaces the draft, with no undo, and the change is mostly above the screen. The hints and the marks do show in words.
- **A browser that crashes just after a signing can forget it.** Propose, sign, and kill Chromium two seconds later. It reopens in the talks, unsigned, and says nothing. After a normal close, the wedding is kept. `stet doc PAGES.saving` warns of this, and offers storage that outlasts a crash. Is that worth having in a game?

### What was tried

All of it was in Chromium. Touch, zoom and themes were emulated, and no other browser was tried.

- The site that `stet release` builds: the ticket's seven cases (but for case 1's older save and case 2's signing), and a reload while the script was slow to arrive. The checksums in `rules/game.tests` also pass as JavaScript.
- Leaving the page, playing on in another tab, and coming back by the browser's Back, with its page cache on and off. It showed the newer draft and marks, and didn't change the save.
- Storage that's blocked, cleared from another tab, or full and then freed. The page says when it can't save, and plays on. It saves the whole game once there's room.
- A term and a mark pressed in a stale tab. The controls went back to what was saved.
- Enter held down, or pressed twice, on "New betrothal", "Negotiate again" and "Sign her offer". Escape from "Tear up her offer?", and then from the dialog beneath it. Play reaching the album while "Leave this betrothal?" was open.
- A double tap on "Propose these terms" in year 26, as the page scrolls away under the finger, in 19 window sizes. The second tap never changed the draft or a mark, or settled the anniversary.
- Sorting her secret papers, dark mode, and a 24-pixel default font. With that font, the talks and the album are 21 and 41 pixels too wide for a 360-pixel phone.
- The end of a game of twelve marked exchanges, with the processor slowed six times. A move in the talks took a quarter of a second at most, and the album opened in two seconds.
