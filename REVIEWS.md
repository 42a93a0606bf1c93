# Reviews

## 2027-01-08, at faebc77

One small bug was found, in the page's words. None was found in the envoy's answers, the marks, the citations, the figures or the saves.

### Bug

1. **After an elopement, the anniversary's parchment tells of a contract that was never signed.**
   - **Input:** in betrothal 7, press "Sign her offer", "Marry with no contract" and "Tear it up". Turn to year 13, and press "Send for the envoy".
   - **Right answer:** no words that speak of a contract as if there were one. README.md says that "a page tells of a signed contract exactly when you had signed one by then", and the page just before says "There is still no contract."
   - **What it did:** all six articles read "(The contract says nothing of this.)". The answers and figures there are right.

### For the owner to decide

- **Two marks don't always hold,** though the ticket says that they do. This is README.md's open question, and it's a likely case: in 904 of the 9,999 betrothals, she can't afford to give the Queen her two dearest articles. The mark that she keeps is the cheaper to her, which may matter least to the Queen. In betrothal 7, mark the rain (the Queen cares 5) and inheritance (2), and propose Mostly ours and Our heirs with the rest halved. She leaves the heirs, takes the rain all the way to Mostly theirs, and says that she amended it. The exchange is spent.
- **Another tab can change the offer inside "Read it before you sign".** Propose the bargain in betrothal 7, and open that dialog. In a second tab, propose all six our way. The dialog's text changes to her counteroffer, and "Sign and seal" signs that for good. The dialog does show the new terms, and that they aren't your draft, but doesn't say that they changed. The four questions refuse a yes in the same situation. Should this one too?
- **A save that can't be read is replaced without a question.** With a save from a later version, as after a rollback, or one that's cut short, the title screen shows no notice, and "Receive the envoy" starts a new game over it. The old text is kept in the browser's storage as `game.unread`, but the page has no way to get it back.

### What was tried

All of it was in Chromium, on the page that `stet run` serves.

- 199 random whole games, with 1,451 exchanges, marks, reloads, elopements, codicils and undockings, in betrothals from 1 to 9999. A separate model, built from her published orders, checked each yes or no, hint and favor, and that her offers were acceptable and left the marks. Each citation was checked against the deed, and each ledger against the stamps. In 100 exchanges she couldn't afford both marks, and she and the minutes said so in just those.
- Saves from both earlier versions, on either side of each anniversary, past the last page and in mid-talks. Also full storage, which the page reports.
- Two tabs: signing a codicil in one while the other's dialog is open, and Play in both.
- Double clicks and taps where a new button appears under the pointer, such as "Skip to the album" and then "Let them stand". The second press is dropped.
- Tab and Shift+Tab through the talks in six window sizes, from a 320-pixel phone to a laptop. The focus was never hidden, and nothing overflowed.
- Odd betrothal numbers, such as 0, 10000, 007, 1e3 and full-width digits.

### What the proofs let through

In a scratch copy, `stet prove` passed with all of these slips at once. None is in the program, and the tests weren't run on them. README.md now says that these parts are only tested.

- Every proposal is saved with no marks.
- Proposing and Back do nothing, and every mark goes on the rain.
- No codicil can ever be signed.
- Year 26 never counts as an anniversary that's left, so the album opens without a question.
- The open page never gets past the third event.
- A vague clause has its first age's readings in all three ages.
