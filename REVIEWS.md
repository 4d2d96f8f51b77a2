# Reviews

## 2027-01-09, a second look, at 4b69e49

One more bug was found, and it only spoils the look of a printed history. The code hasn't changed since the first review, below, so its bug and its questions still stand.

### What was tried

All of it was on the built site, in Chromium, and only printing showed a bug.

- Five histories were printed to PDF on A4 and Letter, and their page breaks were looked at.
- 5,600 random steps, in a wide window and at 360 pixels, mixed motions, Undo, Redo, New town and Back with sorting and searching the register, and zooming the family tree. There was no error, and all 488 times that it was checked, the page matched a freshly loaded one.
- 40 games, most of them played to cause walkouts, were checked for names that overrun a badge or the tree. One overran its box in the tree, by less than a letter. Each form of foreword that they gave was read. A late game was tried at ten window sizes, from 320 to 2,560 pixels and with phones on their sides. Dark mode and forced colours were looked at too.
- 30 games were played in two older releases (cdbc815 and cb6a7e7). Their saves give the same minutes today, and their links the same minutes, foreword, committee and honours. A tab from before revivals doesn't overwrite a save that has one, and says that it couldn't save.
- Also tried were blocked storage, "Copy link" on a host without HTTPS, Back while New town is asking, Back to a page that has missed a move, a drag that ends off the board, a double click on Revive, and Escape in a tooltip, a dialog and the register's search.

### Bugs

1. **A printed history leaves a chapter's number on one page, and its title on the next.** Open the game of the ticket's case 7, `?history=11-6.1.fbs-2.3.ffsb-5.8.fbfs-9.10.fssfb-7.11.fssbf-4.12.fsssfb-14.0.fffbsf`, and print it on A4.

   The number and the title are one heading, and should be on one page. The README offers the history for printing, and it's what the game is played for.

   Page 3 ends with "Chapter V" and then blank paper, and page 4 begins "The Years of Amalgamation", with no number. "Chapter VIII" is parted from "Bodies We Do Not Discuss" in the same way, on pages 7 and 8. It happens on Letter too, and in both of the other long games that were printed, though not in the two games of one year. Just where depends on the fonts.

   On Letter in landscape, the same history's cover also breaks. Its gilt border is drawn through "The Marrow Bowlers hold 49 of the town's 51 members", and page 2 begins with an empty strip of the cover.

## 2027-01-09, at 3926959

One bug was found, and it's small: nobody is lost, and no figure is wrong.

### What was tried

All of it was on the built site, in Chromium.

- 82 random games (547 mergers, 276 of them with a picked chair, and 273 revivals) were compared with a separate model of the README's rules. That covered clashes, "Drives out", who leaves and comes home, barred motions, the register, committees, Undo, Redo and reloads, and 2,932 copies of the history opened by link in another browser. Only the bug below differed.
- Two tabs, double clicks, the keyboard, touch at 360 pixels, full storage, seven damaged saves, and 23 odd or cut links showed no bug. Nor did the print styles. Page breaks weren't looked at.

### Bugs

1. **The title that's chosen at a meeting isn't the title that the club gets.** In Much Dwindling, picking the clubs in this order:
   - 1927: Bee Keepers and Bell Ringers, with Tuesdays, Hivemaster-Captain and Fumigating.
   - 1928: Lawn Bowlers and Real Bell Ringers, with Wednesdays and Skip-Captain.
   - 1929: Bee Ringers and Lawn Ringers, with Tuesdays and Wednesdays by turns, **Skip-Captain** and Hoisting.

   The chair should be called Skip-Captain. That's the answer that was chosen for "What is the chair called?", the README said that each choice leaves just what it said it would, and the ticket has the chair sit "under whatever title is settled".

   The minute says "under Major Grubb as **Captain-Skip**", which was never on the agenda, and so do his committee and his honours (`?history=n29-11-1.2.ffbf-0.9.fsb-8.10.fbss`). With the Lawn Ringers picked first in 1929, the same choice gives Skip-Captain.

   Nights and customs do it too. In `?history=n57-17302-7.0.fffs.48-8.r.ii-5.6.sbsss-3.12.sbsf-11.13.fsbffs`, 1931's choice was "Half-days and pay days by turns", and the club meets on "pay days and half-days by turns". Another random game chose "Capering and bowling", and got "Bowling and capering".

### For the owner to decide

The README names each of these, apart from the last. Each was tried, and gives no warning.

- **New town doesn't ask once every year has been undone.** Carry a motion, Undo, and press New town, which is beside Redo. The town is replaced at once, and the year can't be redone. Nothing on the page leads back to Much Dwindling.
- **A tab on the release before picks wipes them from the game.** Pick Mrs Rumbold in the first merger, and then make any move in the old tab. Both tabs now say that Mrs Oddie took the chair in 1927.
- **A browser's crash loses the latest moves.** Killed two seconds after the first merger, it opened again in 1927.
- **A cut link can show the wrong history.** The old link `11-1.2.ffbf-8.0.ffb` shows the Bee Ringers' if it's cut after its first year, and another town's if it's cut to `1`. A new link isn't guarded after its game: `n14-11-1.2.ffbf.16&reader=16` is Mrs Rumbold's history of the Bee Ringers, and without its last character it's Mr Loam's, of the Lawn Bowlers.
- **A merger can turn a title round without asking.** After the first merger, pick the Real Bell Ringers and then the Bee Ringers. The title isn't in dispute, but Hivemaster-Captain becomes Captain-Hivemaster.
