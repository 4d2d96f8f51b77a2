# Reviews

## 2027-01-09, at 3926959

One bug was found, and it's small: nobody is lost, and no figure is wrong.

### What was tried

All of it was on the built site, in Chromium.

- 82 random games (547 mergers, 276 of them with a picked chair, and 273 revivals) were compared with a separate model of the README's rules. That covered clashes, "Drives out", who leaves and comes home, barred motions, the register, committees, Undo, Redo and reloads, and 2,932 copies of the history opened by link in another browser. Only the bug below differed.
- Two tabs, double clicks, the keyboard, touch at 360 pixels, full storage, seven damaged saves, and 23 odd or cut links showed no bug. Nor did the print styles. Page breaks weren't looked at.

### Bugs

1. **The title that's chosen at a meeting isn't the title that the club gets.** In Much Dwindling, picking the clubs in this order:
   - 1927: Bee Keepers and Bell Ringers, with Tuesdays, Hivemaster-Captain and Fumigating.
   - 1928: Lawn Bowlers and Real Bell Ringers, with Wednesdays and Skip-Captain.
   - 1929: Bee Ringers and Lawn Ringers, with Tuesdays and Wednesdays by turns, **Skip-Captain** and Hoisting.

   The chair should be called Skip-Captain. That's the answer that was chosen for "What is the chair called?", the README said that each choice leaves just what it said it would, and the ticket has the chair sit "under whatever title is settled".

   The minute says "under Major Grubb as **Captain-Skip**", which was never on the agenda, and so do his committee and his honours (`?history=n29-11-1.2.ffbf-0.9.fsb-8.10.fbss`). With the Lawn Ringers picked first in 1929, the same choice gives Skip-Captain.

   Nights and customs do it too. In `?history=n57-17302-7.0.fffs.48-8.r.ii-5.6.sbsss-3.12.sbsf-11.13.fsbffs`, 1931's choice was "Half-days and pay days by turns", and the club meets on "pay days and half-days by turns". Another random game chose "Capering and bowling", and got "Bowling and capering".

### For the owner to decide

The README names each of these, apart from the last. Each was tried, and gives no warning.

- **New town doesn't ask once every year has been undone.** Carry a motion, Undo, and press New town, which is beside Redo. The town is replaced at once, and the year can't be redone. Nothing on the page leads back to Much Dwindling.
- **A tab on the release before picks wipes them from the game.** Pick Mrs Rumbold in the first merger, and then make any move in the old tab. Both tabs now say that Mrs Oddie took the chair in 1927.
- **A browser's crash loses the latest moves.** Killed two seconds after the first merger, it opened again in 1927.
- **A cut link can show the wrong history.** The old link `11-1.2.ffbf-8.0.ffb` shows the Bee Ringers' if it's cut after its first year, and another town's if it's cut to `1`. A new link isn't guarded after its game: `n14-11-1.2.ffbf.16&reader=16` is Mrs Rumbold's history of the Bee Ringers, and without its last character it's Mr Loam's, of the Lawn Bowlers.
- **A merger can turn a title round without asking.** After the first merger, pick the Real Bell Ringers and then the Bee Ringers. The title isn't in dispute, but Hivemaster-Captain becomes Captain-Hivemaster.
