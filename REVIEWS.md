# Reviews

## 2027-01-08, at 0f72e35

**Tried.** The built page in Chromium, by real clicks, keys and taps, at 1366 by 650 and 390 by 800: choices and refusals, Undo and Redo, double clicks, keys under the dialog, the shelf in two tabs, a damaged save, full storage, odd names, the saved picture, and Find on each row of a full list. In a house of 167 rooms, no change took over a second. Also 600,000 random choices, dial turns and locks, from the five examples. No change panicked, lost a listed room, left a kitchen without its range or a sleeper without a bed, or gave a save that wouldn't open. No Rebuild was refused, nor any fireplace in an unlocked room.

### Bugs

1. **After you add a room, Ctrl+Z erases another room's name, and leaves the room that you added.**
   - Input: on a first visit, type "den" over the Parlor's name. Click "Add a room", click Crypt, and press Ctrl+Z.
   - Right answer: the Crypt goes, and the Parlor is still "den". Adding the Crypt was the last change, and README.md says "Undo (Ctrl+Z) goes back through every change".
   - What it did: the Parlor's name was erased, and that was saved. The Crypt stayed, through four more presses. The Undo button brings the name back, if you notice before leaving the page.
   - If you type "crypt" and Enter instead, three presses do nothing and the fourth erases the name. A fifth took back what had been typed in the house's name before that. With no name typed, four presses did nothing.

2. **After Find on a laptop, only two whole rows are in sight if the rows are long.** This one is slight.
   - Input: on a first visit at 1366 by 650, ask for Second floor, Right and a fireplace for each of the Observatory, the Conservatory and the Music room. Put them next to the Conservatory, the Music room and the Library, in that order. Rename those last three "WHERE THE DOWAGER WAS MURDERED ON MONDAY". Reload, and Find the Observatory.
   - Right answer: three whole rows, by rule 24 and the ticket's case 6.
   - What it did: it showed two, and the card cut off the last two lines of the third. With "The room where the dowager was poisoned" as the name, three show.

### For the owner to decide

- **Should a house be saved once there's room again?** With the storage full, a change brings "Your changes couldn't be saved on this device." After Dismiss, the next change fails with no message. Removing a house from the shelf makes room, but the open house still isn't saved, so a reload then loses both changes, with no warning showing. README.md allows for a tab that has the only copy, but doesn't say that it stays so.
- **Is it acceptable that a damaged save can double a house?** Have your house open in two tabs, and cut the save short. Open a third tab, which shows the example, and Rebuild there. The house is then on the shelf twice, in four tries of four. README.md's limit on tabs that save within a few milliseconds covers it, but here the page itself makes them do so. Nothing is lost.
- **Should one locked turret room block choices for unrelated rooms?** In the manor, lock the Dining room and the Parlor, turn Height to 1 floor, and unlock both. Ask for the Parlor next to the Dining room, which is given, and lock the Parlor. Now "Ground floor" for the Library, where it already is, is refused: "That won't work for Dining room and Parlor. A room in a turret can't have a neighbor." Rule 21 allows that, but the message doesn't mention the lock.
- **Should arrow keys on a closed choice act at each step?** Going from Any to No and back in the Music room passes through Yes, so the cold room ends with a fire burning. And they can't pass a refused option, so in the manor they stop at Third floor, short of Top floor and Turret.
