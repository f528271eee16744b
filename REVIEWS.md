# Reviews

## 2027-01-08, at 0f72e35

**Tried.** The built page in Chromium, by real clicks, keys and taps, at 1366 by 650 and 390 by 800: choices and refusals, Undo and Redo, double clicks, keys under the dialog, the shelf in two tabs, a damaged save, full storage, odd names, the saved picture, and Find on each row of a full list. In a house of 167 rooms, no change took over a second. Also 600,000 random choices, dial turns and locks, from the five examples. No change panicked, lost a listed room, left a kitchen without its range or a sleeper without a bed, or gave a save that wouldn't open. No Rebuild was refused, nor any fireplace in an unlocked room.

### Bugs

1. **After you add a room, Ctrl+Z erases another room's name, and leaves the room that you added.**
   - Input: on a first visit, type "den" over the Parlor's name. Click "Add a room", click Crypt, and press Ctrl+Z.
   - Right answer: the Crypt goes, and the Parlor is still "den". Adding the Crypt was the last change, and README.md says "Undo (Ctrl+Z) goes back through every change".
   - What it did: the Parlor's name was erased, and that was saved. The Crypt stayed, through four more presses. The Undo button brings the name back, if you notice before leaving the page.
   - If you type "crypt" and Enter instead, three presses do nothing and the fourth erases the name. A fifth took back what had been typed in the house's name before that. With no name typed, four presses did nothing.

2. **After Find on a laptop, only two whole rows are in sight if the rows are long.** This one is slight.
   - Input: on a first visit at 1366 by 650, ask for Second floor, Right and a fireplace for each of the Observatory, the Conservatory and the Music room. Put them next to the Conservatory, the Music room and the Library, in that order. Rename those last three "WHERE THE DOWAGER WAS MURDERED ON MONDAY". Reload, and Find the Observatory.
   - Right answer: three whole rows, by rule 24 and the ticket's case 6.
   - What it did: it showed two, and the card cut off the last two lines of the third. With "The room where the dowager was poisoned" as the name, three show.

### For the owner to decide

- **Should a house be saved once there's room again?** With the storage full, a change brings "Your changes couldn't be saved on this device." After Dismiss, the next change fails with no message. Removing a house from the shelf makes room, but the open house still isn't saved, so a reload then loses both changes, with no warning showing. README.md allows for a tab that has the only copy, but doesn't say that it stays so.
- **Is it acceptable that a damaged save can double a house?** Have your house open in two tabs, and cut the save short. Open a third tab, which shows the example, and Rebuild there. The house is then on the shelf twice, in four tries of four. README.md's limit on tabs that save within a few milliseconds covers it, but here the page itself makes them do so. Nothing is lost.
- **Should one locked turret room block choices for unrelated rooms?** In the manor, lock the Dining room and the Parlor, turn Height to 1 floor, and unlock both. Ask for the Parlor next to the Dining room, which is given, and lock the Parlor. Now "Ground floor" for the Library, where it already is, is refused: "That won't work for Dining room and Parlor. A room in a turret can't have a neighbor." Rule 21 allows that, but the message doesn't mention the lock.
- **Should arrow keys on a closed choice act at each step?** Going from Any to No and back in the Music room passes through Yes, so the cold room ends with a fire burning. And they can't pass a refused option, so in the manor they stop at Third floor, short of Top floor and Turret.

## 2027-01-08, a second review, at d332aec

The code is as it was for the review above, so this one looked elsewhere.

**Tried.** The built page in Chromium: the search in "Add a room", typing while rows have places, phones held sideways, zoom, dark mode, Japanese input, Back to a cached page, a frozen tab, blocked storage, a save damaged twice, a shelf of 1,150 houses (it loads in under a second), and the picture at dinner and saved at midnight. After each of some 2,000 random actions on the page, the dials, rows, choices and number of fires matched the save. In 42,000 random changes, no locked room's furniture moved, and only a choice or Height was refused. In 7,000 of those houses, every resident was drawn at every hour. Each example was also given every single lock with every single place. Just 12 of those 9,428 were refused for lack of space, all rightly, since the locked room held the dumbwaiter.

### Bugs

None of these loses data.

1. **"Add a room" doesn't find a room if its name is followed by a space.**
   - Input: click "Add a room", and type "crypt" and a space. A phone's keyboard usually adds that space when you take its suggestion.
   - Right answer: Crypt is offered, as it was before the space.
   - What it did: it offered nothing, and said "Add the nearest thing, and then rename it.", as if there were no crypt to be had. Enter added nothing. "Music room " and "library " aren't found either, nor is " crypt".

2. **Typing a room's name moves the dials, or pushes a row out of sight, if other rooms are next to it.**
   - Input: on a first visit at 1366 by 650, give the Conservatory and the Music room each Next to Parlor, and Fireplace Yes. Reload, click the Parlor's name in the list, and type "The room where the dowager was poisoned".
   - Right answer: the dials and controls stay put. Rule 7 says "Nothing that you type moves a dial or pushes a control out of sight".
   - What it did: the dials slid up 16 pixels, which cut the tops off the first three, and the field slid down 14. With the Library in the Parlor's stead, the dials stayed, but the Parlor's row and its three buttons were pushed out of sight.

3. **On a small phone held sideways, the card's choices cover the room's name, Lock and Close.**
   - Input: on a first visit, in a touch window 800 by 280, Find the Music room. That's about what a 360 by 800 phone leaves under the browser's bars.
   - Right answer: the name and both buttons can be seen, at least by scrolling the card. Rule 7 says that it "scrolls if it has more to say".
   - What it did: the card showed four choices, and nothing to say whose they are. However it's scrolled, only the top 10 pixels of the name and the buttons are uncovered, and none of them can be read. At 915 by 330, the choices cut through the word "Lock". At 750 by 340 all is whole.

### For the owner to decide

- **Should a zoomed picture follow what you ask to see?** Click Zoom in twice, and Find the Observatory: its card comes up, but the room stays out of view. Tab also goes to rooms that are out of view. Zoom far in on the Observatory and open Widow's End, and all that you see of it is a patch of thatch and ceiling.
- **On a phone, should picking a room bring up its card, as Find does?** At 390 by 800, scroll down to the list, and tap a room in the picture, or a resident's room under Residents. The trail is drawn, but the card is out of sight, behind the picture or above the screen.
- **Is "A room in a turret is at most four cells wide, even a ballroom" meant to hold around locks?** In Highmarch, lock the leftmost Servants' room, and turn Height to 2 floors. The Ballroom, which isn't locked, is built six cells wide in the turret under it. It looks fine, so it may be README.md that should change.
