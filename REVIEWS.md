# Reviews

## 2027-01-08, of 32ac17d

Two bugs, both in which piece a press picks up. None was found in Tear out, the book or the birds' rules. Places are in meters, across and then forward from the fence.

### Bugs

**1. Pressing a feeder picks up the one that stands behind it.**
- *Input:* In the first garden, move Hopper A to (5.0, 1.4) and Tray B to (5.0, 3.2), so that the tray stands in front of the hopper's pole. By keys, that's Shift+Down once and Left 36 times for the tray, and Up 16 times for the hopper. Then, with a mouse, press the middle of the tray's heap of millet.
- *Right answer:* Tray B is chosen. It's what is drawn under the pointer, and the page says "Drag a feeder to move it, or press it to change its seed."
- *What it did:* The notes opened on Hopper A. Dragging the millet 2 m to the right saved the hopper at (7.0, 1.4) and left the tray where it was. Pressing the millet and then Delete removed the hopper. With a hopper or a tube as B at (5.0, 3.0), pressing the middle of its glass chose A too.

**2. A brush pile that's in plain view behind a tray can hardly be picked up.**
- *Input:* In the first garden, pile brush and put it at (8.6, 0.2), 2.0 m behind Tray B, as advice to pile it "right beside" a feeder invites. Press the middle of the pile, where it shows above the tray.
- *Right answer:* Brush pile 1 is chosen. No part of the tray is drawn there, and README.md says that piles can be dragged about.
- *What it did:* Tray B was chosen. Of 702 points at which the pile is what's drawn, 677 go to the tray and 25 to the pile. The keyboard still reaches it.

### For the owner to decide

- **Should Restore or Watch, in Mornings, write the morning that's under way?** With eight mornings, press Watch the morning, Pause, and then Restore on morning 3. Morning 9 goes in the book at once, unwatched, with no question or notice. It's deliberate, but README.md doesn't say so, and it's one more way to get a morning that you didn't mean to keep. Tear out can remove it.
- **Should a yes count in a tab that slept?** A frozen tab had its question open on morning 6, while another tore that out and played it again in the same garden. The question stayed, and a yes tore out the new morning 6. README.md names this gap. Little is lost, since the two mornings are identical.

### What was tried

In Chromium, on the build that `stet run` serves, with real pointer and key events:
- Two tabs pressing controls at random, for about 2,500 steps with 113 tears. After each step, both tabs were compared with the saved book. No morning left without its own yes, and none that was torn out was still counted.
- A double click and a double tap on Tear out, at the very spot where Tear it out appears. Both only ask.
- A frozen tab, one brought back with Back, storage that's full, blocked or cleared, and a book that's cut short or has a damaged name in it.
- A tab of the release before Tear out, left open while a new one tore out morning 5 and played two more. README.md warns that it may save over the book. Here it said that it couldn't save, and nothing was lost.
- Books of 365 and 2,000 mornings, where a tear took 0.3 s and 0.9 s. The book's four chapters at 13 sizes from 320 to 1280 pixels wide, where the page never scrolled sideways.

Outside the page, 12,000 drawn mornings were checked for shared perches, missing seed, repeated near meetings, failed replays after saving, and advice that blames an absent bully or a bird's best seed. There were none. No other browser or real phone was tried.

### Where README.md called too much proved

The next commit corrects these.
- *That the morning torn out is the one that was asked about.* A copy of the page that asks about any morning, and then always tears out morning 1, still proves all 190 claims.
- *That from 7:54 a bird that has had nothing won't stay in cover, with safe food at hand.* It may be resting, and none sets out from 7:57:30. On morning 1, with a hopper of sunflower at (6.0, 0.4) and piles at (10.8, 3.0) and (4.0, 2.5), Penny is "Done for the morning" at 7:58 with 0%, Food 24 and Fear 6.
- *That a quicker seed never makes a feeder less appealing.* That's only so if it's as nourishing. Pip opens nyjer in 20 s for Food 15, and sunflower in 30 s for Food 40.

## 2027-01-08, a second review, of 186d2ad

Two more bugs, both rare. The two above are still there.

### Bugs

**3. Tearing out just as another window reaches 8:00 loses the new morning, or brings the torn-out one back.**
- *Input:* Open two windows on a book of eight mornings in the first garden. In one, press Tear out on morning 3, and leave the question open. In the other, watch morning 9. Press Tear it out just as that reaches 8:00.
- *Right answer:* Morning 3 is gone and morning 9 is written. The ticket says that a morning only leaves when it's the one confirmed, and that one that's torn out counts nowhere, in any tab or after a reload.
- *What it did:* One of two things, depending on the instant.
  - Morning 9 was lost, though nobody was asked about it. Its window went back to arranging, and said "Morning 9 was torn out in another tab."
  - Morning 3 was back in the book after its yes, with no notice in either window.
- *How near it has to be:* With eight mornings, within about 30 ms. There I saw the second outcome once, on reaching 8:00 by Skip. With 365 mornings, and the hour running out by itself, all nine tries from 0.2 s before 8:00 to 0.2 s after went wrong, and stayed so after a reload. The four earlier ones brought morning 3 back, and the five later ones lost morning 366. At 0.3 s either way, all was well.

**4. Mabel is told to find a better seed when she ate nothing but her best.**
- *Input:* Play six mornings. For morning 7, have a hopper of hulled hearts at (5.0, 3.0), a tray of hulled hearts at (12.0, 2.0) and a hopper of peanuts at (4.0, 0.0), as A to C, with no brush. Watch the morning, and read Mabel's advice.
- *Right answer:* Advice that "is about something real, and can be followed", as README.md says. It lists, as only tested, that there is a better seed when the advice says to find one. All eight of her visits were to the hearts, which are Food 100 to her, and no other seed is over 80. With the tray 1 m nearer the spruce, she's fed.
- *What it did:* She ended at 97%, and the verdict said "Spent too long opening each seed. Find one that's more food for the work." While arranging, that stands right under her own chart, where hearts have the longest bar. Each other seed that she can open leaves her hungrier: 89% with safflower in the tray, 86% with millet and 48% with sunflower.
- *How common it is:* 6,400 drawn mornings didn't show it, but a search that steered toward it did. That found it only for Mabel, in bitter cold, with her tray far from cover. On morning 7 it also happens with the tray at (12.0, 0.0) or (12.0, 1.0).

### For the owner to decide

- **Should Space start a morning as the page opens?** With a blank book, Space scrolls the page. Once the book has a morning, Watch the morning has the focus on arrival, so Space starts the next one. Only a reload then keeps it from being written. That's the mistake that the ticket complains of.
- **Should a double click on Skip to 8:00 pass over the verdict?** The second click lands on Arrange for tomorrow, so the verdict is gone at once. Nothing is lost, and each bird's advice is still in its notes.

### What was tried

In Chromium, this time on the build from `stet release`, with real mouse, touch and key events. Apart from the above, nothing was wrong in:
- Search, sorting and pages in the book's tables, and tearing out the only line of the last page.
- The time slider by mouse and keys, held keys, rapid Undo, a reload the moment a morning ends, and a garden changed in another tab before Back.
- Drags that leave the picture, are canceled, or meet a right click or a second finger.
- What if?, and Watch and Restore from the book, at ten phone and tablet sizes with touch. Also dark mode, and pieces at the lawn's edges.
- Watching with a year's book and each chapter open. It ran at 60 frames a second, and kept time with the processor slowed six times. Memory stayed at 6 MB over 30 mornings.

Outside the page, each of the twelve birds had nine searches of up to 2,000 gardens, on mornings 5, 7 and 14, for advice that blames its best seed. No other browser or real phone was tried. As the issue asked, what README.md calls proved wasn't checked again.
