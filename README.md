# Regulars at the Feeder

A winter garden, seen through a window. Twelve wild birds come to it, from Admiral the blue jay down to Pip the chickadee, and each weighs your seed against the bullies and the distance to cover. Can you arrange it so that even Pip gets breakfast?

1. **Arrange.** Hang up to four feeders, choose their seeds, and place up to two brush piles. Drag them about, or tab to one and use the arrow keys, Enter and Delete. An arrow moves it 0.1 m, or 1 m with Shift.
2. **Watch.** The hour from 7:00 takes two minutes, and can be paused, hurried or wound back. Choose a bird to see its hunger, and how it rates each feeder.
3. **Read the visitors' book.** It has each bird's favorites, the morning's visits and near meetings, and the mornings before. Press Watch on a line to see it happen again, or Tear out to be rid of a morning.
4. **Ask "What if?"** It tries the garden as it stands on the past week's mornings, and shows who would gain or lose breakfast.

The weather repeats each week, with a hawk on the fifth morning and bitter cold on the seventh. The garden and the book are saved in your browser.

The page is HTML and SVG, written in Stet, whose pages are experimental. It has only been tried in Chromium. These need Node 22.15 or later, and some of the tests need Chromium.

    stet run --watch    # serves it at http://127.0.0.1:8080
    stet test           # runs the tests
    stet prove          # proves the claims
    stet release        # writes the site to site/dist

After `stet build`, `slow/two_windows.mjs` races two real Chromium windows for a few minutes. Run it after any change to how the book is saved.

## The rules that it keeps

A morning is worked out in ticks of five seconds, and leaves a *film* of who sat where at each tick. The proofs are about those workings. Nearly all that the page does with them is only tested, as [Where the proofs stop](#where-the-proofs-stop) explains.

**Each perch holds one bird.**
- *Proved:* No two birds share a perch at any tick, and no two recorded visits overlap on one. A bird only sits on a perch that exists, at a feeder that it can eat from. The birds that the page is given to draw are on just the perches that the film has them on.
- *Only tested:* Where they're drawn.

**Every seed taken is deducted from its feeder.**
- *Proved:* Feeders are full at dawn. What's missing from one is exactly what its visits took, and it never goes below empty. A bird that has settled on a perch is never refused a seed while its feeder has one. At every tick, a bird's breakfast is just the seeds that it has taken, and it counts as fed just when they meet its appetite in that weather.
- *Only tested:* The counts of seeds left that the page shows. When a bird takes its next seed, and that it's no sooner than its beak allows.

**A bird chooses by its own hunger, handling time and exposure.**
- *Proved, of what it weighs:* Its hunger comes from the time and from what it has eaten itself. Its handling time comes from its beak and that feeder's seed. Its exposure is the distance to the nearest cover, which counts double for 15 minutes after a hawk appears. The worst bully nearby adds to its fear. More hunger or nearer cover never makes a feeder less appealing. Nor does a quicker seed, if it's just as nourishing.
- *Proved, of when it goes:* A bird leaves cover only once it has rested, and never from 7:57:30. A rested bird goes just when no hawk is overhead, it's peckish or a bully, and food outweighs fear at a feeder that has seed and a perch for it. It makes for the best such feeder. From 7:54 until 7:57:30, a rested bird that has had nothing always goes if there's seed and a perch for it within 4 m of cover, with no bully or hawk about.
- *Only tested:* How long a bird rests, flies and stays, and why it leaves or turns back.

**Rank decides who yields a perch.**
- *Proved:* A bird can land on a taken perch just when it outranks the sitter, and it never moves any other bird. It only picks a taken perch if none is free at that feeder, or if it's a bully, and then it picks the lowest rank's.
- *Only tested:* It lands on the perch that it picked. A bully prefers a taken perch. Who flees from a bully nearby.

**The book lists only visits that happened.**
- *Proved:* For every recorded visit, the film shows that bird on that perch for all of that time. No time on a perch is left out or counted twice, and every visit is over by 8:00. Part of the way through a morning, just the visits that are over are listed.
- *Proved, of what the book keeps:* Its totals are each bird's own visits and seeds at each feeder, and whether it was fed. A morning is never written over another. One that this release wrote always replays just as it was first played. A verdict never has a ribbon for feeding a bird that its morning left hungry.
- *Checked on every replay:* The morning gives the totals and the checksum that were saved. If not, it isn't shown. See [Old mornings](#old-mornings).
- *Only tested:* How a visit ended, the near meetings, and what earns each ribbon. Adding up the mornings for a bird's favorites, though picking the highest is proved. That the page's rows are those of the right morning.

**A morning only leaves the book when you say so, and then it counts nowhere.**
- *Proved:* The page never tears anything out without a yes to its question. Tearing out a morning removes it if the book still has it, the same in every detail, and otherwise changes nothing. Once it's gone, it can't be replayed, compared or given a ribbon. Neither tearing out nor writing loses, changes or renumbers any other morning. The next morning is the one after the newest that remains. Of the mornings that remain and earned a ribbon, it belongs to the earliest.
- *Proved, of putting [two windows' changes](#two-windows-at-once) together:* A morning is only dropped if it was torn out, or if two were written for its day. A day that was just written has a morning. A morning that was torn out is only there if it has been written again.
- *Only tested:* That each change reaches the other windows, is kept for long enough, and ends up in the saved book. That of two mornings for one day, it's the first that stays.
- *Only tested:* That a yes tears out the morning that you were asked about, and no other. That each line asks about its own morning, in the right words, and can't while anything is watched. That the favorites and all else on the page go by what remains, in other tabs and after a reload. That the page changes the saved book in no other way, and that older books open as they did.
- *Only measured:* With a year's book and What if? open, in Chromium on a desktop machine, it takes under half a second.

**Advice is about something real, and can be followed.**
- *Proved:* Giving advice never crashes, for any bird on any morning. Every hungry bird is given a reason, and no fed bird is. If the reason is that nothing suited, the bird could eat from no feeder. If it's the open ground, the bird could eat from one. If it's that the seed ran out, a feeder that it could eat from ended empty. Only a bully is blamed for bullying, and the hawk only on a morning that had one.
- *Proved, of advice about cover or seed that ran out:* The bird's best feeder and its empty ones are found as [Advice](#advice) says. Brush or a move is suggested just when the best feeder is over 2.0 m from cover. Otherwise the seeds that are offered are just those that are more food for that bird. Another pile or feeder is only suggested if one is left to add. A hopper or a seed that's suggested is one that the bird can use, and isn't what that feeder has already.
- *Proved, of advice about time on the perch:* A slow seed is only blamed if the bird took a seed that's less Food for it than another of the six. It's only said to have eaten only the best if it took none such. The feeder to move is then the one that it visited most, just when that's over 2.0 m from cover.
- *Only tested:* Which reason cost a bird the most, and so which advice it gets. That it really was crowded out, slowed by its seed, or kept away by that bully. The words, and that they're about the right feeder and morning. That there is food that the bully can't use, when the advice says to find some.

**A what-if is just what would have happened.**
- *Proved:* The mornings that are compared are the last seven that are in the book, or all if there are fewer, newest first. Each has figures, and can be watched as a what-if, just when it still replays. A morning that's still to come can't be tried. A what-if is that day's morning, worked out as a real one is, with the garden that it's given. With the morning's own garden it's the real morning in every detail, and no bird's share changes.
- *Proved, of the figures:* "Then" is each bird's share on the real morning, and those fed then are the ones that the book has as fed. Gainers and losers are just the birds whose breakfast changes, in pecking order, and they account for the whole difference. The total, each bird's breakfasts and its average share, rounded down, are over just the mornings that replay.
- *Only tested:* That the page tries the garden as it stands, follows each change, and shows each figure in its place.
- *Only measured:* With a year's book, in Chromium on a desktop machine, opening it takes about 0.3 s and following a change under 0.1 s.

**A what-if leaves no trace.**
- *Only tested:* However it ends, the saved book's text is unchanged, all four chapters read as before, and no ribbon is shown as won. The page keeps a what-if apart from the real morning, which is the only one that it ever writes.

**Pieces stand apart.**
- *Proved:* A piece that's added or moved ends up at least 1.6 m from the spruce and from every other piece. There's always room to add one, up to four feeders and two piles.
- *Only tested:* A piece does go where it's sent if there's room, and the arrow keys can reach every spot.

**The piece that you see under the pointer is the one that you pick up.**
- *Only tested:* By mouse or finger, a press goes to the piece that's drawn in front at that point, and so do the keys after it. A letter counts as its own feeder, and shadows and distance labels count as nothing. Where no piece is drawn, a press inside a piece's dashed outline still picks one. The keyboard reaches a piece however it's hidden.

### Where the proofs stop

- They cover every garden and day, and it's proved that working out a morning never crashes. That working out its totals, near meetings and checksum never crashes is only tested, on generated gardens.
- They take as given the tables of birds, seeds, feeders and weather, and the formulas for Food and fear. Tests pin the checksums of 22 mornings, so a new number that changes one of those is noticed.
- Apart from asking before a morning is torn out, they don't reach the page. All that it draws, its controls, saving and loading, and which garden or morning it hands to the rules are only tested.
- That one garden can feed all twelve on each day of the first week is only tested too.

## Old mornings

The book saves each morning's garden, its totals, and a checksum of its visits, near meetings and seeds left. It plays the morning again to list its visits. If that comes out differently, as it may after a release that changes how birds behave, the page says that the book only has that morning's totals. They still count for favorites and ribbons, but the morning can't be watched, and gives no advice.

A morning that was saved before there were checksums is checked by its totals alone, so a change that only moved the times of its visits would get past. A release that changes how birds behave therefore has to refuse those mornings. A test of one such morning fails if it's shown with different visits.

## A book that can't be read

A saved book that can't be read is never replaced by a blank one in silence, and its text isn't lost. That's only tested.

- The page starts a blank book, and says above the garden, "Your saved book couldn't be read, so this is a new one." Beside that, Download the old book saves the text, exactly as it is, as visitors-book.txt.
- The notice stays, through reloads too, until the new book's first morning is written. The old text is then kept in the browser's storage as `journal.unread`, or `journal.unread.2` if that's taken. If the browser has no room to save that morning, the old text stays where it is, and so does the notice.
- A book can't be read, either, if it has no mornings but holds something that the page doesn't know, as when the name of its list is damaged.
- There's no notice if nothing was ever saved, or if the book can be read, even with mornings that no longer replay. A tab that already has a good book open goes on with it, with no notice.
- A saved garden that can't be read gives way to the first garden with no notice, since the book can restore one.

## Advice

At 8:00, each hungry bird gets advice about whatever cost it the most of its morning. Advice is a hint, with no promise of breakfast, and what helps one bird may hurt another. Birds share a line only when their advice is the same. While you arrange, a bird's advice is what it was at 8:00, and speaks of that morning's garden, whatever you've changed since.

**If it wouldn't risk the open,** the advice names the feeder with the highest Food for that bird, of those it can eat from. Ties go to the one nearest cover, then the earliest letter. Distances are rounded down to 0.1 m, as on the tape measure.
- If that's more than 2.0 m from cover, it gives the distance, and suggests piling brush beside it or, if both piles are placed, moving it or a pile.
- Otherwise its seed wasn't worth the risk, and the seeds that are more food for that bird are listed. If there are none, the hawk is blamed.

**If its seed ran out,** the advice names the feeders that it can eat from and that ended empty.
- It suggests a hopper if the bird can use one, in place of the first of those feeders that isn't a hopper.
- It suggests another feeder if fewer than four are hung.
- If neither applies, it suggests changing another feeder's seed, and lists the other seeds that the bird eats. Of the feeders that hold the bird, it prefers one whose seed the bird can't open, and then the one nearest cover. If no other feeder holds the bird, it says to make one a tray too. If all four ran out, it suggests a different seed in the one nearest cover.

**If it lost the most time on the perch,** it's told to find a seed that's more food for the work. But if it took no seed that's less Food for it than the best of the six, the advice is "Ate only the best seed, but ran out of morning." If the feeder that it visited most is over 2.0 m from cover, that goes on as in "Tray B was 11.5 m from cover. Move it a little nearer." Ties go to the earliest letter, and a visit counts even if it took no seed.

**If a bully kept it away,** the advice is to offer something that the bully can't use. Admiral can use all that Rufus can, so for him it's to offer the food in two places.

## What if?

**The comparison.** What if? opens and closes it while arranging, and is disabled while the book is blank. It plays the garden as it stands on the book's last seven mornings, or all of them if there are fewer. Each is that very morning, with only the garden changed. Mornings still to come can't be tried.
- Each morning has a line, newest first: its number, its weather and any hawk, how many were fed then and would be now, and who gains and who loses breakfast, in pecking order.
- Each bird has its breakfasts then and now, and its average share then and now. That's the mean of its whole percents at 8:00, rounded down.
- The total is on the sill, as in "29 of 84 breakfasts with this garden. The book has 16." It's on the screen with the whole garden on a phone, either way up, and at 1280 by 720 even while a seed is chosen.
- A morning that no longer replays keeps its line, but can't be watched and counts in no figure. No older one takes its place. If none can be compared, a sentence says so in place of the figures.
- It follows every finished change within a second, including Undo, Restore and another tab's. A drag counts when the piece is put down.
- It stays open until it's closed or the page is reloaded, but is hidden while anything is watched.

**Watching one.** Watch on a line plays that what-if from 7:00, with the usual controls and thoughts.
- The forecast begins "What if: morning 5.", and the window has a blue frame and a tag.
- It keeps the garden that it began with, whatever another tab does.
- At 8:00 it gives the usual verdict and advice for that garden, and says who gained and lost against the real morning. It wins no ribbon.
- Back to arranging leaves at any moment, and takes the place of Arrange for tomorrow. Watch or Restore in the book ends it too, and then does its usual job, even if that's only to say that a morning no longer replays.
- The book goes on showing only real mornings, in full, and keeps up with another tab's. The row of regulars shows the what-if. Afterwards the garden, Undo, the next morning's number, the regulars' shares and their advice are as they were.

## Tearing out a morning

Every line of Mornings has Tear out, even one that no longer replays. It's disabled while anything is watched, even at 8:00. It asks first: "Tear out morning 8? This can't be undone." Keep it has the focus, and Escape does the same. Only Tear it out changes the book.

- The morning leaves at once. Favorites, ribbons, What if?, the row of regulars, the advice, Visits and Near meetings then go by the mornings that remain. A ribbon belongs to the earliest of those that earned it.
- The others keep their numbers, and so their weather. A morning from the middle leaves a gap that's never filled while a later one remains. What if? reaches back past gaps for its seven mornings.
- The next morning is the one after the newest that remains, or morning 1. With none left, the book is an ordinary blank one.
- The garden and Undo stay as they are.

**In another tab:**
- One that's arranging follows without a reload.
- If it's asking about that same morning, its question is withdrawn, with a notice. An answer never tears out a different morning that has taken the number since. If the tab slept through it all, a new morning with the same number and garden counts as the same one, since nothing in the book tells them apart.
- If it's watching that morning, or a what-if of it, it goes back to arranging, with a notice. Anything else that it's watching goes on.
- A new morning that's under way keeps its number, and is written at 8:00, even if that leaves a gap before it. If the book has a later morning by then, it's dropped with a notice.

**What's saved.** A gap is a `null` in the book's list, and a book with no gaps is saved as it always was. A release from before Tear out can't read a book with a gap, and a tab that's still running one may save its own book over it, so reload such tabs. If the browser can't save at all, the page says so, and the morning is back after a reload.

## Two windows at once

If two windows write or tear out mornings at the same moment, both changes stand, and the windows agree within two seconds.

A browser has no lock on its storage, so one window's save of the book can replace another's. Each change is therefore saved first on a *slip*, under a key of its own that begins `journal.slip.`. Every window shows the saved book with the slips applied, and saves it again if it lacks one. Slips are thrown away once the book has had them all for ten seconds. Closing or reloading a window loses nothing, since the next one to open finds them.

These limits remain:
- A day only holds one morning. If two windows finish the same day at once, the first is kept, and the second is dropped with a notice.
- A window that stalls for over ten seconds in the middle of a save can still undo what another did meanwhile.
- If the storage is too full for a slip, that change can be undone by another window's save at the same moment.
- A window that's still running a release from before slips leaves none, so reload it. Its change can be lost in a race, and a morning that it tears out comes back if that morning's slip is still there. The same goes for a book that's replaced by hand.

## Labels

Every "m to cover" label, feeder's letter and name tag stays inside the picture, and in front of all feeders and piles. Where a label and a letter cross, the letter is in front, since advice relies on it.

## A phone held sideways

On a screen from 667 by 375 to 932 by 430:
- The whole garden, the forecast and the garden's controls are on the screen together, while arranging, while watching and at 8:00. That goes for a what-if too, and for What if? and its total. The controls stand beside the garden, which is neither cropped nor stretched.
- The garden, its name tags and its labels are no smaller than on an upright phone of 390 by 800.
- At least a quarter of the width lies beside the garden, and a swipe there scrolls the page. While arranging, a finger on the garden only drags pieces.
- The comparison, the regulars, the notes and the book are below, and nothing scrolls sideways. A feeder's kind and seed are chosen in the notes, as on any screen.

The layout is tested at 15 sizes, and the swipe at four. The same layout is used for any window from 560 to 992 pixels wide that's at least half again as wide as it's tall.

## Where the brief was silent

- Feeders are filled each dawn, and every bird wakes equally hungry. A hungry bird comes to no harm, and is back the next day.
- Admiral and Spangle are bullies. They take a perch even when another is free, and frighten lower ranks within 4 m.
- A *near meeting* is a bird giving up a perch, fleeing a bully, turning back from another bird, or landing five or ten seconds after another left that feeder. Landing in the very tick that another bird leaves isn't one, unless it drove the other off.
- A bird's favorite seed is the one that has fed it most, and its favorite feeder is the kind that it has visited most.
- A bird that's driven off keeps the seed that it was opening.
- The garden can't be changed during a morning. A morning is saved at 8:00, so a reload before then starts it over. Watch or Restore in Mornings writes the morning that's under way at once, without asking, as Skip to 8:00 would. If two tabs play the same day, the book keeps the first to finish. The second morning is dropped with a notice, along with any ribbon that it would have won.
- Nothing has the focus on arrival or after a reload, so Space scrolls the page. Watch the morning takes the focus when you come back from watching.
- The birds and their numbers are made up for play, and aren't field data.

## The code

In site/src, rules/ has the simulation and its claims, with no vars or views. The rest of the claims about advice are in book/hints.stet. art/ has the pictures, and arrange/, watch/, book/ and compare/ have the four things that one does.

It uses Stet's look, icons, tabs, toasts, dialog, data_table and undo. It leaves out:
- sortable, which orders a list, where these pieces stand anywhere on a lawn
- zoomable, whose dragging and arrow keys would compete with moving a feeder
- shortcuts, since the only keys belong to the piece that has the focus
- tooltips, since the notes beside the window say all there is
