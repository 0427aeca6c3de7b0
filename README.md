# Regulars at the Feeder

This page is a game for someone who likes to watch a bird feeder. Twelve wild birds come to a winter garden, from Admiral the blue jay down to Pip the chickadee, and each weighs your seed against the bullies and the distance to cover. You hang the feeders, watch each morning through the window, and read in a visitors' book who came. Can you arrange it so that even Pip gets breakfast?

## Start it and play

You need Stet, and Node 22.15 or later. Run this in the project's top folder, and open http://127.0.0.1:8080.

    stet run --watch

The garden and the book are saved in your browser, so this example is for one that hasn't opened the page before.

1. **Watch a morning.** The garden has Hopper A, of sunflower, and Tray B, of millet. Press Watch the morning, and wait for two minutes or press Skip to 8:00. The page says "3 of 12 have had breakfast" and "Pip went hungry". Pip's advice is "Hopper A was 5.2 m from cover. Pile some brush right beside it."
2. **Change the garden.** Press Arrange for tomorrow. Then press Hopper A, which is the feeder on the left, and choose Peanuts.
3. **See what that would have done.** Press What if? The page says "6 of 12 breakfasts with this garden. The book has 3." Spangle, Rufus, Domino and Topsy would have gained breakfast, and Bishop would have lost it.
4. **Try it for real.** Press Watch the morning and Skip to 8:00 again. On morning 2, "5 of 12 have had breakfast". Pip isn't one of them yet.

## What's proved, in brief

Stet proves these for every garden and day:
- Each perch holds one bird, and only a higher rank can take it.
- Every seed that's taken is deducted from its feeder.
- A bird chooses by its own hunger, handling time and exposure.
- The visits that are recorded are just the ones that happened.
- Nothing is torn out of the book without a yes, and tearing out one morning changes no other.
- Every hungry bird is given a reason.
- A what-if is just what would have happened.

The proofs are about how a morning and the book are worked out. Apart from asking before a morning is torn out, they don't reach the page. **All that it draws, its controls, saving and loading, and which garden or morning it hands to the rules are only tested.** So are how long a bird stays, the near meetings, and which advice a bird gets. Stet's pages are experimental, and this one has only been tried in Chromium.

The proofs take as given the tables of birds, seeds, feeders and weather, and the formulas for Food and fear. Those are made up for play, and aren't field data. Tests pin the checksums of 22 mornings, so a new number that changes one of them is noticed.

## The rules

This is the only record of the page's rules. A rule is proved only where it says so.

### Arranging

You can hang up to four feeders, choose their kinds and seeds, and place up to two brush piles. Drag a piece, or reach it with the Tab key and use the arrow keys, Enter and Delete. An arrow moves it 0.1 m, or 1 m with Shift. The garden can't be changed during a morning.

**Pieces stand apart.**
- *Proved:* A piece that's added or moved ends up at least 1.6 m from the spruce and from every other piece. There's always room for one that's left to add.
- *Only tested:* A piece does go where it's sent if there's room, and the arrow keys can reach every spot.

**You pick up the piece that you see.** By mouse or finger, a press goes to the piece that's drawn in front at that point, and so do the keys after it. A letter counts as its own feeder, and shadows and distance labels count as nothing. Where no piece is drawn, a press inside a piece's dashed outline picks that one. The keyboard reaches a piece however it's hidden.

### A morning

The hour from 7:00 takes two minutes, and can be paused, hurried or wound back. Choose a bird to see its hunger, and how it rates each feeder. The weather repeats each week, with a hawk on the fifth morning and bitter cold on the seventh. A test shows that one garden can feed all twelve on each day of the first week.

Every bird wakes equally hungry. One that goes hungry comes to no harm, and is back the next day. Admiral and Spangle are *bullies*, who take a perch even when another is free, and frighten lower ranks within 4 m. A bird that's driven off keeps the seed that it was opening.

A morning is worked out in ticks of five seconds, and leaves a *film* of who sat where at each tick. It's proved that this never crashes.

**Each perch holds one bird.**
- *Proved:* No two birds share a perch at any tick, and no two recorded visits overlap on one. A bird only sits on a perch that exists, at a feeder that it can eat from. The birds that the page is given to draw are on just the perches that the film has them on.
- *Only tested:* They're drawn there.

**Every seed taken is deducted from its feeder.**
- *Proved:* Feeders are full at dawn. What's missing from one is exactly what its visits took, and it never goes below empty. A bird that has settled on a perch is never refused a seed while its feeder has one. At every tick, a bird's breakfast is just the seeds that it has taken, and it counts as fed just when they meet its appetite in that weather.
- *Only tested:* The counts of seeds left that the page shows. When a bird takes its next seed, and that it's no sooner than its beak allows.

**A bird chooses by its own hunger, handling time and exposure.**
- *Proved, of what it weighs:* Its hunger comes from the time and from what it has eaten itself. Its handling time comes from its beak and that feeder's seed. Its exposure is the distance to the nearest cover, which counts double for 15 minutes after a hawk appears. The worst bully nearby adds to its fear. More hunger or nearer cover never makes a feeder less appealing. Nor does a quicker seed, if it's just as nourishing.
- *Proved, of when it goes:* A bird leaves cover only once it has rested, and never from 7:57:30. A rested bird goes just when no hawk is overhead, it's peckish or a bully, and food outweighs fear at a feeder that has seed and a perch for it. It makes for the best such feeder. From 7:54 until 7:57:30, a rested bird that has had nothing always goes if there's seed and a perch for it within 4 m of cover, with no bully or hawk about.
- *Only tested:* How long a bird rests, flies and stays, and why it leaves or turns back.

**Rank decides who yields a perch.**
- *Proved:* A bird can land on a taken perch just when it outranks the sitter, and it never moves any other bird. It only picks a taken perch if none is free at that feeder, or if it's a bully, and then it picks the lowest rank's.
- *Only tested:* It lands on the perch that it picked. A bully prefers a taken perch. Who flees from a bully nearby.

### The visitors' book

The book's four chapters are Favorites, Visits, Near meetings and Mornings. Watch, on any line, shows it happen again, and Restore, in Mornings, brings back that morning's garden.

- A morning is written at 8:00, so a reload before then starts it over. Watch or Restore in Mornings writes the one that's under way at once, without asking.
- A bird's favorite seed is the one that has fed it most, and its favorite feeder is the kind that it has visited most.
- A *near meeting* is a bird giving up a perch, fleeing a bully, turning back from another bird, or landing five or ten seconds after another left that feeder. Landing in the very tick that another bird leaves isn't one, unless it drove the other off.

**It lists only visits that happened.**
- *Proved:* For every recorded visit, the film shows that bird on that perch for all of that time. No time on a perch is left out or counted twice, and every visit is over by 8:00. Part of the way through a morning, just the visits that are over are listed.
- *Proved, of what it keeps:* Its totals are each bird's own visits and seeds at each feeder, and whether it was fed. A ribbon belongs to the earliest morning in the book that earned it, and a verdict never has one for feeding a bird that its morning left hungry.
- *Only tested:* How a visit ended, the near meetings, and what earns each ribbon. Adding up the mornings for a bird's favorites, though picking the highest is proved. That the page's rows are those of the right morning. That working out a morning's totals, near meetings and checksum never crashes.

**An old morning is shown as it was, or not at all.** The book saves each morning's garden, its totals, and a checksum of its visits, near meetings and seeds left. To list the visits, it *replays* the morning from that garden.
- *Proved:* A morning that this release wrote always replays just as it was first played.
- *Checked on every replay:* It gives the totals and the checksum that were saved. If it doesn't, as may happen after a release that changes how birds behave, the page says that the book only has that morning's totals. They count for favorites and ribbons, but the morning can't be watched, and gives no advice.
- A morning that was saved before there were checksums is checked by its totals alone, so a change that only moved the times of its visits would get past. A release that changes how birds behave therefore has to refuse those mornings. A test fails if one is shown with different visits.

### Tearing out a morning

Every line of Mornings has Tear out, even one that no longer replays. It's disabled while anything is watched, even at 8:00. It asks first: "Tear out morning 8? This can't be undone." Keep it has the focus, and Escape does the same.

The morning leaves at once, and all of the page then goes by the ones that remain, after a reload too. One from the middle leaves a gap that isn't filled while a later one remains. With none left, the book is an ordinary blank one. Tearing out doesn't touch the garden or Undo.

- *Proved:* The page never tears anything out without a yes to its question. Tearing out a morning removes it if the book still has it, the same in every detail, and otherwise changes nothing. Once it's gone, it can't be replayed, compared or given a ribbon.
- *Proved, of the other mornings:* Neither tearing out nor writing loses, changes or renumbers any of them, so each keeps its weather, and none is ever written over. The next morning is the one after the newest that remains, or morning 1.
- *Only tested:* That each line asks about its own morning, and a yes tears out the one that you were asked about. That the page changes the saved book in no other way.
- *Only measured:* With a year's book and What if? open, in Chromium on a desktop machine, it takes under half a second.

### Advice

At 8:00, each hungry bird gets advice about whatever cost it the most of its morning. Advice is a hint, with no promise of breakfast, and what helps one bird may hurt another. Birds share a line only when their advice is the same. While you arrange, a bird's advice is what it was at 8:00, and speaks of that morning's garden, whatever you've changed since. A feeder is *far* if it's over 2.0 m from cover, and distances are rounded down to 0.1 m, as on the tape measure.

**If it wouldn't risk the open,** the advice names its best feeder, which is the one with the highest Food for it, of those it can eat from. Ties go to the one nearest cover, then the earliest letter.
- If that's far, it gives the distance, and suggests piling brush beside it or, if both piles are placed, moving it or a pile.
- Otherwise its seed wasn't worth the risk, and the seeds that are more Food for that bird are listed. If there are none, the hawk is blamed.

**If its seed ran out,** the advice names the feeders that it can eat from and that ended empty.
- It suggests a hopper if the bird can use one, in place of the first of those feeders that isn't a hopper.
- It suggests another feeder if fewer than four are hung.
- If neither applies, it suggests changing another feeder's seed, and lists the other seeds that the bird eats. Of the feeders that hold the bird, it prefers one whose seed the bird can't open, and then the one nearest cover. If no other feeder holds the bird, it says to make one a tray too. If all four ran out, it suggests a different seed in the one nearest cover.

**If it lost the most time on the perch,** and took a seed that's less Food for it than another of the six, it's told to find one that's more food for the work. If it took none such, the advice is "Ate only the best seed, but ran out of morning." If the feeder that it visited most is far, that goes on as in "Tray B was 11.5 m from cover. Move it a little nearer." Ties go to the earliest letter, and a visit counts even if it took no seed.

**If a bully kept it away,** the advice is to offer something that the bully can't use. Admiral can use all that Rufus can, so for him it's to offer the food in two places.

**Advice is about something real, and can be followed.**
- *Proved, of the reason:* Giving advice never crashes. Every hungry bird is given a reason, and no fed bird is. If the reason is that nothing suited, the bird could eat from no feeder. If it's the open ground, the bird could eat from one. If it's that the seed ran out, a feeder that it could eat from ended empty. Only a bully is blamed for bullying, and the hawk only on a morning that had one.
- *Proved, of the remedy:* These are as the rules above say: the best feeder and what's suggested for it, the empty feeders and whether a hopper or another feeder is suggested, and the choice between the two kinds of advice about time on the perch, with the feeder to move. A hopper or a seed that's suggested is one that the bird can use, and isn't what that feeder has already.
- *Only tested:* Which reason cost a bird the most. That it really was crowded out, slowed by its seed, or kept away by that bully. The words, and that they're about the right feeder and morning. That there is food that the bully can't use, when the advice says to find some.

### What if?

What if? opens and closes a comparison while you arrange, and is disabled while the book is blank. It plays the garden as it stands on past mornings. The comparison stays open until it's closed or the page is reloaded, but is hidden while anything is watched. It follows every finished change within a second, including Undo and Restore. A drag counts when the piece is put down.

- Each morning has a line, even if it no longer replays, with its number, its weather and any hawk, how many were fed then and would be now, and who gains and who loses breakfast.
- Each bird has its breakfasts then and now, and its average share then and now.
- The total is on the sill, as in "29 of 84 breakfasts with this garden. The book has 16." If no morning can be compared, a sentence says so in place of the figures.

**A what-if is just what would have happened.**
- *Proved:* The mornings that are compared are the last seven that are in the book, whatever gaps lie between, or all if there are fewer, newest first. Each has figures, and can be watched as a what-if, just when it still replays, and no older one takes the place of one that doesn't. A morning that's still to come can't be tried. A what-if is that day's morning, worked out as a real one is, with the garden that it's given. With the morning's own garden it's the real morning in every detail, and no bird's share changes.
- *Proved, of the figures:* "Then" is each bird's share on the real morning, and those fed then are the ones that the book has as fed. Gainers and losers are just the birds whose breakfast changes, in pecking order, and they account for the whole difference. An average share is the mean of a bird's whole percents at 8:00, rounded down. The averages, the breakfasts and the total are over just the mornings that replay.
- *Only tested:* That the page tries the garden as it stands, and shows each figure in its place.
- *Only measured:* With a year's book, in Chromium on a desktop machine, opening it takes about 0.3 s and following a change under 0.1 s.

**Watch, on a line, plays that what-if** from 7:00, with the usual controls and thoughts.
- The forecast begins "What if: morning 5.", the window has a blue frame and a tag, and the row of regulars shows the what-if.
- At 8:00 it gives the usual verdict and advice for that garden, and says who gained and lost against the real morning.
- Back to arranging leaves at any moment, and takes the place of Arrange for tomorrow. Watch or Restore in the book ends it too, and then does its usual job, even if that's only to say that a morning no longer replays.
- It leaves no trace, which is only tested. It wins no ribbon, the book goes on showing only real mornings, in full, and the saved text is unchanged. However it ends, the garden, Undo, the next morning's number, the regulars' shares and their advice are as they were.

### What's saved

Books that earlier releases saved still open. A gap is a `null` in the book's list. If the browser can't save at all, the page says so, and a morning that was torn out is back after a reload. A saved garden that can't be read gives way to the first garden with no notice, since the book can restore one.

**A book that can't be read is never replaced in silence, and its text isn't lost.** That includes one that has no mornings but holds something that the page doesn't know, as when the name of its list is damaged.
- The page starts a blank book, and says above the garden, "Your saved book couldn't be read, so this is a new one." Beside that, Download the old book saves the text, exactly as it is, as visitors-book.txt.
- The notice stays, through reloads too, until the new book's first morning is written. The old text is then kept in the browser's storage as `journal.unread`, or `journal.unread.2` if that's taken. If the browser has no room to save that morning, the old text stays where it is, and so does the notice.
- There's no notice if nothing was ever saved, or if the book can be read, even with mornings that no longer replay.

### More than one tab

A *tab* here is any copy of the page that's open in the same browser.

- A tab that's arranging follows the others' gardens and mornings without a reload, and so does its comparison. A what-if keeps the garden that it began with, while the book behind it keeps up.
- A new morning that's under way keeps its number, and is written even if that leaves a gap before it. But a day only holds one morning, which is the first to finish. If another tab finished that day first, or the book has a later one by 8:00, the morning is dropped with a notice, along with any ribbon that it would have won.
- When a morning is torn out, a tab that's watching it, or a what-if of it, goes back to arranging, and one that's asking about it withdraws its question. Both give a notice, and anything else goes on.
- An answer never tears out a different morning that has taken the number since. If the tab slept through it all, a new morning with the same number and garden counts as the same one, since nothing in the book tells them apart.
- A tab that has a good book open goes on with it, with no notice, if the saved one becomes unreadable.

**If two tabs write or tear out mornings at the same moment, both changes stand,** unless they wrote the same day, and the tabs agree within two seconds. A browser has no lock on its storage, so each change is first saved on a *slip*, under a key of its own that begins `journal.slip.`. Every tab shows the saved book with the slips applied, and saves it again if it lacks one. Slips are thrown away once the book has had them all for ten seconds. Closing or reloading a tab loses nothing, since the next one to open finds them.
- *Proved, of applying the slips:* A morning is only dropped if it was torn out, or if two were written for its day. A day that was just written has a morning. A morning that was torn out is only there if it has been written again.
- *Only tested:* That each change reaches the other tabs, is kept for long enough, and ends up in the saved book. That of two mornings for one day, it's the first that stays.

These limits remain:
- A tab that stalls for over ten seconds in the middle of a save can undo what another did meanwhile.
- If the storage is too full for a slip, that change can be undone by another tab's save at the same moment.
- Reload any tab that's running an old release. One from before Tear out can't read a book with a gap, and may save its own over it. One from before slips leaves none, so its change can be lost in a race, and a morning that it tears out comes back if that morning's slip is still there. The same goes for a book that's replaced by hand.

### On the screen

- Nothing has the focus on arrival or after a reload, so Space scrolls the page. Watch the morning takes the focus when you come back from watching.
- Every "m to cover" label, feeder's letter and name tag stays inside the picture, and in front of all feeders and piles. Where a label and a letter cross, the letter is in front, since advice relies on it.
- What if?'s total is on the screen with the whole garden on a phone, either way up, and at 1280 by 720 even while a seed is chosen.

Any screen from 560 to 992 pixels wide that's at least half again as wide as it's tall gets the layout for a phone held sideways. These hold from 667 by 375 to 932 by 430, where the layout is tested at 15 sizes and the swipe at four:
- The whole garden, the forecast and the garden's controls, including What if?, are on the screen together, while arranging, while watching a morning or a what-if, and at 8:00. The controls stand beside the garden, which is neither cropped nor stretched.
- The garden, its name tags and its labels are no smaller than on an upright phone of 390 by 800.
- At least a quarter of the width lies beside the garden, and a swipe there scrolls the page. While arranging, a finger on the garden only drags pieces.
- The comparison, the regulars, the notes and the book are below, and nothing scrolls sideways.

## The code

The page is HTML and SVG, written in Stet. Some of its tests need Chromium.

    stet test       # runs the tests
    stet prove      # proves the claims
    stet release    # writes the site to site/dist

After any change to how the book is saved, run `stet build && slow/two_windows.mjs`. It races two copies of the page in a real Chromium for a few minutes.

| In site/src | What's there |
|-|-|
| app.stet | The page as a whole, and the claims that nothing is torn out without a yes. The other files beside it draw the garden, the row of regulars and their notes. |
| rules/ | The simulation and nearly all of the claims, with no vars or views. Start at morning.stet. The book's rules are in entry.stet, journal.stet, slip.stet, profile.stet and ribbons.stet, and advice is worked out in obstacles.stet and remedies.stet. |
| arrange/ | The garden as it's being changed, with Undo. Its state is in plan.stet. |
| watch/ | Watching a morning. scene.stet says what the window can show, and viewing.stet plays it. |
| book/ | The chapters and the verdict. saving.stet does all of the book's loading and saving, and hints.stet has the words of the advice, with the rest of its claims. |
| compare/ | What if?'s comparison. |
| art/ | The pictures. |

The tests of x.stet are in x.tests. Besides those, screens.tests covers layout, book/slips.tests covers races between tabs, and compare/watching.tests covers watching a what-if. Shared steps are in helpers.tests, and sample gardens and books are in rules/samples.tests. A spec function, a claim or a test's model may look like a copy of the code that it checks. Keep them apart, so that one mistake can't change both.

It uses Stet's look, icons, tabs, toasts, dialog, data_table and undo. It leaves out:
- sortable, which orders a list, where these pieces stand anywhere on a lawn
- zoomable, whose dragging and arrow keys would compete with moving a feeder
- shortcuts, since the only keys belong to the piece that has the focus
- tooltips, since the notes beside the window say all there is
