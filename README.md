# Creases in the Napkin

A logic puzzle. You're an apprentice waiter who has shaken out a fancy napkin, and you have to work
out which of its creases were ridges and which were valleys. There are 100 napkins in each of four
sizes.

- **Click a crease** for a ridge, again for a valley, and again to clear it. A right click goes the
  other way. Those with a diamond pin were labeled for you. With a mouse, the middle half of a
  crease is always its own, while a finger has a point's whole halo to aim at.
- **Click a point** to see its wedges in the close-up, where you can label its creases too. Once the
  point lies flat, a swatch of its cloth folds itself up.
- **Ask for a hint,** and the head waiter explains the next step, or points out a slip.
- **Press "Try it"** to follow a guess in pencil, as [Trials](#trials) explains.
- **Press "Copy link"** to send the napkin as it stands, as [Links](#links) explains.
- **With a keyboard,** the arrows move between points, 1 to 8 label creases, and H gives a hint. T
  begins a trial, and R, K and C rub it out, keep it and conclude. Only the arrows, undo and redo
  repeat while they're held. If you reach the sizes by the Tab key, Left and Right change the size.

Your labels are kept in the browser, and each size opens at the napkin that you last had there. The
address names the napkin, and carries none of your labels. Once you've finished a napkin it stays
done, and counts once, however often you start it over. Start over doesn't ask first. Undo takes it
back, until a reload, another napkin or another tab's labels clear the history.

If a napkin's saved entry can't be read, that napkin starts afresh and isn't done, and the others
keep their work. The page says so once, and keeps the damaged text in the browser's storage under
"napkins.unread". Labels or a trial that don't fit their napkin count as damage too.

If a save fails, as when storage is full, the page says so, and keeps the work until the tab is
closed or reloaded. Once there's room, the tab's next move saves all of it, on every napkin, and so
does opening a napkin there or pressing "Try again". The notice then goes. If it's dismissed, it
comes back only for a failure after saving has worked again. **If another tab saves the same napkin
meanwhile, the saved labels replace the unsaved ones,** though a finished napkin stays done.

It's written in Stet, whose pages are experimental. It has only been tried in Chromium.

    stet run --watch                  # serves the page, and needs Node 22.15 or later
    stet prove --thorough
    stet test --thorough --scripts

## The rules that it keeps

1. At each inner meeting point, ridges and valleys differ in number by two.
2. There, a wedge that's narrower than both its neighbors has one of each. A tie isn't narrower.
3. The rules count angles in whole steps of 45°, so nothing is rounded.
4. At most a third of the creases are labeled at the start, and deduction settles the rest. Up to
   dinner size, it's enough to look at one point at a time. A banquet napkin also needs a crease to
   be tried both ways, to see which of them leads to a broken rule.
5. The page claims flatness only around single points, and never for the whole napkin.
6. A kind and a number always give the same napkin, since addresses and saved labels rely on that.
7. A napkin is done just when it has been finished at some time, unless its own saved entry has been
   damaged.
8. Damage to one napkin's entry never costs the player their work on another.
9. If the sure labels are right, neither Conclude nor a hint ever gives a wrong sure label.
10. Pencil never becomes sure unless the player keeps it.
11. Rub out leaves the labels just as they were before the trial.
12. A link shows just the ridges and valleys that the player saw when they copied it.
13. Opening a link never changes the player's work on another napkin.
14. What the player does in one tab never costs them work on another napkin, however close together
    the tabs act. Just looking at a napkin changes no work, even its own.
15. Every move is saved, or the player has been told that saving has failed since it last worked.

The two crease rules don't quite guarantee that a point folds flat. With wedges of 45°, 45°, 135°
and 135°, for one, they allow a labeling whose cloth would pass through itself. The page says that
such a point "jams", and gives it a "!". No answer has one, and you never need more than the two
rules to find an answer.

## Trials

"Try it" begins a trial on any unsolved napkin. Until it ends, every way of labeling writes in
pencil, and the earlier labels are *sure* and can't be changed. The first crease that's penciled is
the *guess*, even if its label is switched. Clearing it clears all the pencil, and the trial awaits
a new guess. Points' signs and the close-up judge all labels together. The progress line, the finish
and "done" go by sure labels alone.

Pencil is drawn in an outlined white sleeve, and the guess has a dark blot. A screen reader hears
"sure", "in pencil" or "in pencil, the guess" after the label. Where the card is below the napkin,
as on a phone, the buttons and the head waiter come before the close-up.

- **Rub out** removes the pencil.
- **Keep** makes it all sure, right or wrong.
- **Conclude** removes the pencil, and gives the guess's crease the opposite label, as sure. It's
  available just when the sure labels alone break no point, but with the guess and the forced pencil
  they do. A jam isn't a break.

A label is *forced* if its opposite would break a point at one of its ends, given only the sure
labels, the guess, and pencil already found to be forced. The order of later clicks doesn't matter.
The head waiter names the point that lets you conclude. Failing that, he says that a break proves
nothing, and names a point that the sure labels break by themselves, or else an unforced crease.

Where no single point helps, a hint begins a trial with a guess that will break, and further hints
pencil only what the break needs. In a trial, a hint gives the first of these that applies:

1. A slip in the sure labels. Taking it also rubs out the trial. Pencil is never called a slip.
2. Conclude.
3. A forced label that isn't penciled, with its point and reason. It replaces pencil that says the
   opposite.
4. Keep, if the napkin is full and no point breaks.
5. Rub out.

With no guess yet, asking for a hint ends the trial at once, and the hint is the usual one.

Beginning a trial, each pencil change and each ending are steps for Undo and Redo. Taking a hint is
one step, even if it both begins a trial and makes the guess. Start over ends a trial too. A trial
is saved with its napkin, and other tabs show it.

## Links

"Copy link" copies a link to the napkin with every label on it, right or wrong, and changes nothing.
If the browser refuses, a dialog shows the link to copy by hand. A trial goes with the link, so
pencil arrives as pencil, with the same guess (rules 10 and 12).

Opening a link replaces the opener's labels and trial on that napkin, as one step for Undo, and the
address becomes the plain one. If nothing differs, there's no step. The labels are then the opener's
own, so a link to a finished napkin makes it done, and no link takes that mark away.

Work is *displaced* if one of the opener's labels is cleared or switched, or goes from sure to
pencil or back, or if their guess is no longer the guess. A link that only adds to their work
displaces none. The notice of displaced work has a button for Undo, and stays until it's dismissed,
the labels change or another napkin is opened.

A link is damaged if its labels are cut short, can't be read, don't fit the pins or make a trial
that can't be, or if it names no napkin. None of its labels is used, and the page says so until
that's dismissed. With no napkin named, the latest one opens.

A link looks like `?napkin=cocktail-1&labels=nvbrvvbrbrbrb`. The first letter is `t` if a trial is
on, and `n` if not. Then each crease has one: `b` for blank, `r` and `v` for a sure ridge and
valley, `p` and `q` for those in pencil, and `P` or `Q` for the guess. Links that have been sent
rely on these letters.

## Limits

- Napkins repeat their patterns. Apart from turns and mirrors, the four sizes have 8, 57, 83 and 99,
  and Cocktail Nos. 39 and 79 are one puzzle in disguise.
- The swatch's flaps are stiff, so where six or eight creases meet, they may clip or jump past each
  other on the way. Fully folded, they're in an order that real cloth could take.
- A browser that's killed may lose its last minute of play.
- If two tabs change the same napkin at nearly the same moment, either change may stand, even if the
  other one finished it.
- Labels that don't fit a napkin are only noticed when it's opened, and it counts as done until then
  if it was before. Damage that leaves a possible entry, such as "ridge" for "blank", isn't noticed.
  Only the latest damaged text is kept aside, and only once the browser has room for it.
- An entry names its napkin twice, but those of the first versions don't until this one opens. If
  damage before then gives one another napkin's number, and its labels happen to fit that napkin's
  pins, it can pass for that napkin's own, against rules 7 and 8. Of two such entries for one
  napkin, the page keeps the one with fewer slips.
- Hints reach a break with no pencil to spare, but not always by the shortest way that there is.
- An earlier version doesn't see work that this one saved. If a tab still runs one, its work on a
  napkin shows here only until this version has changed that napkin. Its done marks always count,
  even if this version's entry is damaged. Mending damage to its save can undo a move that it makes
  at that very moment. A version from before trials drops the trials that other earlier ones saved.
- Work that a link displaced is kept only for Undo, so it's gone once that history is cleared.
- Damage that leaves a possible link isn't noticed, such as another napkin's number if the labels
  fit its pins too. A link that's cut before the end of "&labels" is a plain address.
- With both a mouse and a touch screen, a finger may get the mouse's smaller target at the one point
  that the mouse came to last.
- In a narrow window, once a key has been pressed, the notice of a failed save can cover the sizes
  until it's dismissed.

## What's proved

The proofs cover the game's logic, and not the page around it. What's drawn, what a click does and
what reaches the browser's storage are only tested.

Where a rule below says *forced* of pencil, the proof takes the code's word for it. That the code
means what [Trials](#trials) means by it is only tested. Rule 9 doesn't depend on that.

**Points and wedges**
- A pattern has a point just where its lines meet inside the cloth, with just the lines that meet
  there. A crease is counted at each of its inner ends, as the same crease.
- A point has as many wedges as creases, and each crease leaves it in the direction that's listed.
  The wedges are whole steps of 45° from one crease to the next, and make one full turn.

**Puzzles**
- The check of a labeled point means just rules 1 and 2.
- Deduction never adds a label that some answer would contradict. So just one labeling keeps a
  puzzle's starting labels and obeys both rules at every point.
- Every puzzle is checked as it's made: it has an answer, that answer passes the flatness check at
  each point, and at most a third of the creases are labeled at the start. It's proved that no
  puzzle is offered without passing.

**Play**
- A starting label can't be changed, even by damaged saved data. Earlier labels that fit the napkin
  are put back just as they were.
- A game counts as solved just when its labels are the answer.
- A point is judged to break a rule just when no way of filling its blanks obeys both. No point is
  judged broken or jammed while the player's labels are right, and a napkin that's full but wrong
  always has a broken one.
- The close-up's verdict on each rule is right. The count is broken just when no way of filling the
  blanks leaves it two apart, and the wedge rule just when a narrow wedge has two of a kind.

**Trials**
- Pencil never covers a sure label. Beginning a trial, labeling during one and rubbing it out each
  leave the sure labels as they were, and Keep adds just the pencil to them (rules 10 and 11).
- The first crease that's penciled is the guess until it's cleared, which clears all the pencil.
- Conclude is available just when the sure labels break no point, and the guess and the forced
  pencil do. It changes only the guess's crease, to the opposite label, and if the sure labels were
  right, they still are (rule 9).
- The point that's picked for the head waiter to call broken really is broken. Picking an unforced
  crease there is only tested.

**Saving**

These are about one tab's list of saved napkins, and what it has waiting to be written. Reading from
the browser, writing to it, warning of a failure and counting the done napkins are only tested.
- Saving one napkin leaves every other napkin's labels and trial as they were. Remembering which
  napkin was opened last changes no labels or trial.
- Saving a napkin's answer marks it as done. No other save gives or takes away that mark, unless
  the napkin starts afresh.
- A napkin whose saved labels or trial don't fit starts afresh, and every other keeps its work and
  its mark. That never happens to one whose labels and trial fit.
- A move queues a write of no other napkin's entry, and opening a napkin or mending damage queues
  none at all. The rest of rule 14 is only tested: that entries have different keys, and that
  mending sets aside only what's damaged.
- Taking in other tabs' saves leaves unsaved work waiting, unless one of them changed that same
  napkin's entry. What happens then is only tested, and so is rule 15.

**Links**
- A link's letters read back as just the sender's sure labels, pencil and guess. The rest of rule 12
  is only tested: putting them in the address, and on the opener's napkin.
- Letters are accepted only if they could have been copied from that napkin, so never if there are
  too few or too many. Reading them never panics.
- Work counts as displaced just when one of its sure labels, its penciled labels or its guess isn't
  the same in the link.
- That a link leaves other napkins alone (rule 13) is proved only as far as Saving goes. That its
  labels are saved like any others, and to the napkin that it names, is only tested.

**Hints**
- There's a hint until the napkin is solved. One that offers a sure label has the answer's, for a
  crease that doesn't have it yet.
- Outside a trial, the search for a hint finds a slip just when the player has made one. If it names
  a point, that point does force the label. If it calls for a trial, no single point helps, and
  deduction from the guess breaks a point. That the player is offered what it found is only tested.
- In a trial with a guess, a hint points out a slip just when a sure label is wrong, so pencil is
  never called a slip. Otherwise it offers Conclude just when that's available. It offers Keep only
  if that finishes the napkin.
- With no slip and no Conclude, it offers forced pencil, or else Keep, or else Rub out. That it looks
  for that pencil from just the sure labels, the guess and the pencil they force is only tested.
- Taking a hint leaves right sure labels right (rule 9), and makes no pencil sure unless it's Keep
  (rule 10). That it does what it offered, and is withdrawn when the labels change, is only tested.

Deduction, checking a puzzle, judging its points or a trial, and finding a hint always end, and
never panic, unless they run out of stack or memory. They need a label for each crease and a point
that exists, and that's checked as they run wherever it isn't proved. Everything else above holds
for code that runs to its end. It isn't proved that designing a napkin ends, or that it or the page
never panics.

## What's only tested

- That all 400 napkins can be made, are settled by deduction as rule 4 says, and never need a hint
  that just reads the answer. Both rules are checked again on each, from the creases' ends and in
  degrees.
- Rule 6. All 400 are compared with their fingerprints, and twelve of them as the page draws them.
- That lines never cross in the middle of a square, and that no point is listed twice.
- That the flatness check is right. It's compared with trying every stack of layers, for each kind
  of point and each way to label it.
- Which of the two rules a hint credits, on every kind of point with every labeling.
- Rule 5. Each sentence about folding or flatness has to be on a list in wording.tests, on each of
  the screens that it visits.
- What the page draws and says: each point's sign, each crease's place and label, the close-up, the
  hints and the help.
- That ridges are solid and red, and valleys dashed and blue, on the napkin, in the close-up and in
  the legend, and that pencil and the guess differ from sure labels in light and dark.
  test/threads.mjs reads the built page's pixels in Chromium.
- That hints finish all 100 banquets, and that a slow model of a trial refuses Conclude without any
  one label that they penciled. The same goes for hints that start from a player's own pencil.
- Clicks, keys, trials, links, undo, the count of done napkins, and saving in the browser. Two tabs
  are compared with a plain model, and again while storage fills and empties (rule 15).
- Rule 14. Two tabs play without seeing each other's writes, which are then merged in either order.
  test/two_tabs.mjs races real tabs in Chromium.
- That earlier versions' saves open, with their trials and done marks.
- That all four arrows move between points after a mouse or a finger has pressed a size.
- That text has at least 4.5 to 1 in Chromium's light and dark high-contrast themes, apart from
  disabled buttons. test/contrast.mjs reads the pixels of six screens.
- The notices about links. test/refused_copy.mjs has Chromium refuse to copy.
- Rule 8, and the notice. In an earlier version's save, each character of six entries is lost or
  changed, and the save is cut short at every length. An entry under its own key is damaged in five
  ways.
- That the mouse finds the middle half of the shortest creases, on one napkin of each size, and that
  a point still takes a click on its dot and a tap in its halo.
- That the napkin gets its share of the window, and that the buttons stay put. Where the window is
  very short, they can still shift.
- That at 390×780, the whole napkin, the head waiter's words and the buttons are in view together,
  with touch or a mouse. Each kind of remark leaves a line to spare, for a wider typeface.
- That the tools share a row with the hint button from 320 pixels up, on a touch screen too.
- That two wedges of a swatch overlap as the crease between them says, and that every swatch ends in
  an order that real cloth could take, with its face on top just when ridges outnumber valleys.

The shading and the folding swatch are illustrations, and no rule depends on them.

## The code

| In site/src | What it has |
|-|-|
| logic/ | The rules, deduction, puzzles, games, trials, hints and links, with most of the claims |
| making/ | Designing patterns and choosing their starting labels, from a seed |
| pictures/ | The geometry of the shading and of the folding swatch, and the order of its layers |
| play.stet, commands.stet | The page's state, and the keys |
| drawer.stet, shelf.stet | What's saved, and where in the browser's storage it goes |
| app.stet, views/ | The markup, with a style sheet beside each file |

Each napkin is saved under a key of its own, such as "napkins/dinner-7", which only a move on that
napkin may write (rule 14). Earlier versions kept them all under "napkins". That's still read, and
is rewritten only to mend damage or to name its entries.

A change to making/, to deduction or to the order of a pattern's creases can change which napkin a
number gives, and the tests then fail on making/published.txt. Mend the code and not that file, or
players' addresses and saved labels would point at other napkins.

The page uses Stet's look, icons, tabs, dialog, toasts, tooltips, shortcuts and undo. It leaves out
extra/zoomable, whose double click and arrow keys are needed here for labeling and moving. The
close-up does the magnifying instead. It also leaves out `storage.slot`, which has just one key, and
`storage.records`, which loads only after the page has opened and saves a moment after a move.
