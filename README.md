# Creases in the Napkin

This is a logic puzzle about the rules that let cloth fold flat. You're an apprentice waiter who has
shaken out a fancy napkin, and you have to work out which of its creases were ridges and which were
valleys. There are 100 napkins in each of four sizes: cocktail, luncheon, dinner and banquet.

It's a web page with no server. It's written in Stet, whose pages are experimental, and it has only
been tried in Chromium.

## Run it

You need Stet, and Node 22.15 or later. Run this at the top of the project:

    stet run --watch

Then open <http://127.0.0.1:8080/?napkin=cocktail-1>. Below the napkin, the page says "8 creases
left · 0 of 4 points flat". A crease is named by its two ends, from the letters and numbers along
the napkin's edges. Try these moves:

- Click C1–C2, which runs down from the middle of the top edge. It becomes a ridge, and the close-up
  says that point C2 "breaks a rule".
- Click it again, and it becomes a valley.
- Click A2–C2 to make it a ridge. C2 now "lies flat", and the page says "6 creases left · 1 of 4
  points flat".
- Press "Hint". The head waiter says, "The narrow wedge at B3 needs one of each, so B3–B5 is a
  valley."

## How to play

Label every crease so that rules 1 and 2 below hold wherever creases meet inside the napkin.

- **Click a crease** for a ridge, again for a valley, and again to clear it. A right click, or a
  click with Shift, goes the other way. Creases with a diamond pin were labeled for you. With a
  mouse, the middle half of a crease is always its own, while a finger has a point's whole halo.
- **Click a point** to see its wedges in the close-up, where you can label its creases too. Once the
  point lies flat, a swatch of its cloth folds itself up.
- **Ask for a [hint](#hints),** and the head waiter explains the next step or points out a slip.
- **Press "Try it"** to follow a guess in pencil, which is called a [trial](#trials).
- **Press "Copy link"** for a [link](#links) to the napkin as it stands.
- **Start over** doesn't ask first, but Undo takes it back. A reload, another napkin or another
  tab's labels clear the history for Undo.
- **With a keyboard,** the arrows move between points, 1 to 8 label creases, and H gives a hint. T
  begins a trial, and R, K and C rub it out, keep it and conclude. Only the arrows, undo and redo
  repeat while they're held. Left and Right change the size only if the Tab key has reached it.

Where the window is narrow, as on a phone, the buttons and the head waiter come below the napkin
and before the close-up.

## The rules that it keeps

1. At each inner meeting point, ridges and valleys differ in number by two.
2. There, a wedge that's narrower than both its neighbors has one of each. A tie isn't narrower.
3. The rules count angles in whole steps of 45°, so nothing is rounded.
4. At most a third of the creases are labeled at the start, and deduction settles the rest. Up to
   dinner size, it's enough to look at one point at a time. A banquet napkin also needs a crease to
   be tried both ways, to see which of them leads to a broken rule.
5. The page claims flatness only around single points, and never for the whole napkin.
6. A size and a number always give the same napkin, since addresses and saved labels rely on that.
7. A napkin is done just when it has been finished at some time, unless what's saved of it has been
   damaged. It counts once, however often it's started over.
8. Nothing that happens to one napkin changes the work on another. That goes for damage to its
   saved entry, for a link to it, and for a move in any tab, however close together the tabs act.
   Just looking at a napkin changes no work, even its own.
9. If the sure labels are right, neither Conclude nor a hint ever gives a wrong sure label.
10. Pencil never becomes sure unless the player keeps it.
11. Rub out leaves the labels just as they were before the trial.
12. A link shows just the ridges and valleys that the player saw when they copied it.
13. Every move is saved, or the player has been told that saving has failed since it last worked.

Rules 1 and 2 don't quite guarantee that a point folds flat. With wedges of 45°, 45°, 135° and 135°,
for one, they allow a labeling whose cloth would pass through itself. The page says that such a
point "jams", and gives it a "!". No answer has one, and you never need more than the two rules to
find an answer.

### Trials

A trial can begin on any unsolved napkin. Until it ends, every way of labeling writes in pencil, and
the earlier labels are *sure* and can't be changed. The first crease that's penciled is the *guess*,
even if its label is switched. Clearing it clears all the pencil, and the trial awaits a new guess.
Points' signs and the close-up judge all labels together. The progress line, the finish and "done"
go by sure labels alone.

Pencil is drawn in an outlined white sleeve, and the guess has a dark blot. A screen reader hears
"sure", "in pencil" or "in pencil, the guess" after the label.

Start over ends a trial, and so do these three buttons:

- **Rub out** removes the pencil.
- **Keep** makes it all sure, right or wrong.
- **Conclude** removes the pencil, and gives the guess's crease the opposite label, as sure. It's
  available just when the sure labels alone break no point, but with the guess and the forced pencil
  they do. A jam isn't a break.

A label is *forced* if its opposite would break a point at one of its ends, given only the sure
labels, the guess, and pencil already found to be forced. The order of later clicks doesn't matter.
The head waiter names the point that lets you conclude. Failing that, he says that a break proves
nothing, and names a point that the sure labels break by themselves, or else an unforced crease.

Beginning a trial, each pencil change and each ending are steps for Undo and Redo.

### Hints

One press explains a hint, and a second takes it. That's one step for Undo, even if it both begins a
trial and makes the guess. Where no single point helps, a hint begins a trial with a guess that will
break, and further hints pencil only what the break needs. In a trial, a hint is the first of these
that applies:

- It points out a slip in the sure labels, and taking it also rubs out the trial. Pencil is never
  called a slip.
- It offers Conclude.
- It gives a forced label that isn't penciled, with its point and reason. That replaces pencil that
  says the opposite.
- It offers Keep, if the napkin is full and no point breaks.
- It offers Rub out.

With no guess yet, asking for a hint ends the trial at once, and the hint is the usual one.

### Links

The page's address names the napkin, and carries no labels. A link has every label, right or wrong,
and any trial, so pencil arrives as pencil with the same guess. Copying one changes nothing. If the
browser refuses to copy it, a dialog shows it to copy by hand.

Opening a link replaces the opener's labels and trial on that napkin, as one step for Undo, and the
address becomes the plain one. If nothing differs, there's no step. The labels are then the opener's
own, so a link to a finished napkin makes it done, and no link takes that mark away.

Work is *displaced* if one of the opener's labels is cleared or switched, or goes from sure to
pencil or back, or if their guess is no longer the guess. A link that only adds to their work
displaces none. The notice of displaced work has a button for Undo, and stays until it's dismissed,
the labels change or another napkin is opened.

A link is damaged if its labels are cut short, can't be read, don't fit the pins or make a trial
that can't be, or if it names no napkin. None of its labels is used, and the page says so until
that's dismissed. An address that names no napkin opens the latest one.

A link looks like `?napkin=cocktail-1&labels=nvbrvvbrbrbrb`. The first letter is `t` if a trial is
on, and `n` if not. Then each crease has one: `b` for blank, `r` and `v` for a sure ridge and
valley, `p` and `q` for those in pencil, and `P` or `Q` for the guess. Links that have been sent
rely on these letters.

### Saving

The browser keeps each napkin's labels, trial and done mark, and other tabs show them. That's the
napkin's *entry*, which has a key of its own, such as "napkins/dinner-7". Only a move on that napkin
writes it. Each size opens at the napkin that you last had there.

If an entry can't be read, or its labels or trial don't fit, that napkin starts afresh and loses the
entry's done mark. The page says so once, and keeps the damaged text under "napkins.unread".

If a save fails, as when storage is full, the page says so, and keeps the work until the tab is
closed or reloaded. Once there's room, the tab's next move saves all of it, on every napkin, and so
does opening a napkin there or pressing "Try again". The notice then goes. If it's dismissed, it
comes back only for a failure after saving has worked again. **If another tab saves the same napkin
meanwhile, the saved labels replace the unsaved ones,** though a finished napkin stays done.

Before napkins had entries, the page kept them all in one text under "napkins". That *earlier save*
still gives its work to each napkin that has no entry. Its done marks count even if a napkin's entry
is damaged. Damage to it is treated like damage to an entry. It's rewritten only to mend that, or to
give each napkin in it the second name that an entry has.

## Limits

- Napkins repeat their patterns. Apart from turns and mirrors, the four sizes have 8, 57, 83 and 99,
  and Cocktail Nos. 39 and 79 are one puzzle in disguise.
- The shading and the swatch are illustrations, and no rule depends on them. The swatch's flaps are
  stiff, so where six or eight creases meet, they may clip or jump past each other on the way. Fully
  folded, they're in an order that real cloth could take.
- Hints reach a break with no pencil to spare, but not always by the shortest way that there is.
- With both a mouse and a touch screen, a finger may get the mouse's smaller target at the one point
  that the mouse came to last.
- In a very short window, the buttons can shift as the head waiter's words change.
- In a narrow window, once a key has been pressed, the notice of a failed save can cover the sizes
  until it's dismissed.
- Work that a link displaced is kept only for Undo, so it's gone once that history is cleared.
- Damage that leaves a possible link isn't noticed, such as another napkin's number if the labels
  fit its pins too. A link that's cut before the end of "&labels" is a plain address.
- A browser that's killed may lose its last minute of play.
- If two tabs change the same napkin at nearly the same moment, either change may stand, even if the
  other one finished it.
- Labels that don't fit a napkin are only noticed when it's opened, and it counts as done until then
  if it was before. Damage that leaves a possible entry, such as "ridge" for "blank", isn't noticed.
  Only the latest damaged text is kept aside, and only once the browser has room for it.
- The oldest of the earlier saves name each napkin only once, until this page opens them. If damage
  before then gives some labels another napkin's number, and they happen to fit its pins, they can
  pass for its own, against rules 7 and 8. Of two such sets for one napkin, the page keeps the one
  with fewer slips.
- A tab that still runs a version from before entries doesn't see work that's saved in them.
  Mending its save can undo a move that it makes at that very moment. A version from before trials
  also drops the trials in an earlier save.

## What's proved

The proofs cover the game's logic for every input, and not the page around it. These two commands
run the proofs and the tests:

    stet prove --thorough
    stet test --thorough --scripts

- **Patterns.** A pattern has a point just where its lines meet inside the cloth, with just those
  lines. A crease is the same crease at both its ends. A point's wedges run from each crease to the
  next, and make one full turn (rule 3).
- **Puzzles.** The check of a point means just rules 1 and 2. Deduction never contradicts an answer,
  so each puzzle has just one. No puzzle is offered unless it passes a check, as it's made, that it
  has an answer, lies flat at each point and has at most a third of its creases labeled.
- **Play.** A starting label never changes, even by damaged data, and earlier labels that fit are
  put back exactly. A game is solved just when its labels are the answer.
- **Verdicts.** A point is called broken just when no way of filling its blanks obeys both rules,
  and the close-up's verdict on each rule is right. Right labels never get a "!", and a napkin
  that's full but wrong always has one.
- **Trials.** The guess, Rub out, Keep and Conclude do what [Trials](#trials) says, and keep rules 9
  to 11. Pencil never covers a sure label. A point that's picked for the head waiter to call broken
  really is.
- **Hints.** There's a hint until the napkin is solved, and it points out a slip just when a sure
  label is wrong. A sure label that it offers is right and new, a point that it names does force its
  label, and a guess comes only when no single point helps and deduction from it breaks one. In a
  trial, hints come in the order above, and Keep only if it finishes the napkin. Taking one keeps
  rules 9 and 10.
- **Links.** A link's letters read back as just the sender's work. Letters are accepted only if they
  could have been copied from that napkin, and reading them never panics. Work counts as displaced
  just when [Links](#links) says so.
- **Saving.** A tab has each napkin just as its entry and any earlier save give it, counting writes
  that are still waiting. A move saves its napkin's work, and marks it done if that's the answer. It
  changes no other work or mark, and writes no other entry. Opening a napkin changes no work or
  mark, and writes no entry. Other tabs' saves leave unsaved work waiting, unless they change that
  same entry.
- **Mending.** The open napkin starts afresh, without its entry's mark, if its saved work doesn't
  fit. Work that fits is kept, and so is its mark, unless an earlier save has that napkin marked on
  work that doesn't fit. Every other napkin keeps its work and its mark, and no entry is written.

Deduction, checking a puzzle, judging its points or a trial, and finding a hint always end, and
never panic, unless they run out of stack or memory. They need a label for each crease and a point
that exists, and that's checked as they run wherever it isn't proved. Everything else above holds
for code that runs to its end. It isn't proved that designing a napkin ends, or that it or the page
never panics.

## What's only tested

- **Puzzles.** All 400 can be made, keep rules 4 and 6, and never need a hint that just reads the
  answer. Lines never cross in the middle of a square, and no point is listed twice. The flatness
  check agrees with trying every stack of layers.
- **Trials.** The code means by *forced* what Trials does, and rightly picks an unforced crease to
  name. The proofs take its word for what's forced, though rule 9 doesn't depend on that.
- **Hints.** A hint credits the right crease rule, reasons from just the sure labels, the guess and
  the pencil they force, does what it offered, and is withdrawn when the labels change. Hints finish
  all 100 banquets with no pencil to spare, and can go on from a player's own pencil.
- **Links.** The letters get into the address, and from there onto the right napkin (rule 12).
- **Saving.** The page reads and writes the browser's storage, with a different key for each entry.
  It mends before it saves, keeps damaged text aside, finds what can still be read in a damaged
  earlier save, and counts the done napkins. Two tabs keep rule 8 when they act at once, and rule 13
  while storage fills and empties, and they settle unsaved work as [Saving](#saving) says.
- **The page.** Everything that it draws and says is only tested, and so are clicks, keys, Undo and
  the example above. For rule 5, each sentence about folding has to be on a list in wording.tests.
- **Colors.** Ridges are solid and red, valleys are dashed and blue, and pencil differs from sure
  labels in light and dark. On six screens in high-contrast themes, text has at least 4.5 to 1,
  apart from disabled buttons.
- **Layout.** The napkin gets its share of the window, the buttons stay put, and the tools share a
  row with the hint button from 320 pixels up. At 390×780, the napkin, the buttons and the head
  waiter's words are in view together, with a line to spare.
- **The swatch.** Its wedges overlap as their creases say, and it ends with its face on top just
  when ridges outnumber valleys.

## The code

| In site/src | What it has |
|-|-|
| logic/ | The rules, deduction, puzzles, games, trials, hints and links, with most of the claims |
| making/ | Designing patterns and choosing their starting labels, from a seed |
| pictures/ | The geometry of the shading and of the folding swatch, and the order of its layers |
| play.stet, commands.stet | The game on the table, with its moves, Undo and hints, and the keys |
| address.stet, notices.stet | The address and opening links, and the notices |
| saving.stet | When the page saves, and when it warns of a failure |
| shelf.stet, reading.stet | What a move or mending writes, and how that's read back |
| drawer.stet, texts.stet | A tab's list of napkins, and its view of the stored texts |
| earlier_save.stet | Reading and mending an earlier save |
| app.stet, views/ | The markup, with a style sheet beside each file |

The page tests share the helpers in steps.tests, and the scripts in test/ share those in
test/support.

A change to making/, to deduction or to the order of a pattern's creases can change which napkin a
number gives, and the tests then fail on making/published.txt. Mend the code and not that file, or
rule 6 is broken.

The page uses Stet's look, icons, tabs, dialog, toasts, tooltips, shortcuts and undo. It leaves out
extra/zoomable, whose double click and arrow keys are needed here for labeling and moving. The
close-up does the magnifying instead. It also leaves out `storage.slot`, which has just one key, and
`storage.records`, which loads only after the page has opened and saves a moment after a move.
