# Creases in the Napkin

A logic puzzle. You're an apprentice waiter who has shaken out a fancy napkin, and you have to work
out which of its creases were ridges and which were valleys. There are 100 napkins in each of four
sizes.

- **Click a crease** for a ridge, again for a valley, and again to clear it. A right click goes the
  other way. Those with a diamond pin were labeled for you.
- **Click a point** to see its wedges in the close-up, where you can label its creases too. Once the
  point lies flat, a swatch of its cloth folds itself up.
- **Ask for a hint,** and the head waiter explains the next step, or points out a slip.
- **With a keyboard,** the arrows move between points, 1 to 8 label creases, and H gives a hint.

Your labels are kept in the browser, and the address names the napkin, so you can send it to a
friend.

It's written in Stet, whose pages are experimental. It has only been tried in Chromium.

    stet run --watch                  # serves the page, and needs Node 22.15 or later
    stet prove --thorough
    stet test --thorough --scripts

## The rules that it keeps

1. At each inner meeting point, ridges and valleys differ in number by two.
2. There, a wedge that's narrower than both its neighbors has one of each. A tie isn't narrower.
3. The rules count angles in whole steps of 45°, so nothing is rounded.
4. At most a third of the creases are labeled at the start, and deduction settles the rest. Up to
   dinner size, it's enough to look at one point at a time. A banquet napkin also needs a crease to
   be tried both ways, to see which of them leads to a broken rule.
5. The page claims flatness only around single points, and never for the whole napkin.

The two crease rules don't quite guarantee that a point folds flat. With wedges of 45°, 45°, 135°
and 135°, for one, they allow a labeling whose cloth would pass through itself. The page says that
such a point "jams". No answer has one, and you never need more than the two rules to find an
answer.

## What's proved

These hold for calls that return. It isn't proved that the code never panics, or that it ends.

- The check of a labeled point means just rules 1 and 2.
- Deduction never adds a label that some answer would contradict, so a puzzle has exactly one
  answer.
- That answer obeys both rules, and passes the flatness check, at each of the pattern's points. This
  is because every puzzle is checked as it's made, and one that fails is thrown away.
- A starting label can't be changed, even by damaged saved data.
- A game counts as solved just when its labels are the answer.
- A point is judged to break a rule just when no way of filling its blanks obeys both.
- A hint always has the answer's label, for a crease that doesn't have it yet, and there's a hint
  until the napkin is solved.

## What's only tested

- That all 400 napkins can be made, with as few labels and as hard as rule 4 says.
- Finding the points and wedges from the lines. A test works them out again from the creases' ends,
  in degrees, and checks both rules on all 400.
- That the flatness check is right. It's compared with trying every stack of layers for four and six
  creases, and with the known count for eight.
- The reasons that hints give, and the close-up's tick or cross for each rule.
- What the page draws and says, and its clicks, keys, undo and saving.

The shading and the folding swatch are illustrations. The swatch's wedges are stiff, so where six or
eight creases meet, one may clip another that real cloth would bend to get past.

## The code

| In site/src | What it has |
|-|-|
| logic/ | The rules, deduction, puzzles, games and hints, with all the claims |
| making/ | Designing patterns and choosing their starting labels, from a seed |
| pictures/ | The geometry of the shading and of the folding swatch |
| play.stet, drawer.stet, commands.stet | The page's state, what's saved, and the keys |
| app.stet, views/ | The markup, with a style sheet beside each file |

A change to making/ can change which napkin a number gives. Saved labels that don't fit are then
dropped, and the page tests' answers have to be worked out again.

The page uses Stet's look, icons, tabs, dialog, toasts, tooltips, shortcuts and undo. It leaves out
extra/zoomable, whose double click and arrow keys are needed here for labeling and moving. The
close-up does the magnifying instead.
