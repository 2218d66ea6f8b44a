# Reviews

## 2027-01-08, of 1f58c2c

All of this was tried on the built page, in Chromium.

- **Random play** on 60 napkins of all four sizes, against a separate solver that works from the
  creases' names. They agreed on each napkin's one answer, the broken points, when Conclude is
  available, some 8,800 hints, Rub out, Keep, Undo and Redo. Each game's link opened the same in a
  second browser.
- **Links** that were cut, padded, in capitals, given twice or for a trial that can't be. Links with
  Back and Forward, beside an open or a frozen tab, over a damaged save, with storage full or
  blocked, and two at once. Repeated copying, and touch screens from 320 to 390 pixels wide.

### Bugs

**1. Opening a link can wipe out another napkin's newest labels, without a word.**

- *Input.* In a browser with nothing saved, open these in two new tabs at once, as "Open all
  bookmarks" would:

      ?napkin=cocktail-2&labels=nrbrrvvrrvbrbbbbrbrvbbbrb
      ?napkin=dinner-7&labels=nrvrbvrbbrvbrbbrvvrbrbbvbbbbbbvbvbrbrbbvbbbvbbbbbbbrbbrvbrrbb

- *Right answer.* Each tab shows its link's labels, with 11 and 35 creases left. See README.md's
  rules 12 and 13, which are the ticket's two "Must hold" rules.
- *What it did.* One tab shows a bare napkin, such as Cocktail No. 2 with 16 creases left. It has no
  notice and no Undo, and its address is already the plain one, so the link is gone too. Over three
  pairs of links, that happened 48 times out of 48 with the tabs opened up to 100 ms apart, and
  never with 200 ms or more.
- *The player's own move is lost too.* With Cocktail No. 2 open, start a link to Banquet No. 5 in a
  background tab, and click A1–B2 about 50 ms later. The ridge is saved, and then vanishes. Undo
  isn't available, and a reload doesn't bring it back.
- README.md accepts a loss when two tabs save "within a few milliseconds". In the second case the
  saves were 65 and 71 ms apart, and up to 135 ms with the link's tab slowed fourfold, as on a phone.

**2. On a touch screen at 390×780, some of the head waiter's words are below the window.** This one
is small, since scrolling shows them.

- *Input.* At that size, with touch, finish any napkin, or open
  `?napkin=cocktail-1&labels=nvrrvvvrvrrvr`.
- *Right answer.* README.md says that at 390×780 the whole napkin, his words and the buttons are in
  view together.
- *What it did.* His words end 26 pixels below the window. The last that shows is "Whether the whole
  napkin folds flat at once is a harder", so "question, and isn’t checked" is out of sight. The first
  hint on Cocktail No. 1 also runs over, by 3 pixels. With a mouse, they fit.

### For the owner to decide

README.md names each of these, and they may be as you want them.

- **Work that a link displaced is easily lost for good.** After "The link replaced your work", press
  Next napkin and then Previous napkin, and Undo is gone, with no warning. If a second link to that
  napkin is opened, Undo only brings back the first link's labels. If the link opens in a new tab,
  the old tab changes too, with no notice and no Undo, so closing the new one loses the work.
- **A friend's finished link marks the napkin done for ever.** Undo takes its labels away, but the
  size still says "1 done".
- **Some damaged links get no warning.** One that's cut inside "&labels", or whose "&" has become
  "&amp;", opens as a plain address. With `cocktail-1` changed to `cocktail-3`, the finished link
  above fills No. 3 with No. 1's answer.

## 2027-01-08, second review, of 336a2fb

This looked where the first didn't, again on the built page in Chromium. Touch and high contrast
were emulated. The code hasn't changed, so the two bugs above are still open.

- **All 400 napkins** were finished by hints, with no error. On each, the middle half of every crease
  is clear of other creases and of the mouse's target at each point. With all 400 saved, a click
  takes about 30 ms, and one misspelled entry costs just its own napkin.
- **Keys and fingers.** Held keys, Caps Lock, other keyboard layouts, keys on the swatch's slider,
  double clicks on the help, and a tap on each blank crease of a banquet at 320 and 390 pixels.
- **1,800 random clicks and keys** in two tabs. The swatch and the saved labels always matched what
  was shown. Going Back to a page that another tab had changed kept both tabs' labels.
- **41 window sizes,** from 320 to 3440 pixels wide. None scrolls sideways. The buttons shift in two
  very short ones, as README.md allows, and by 24 pixels at 480×900, just before the finish.
- **Storage that fills up and then has room again,** with one tab and with two.

### Bugs

**3. After one failed save, a tab can stop saving for good, though there's room again.** It takes
storage that was full for a moment, so it's rare, but all later play in that tab is lost.

- *Input.* Start with nothing saved.
  1. Open Cocktail No. 1, and fill the site's storage, as another page on the same host could. From
     the console:

         for (let n = 1 << 22, i = 0; n; ) try { localStorage["x" + i++] = "x".repeat(n) } catch { n >>= 1 }

  2. Click A2–C2. The page rightly says "Your changes couldn't be saved on this device." Dismiss that.
  3. Make room again:

         for (const key of Object.keys(localStorage)) if (key[0] == "x") delete localStorage[key]

  4. Open `?napkin=cocktail-2` in a second tab, and close it without making a move.
  5. In the first tab, finish Cocktail Nos. 1, 2 and 3. It says "3 done". Open No. 1's address again.
- *Right answer.* All three are finished, and Cocktail says "3 done". README.md says that labels are
  kept in the browser, and that a finished napkin stays done (rule 7). There was room for every move
  in step 5, and without step 4 the next move saves everything.
- *What it did.* No. 1 has 8 creases left, and nothing is done. No move in step 5 reached storage,
  and the notice never came back. Waiting 35 seconds didn't help. If the notice isn't dismissed, it
  stays up, and the work is lost just the same. The first tab also stops showing what other tabs
  finish, though their work is kept.

**More on bug 1: it doesn't need a link with labels.**

- *Input.* With Cocktail No. 2 open, start the plain address `?napkin=banquet-5` in another tab, and
  click A1–B2 in the first about 60 ms later.
- *Right answer.* The ridge stays. Looking at one napkin shouldn't change another's labels.
- *What it did.* The ridge was gone a second later, in 4 tries of 4. Of 16 tries from 30 to 120 ms,
  8 lost it, and none did from 160 ms up.

### For the owner to decide

- **In a light high-contrast theme, the napkin's letters and numbers can hardly be seen.** They stay
  pale green, on white. Hints name creases and points by them.
- **After a click on a size, Left and Right change the size,** and don't move between points, though
  Down and 1 to 8 still play the napkin. Click Luncheon, press 1 and 2, and then Right: Dinner opens,
  and Undo is gone. A test asks for arrows to work so on the tabs, but the help doesn't mention it.
