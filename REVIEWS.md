# Reviews

## 2027-01-08, of 1f58c2c

All of this was tried on the built page, in Chromium.

- **Random play** on 60 napkins of all four sizes, against a separate solver that works from the
  creases' names. They agreed on each napkin's one answer, the broken points, when Conclude is
  available, some 8,800 hints, Rub out, Keep, Undo and Redo. Each game's link opened the same in a
  second browser.
- **Links** that were cut, padded, in capitals, given twice or for a trial that can't be. Links with
  Back and Forward, beside an open or a frozen tab, over a damaged save, with storage full or
  blocked, and two at once. Repeated copying, and touch screens from 320 to 390 pixels wide.

### Bugs

**1. Opening a link can wipe out another napkin's newest labels, without a word.**

- *Input.* In a browser with nothing saved, open these in two new tabs at once, as "Open all
  bookmarks" would:

      ?napkin=cocktail-2&labels=nrbrrvvrrvbrbbbbrbrvbbbrb
      ?napkin=dinner-7&labels=nrvrbvrbbrvbrbbrvvrbrbbvbbbbbbvbvbrbrbbvbbbvbbbbbbbrbbrvbrrbb

- *Right answer.* Each tab shows its link's labels, with 11 and 35 creases left. See README.md's
  rules 12 and 13, which are the ticket's two "Must hold" rules.
- *What it did.* One tab shows a bare napkin, such as Cocktail No. 2 with 16 creases left. It has no
  notice and no Undo, and its address is already the plain one, so the link is gone too. Over three
  pairs of links, that happened 48 times out of 48 with the tabs opened up to 100 ms apart, and
  never with 200 ms or more.
- *The player's own move is lost too.* With Cocktail No. 2 open, start a link to Banquet No. 5 in a
  background tab, and click A1–B2 about 50 ms later. The ridge is saved, and then vanishes. Undo
  isn't available, and a reload doesn't bring it back.
- README.md accepts a loss when two tabs save "within a few milliseconds". In the second case the
  saves were 65 and 71 ms apart, and up to 135 ms with the link's tab slowed fourfold, as on a phone.

**2. On a touch screen at 390×780, some of the head waiter's words are below the window.** This one
is small, since scrolling shows them.

- *Input.* At that size, with touch, finish any napkin, or open
  `?napkin=cocktail-1&labels=nvrrvvvrvrrvr`.
- *Right answer.* README.md says that at 390×780 the whole napkin, his words and the buttons are in
  view together.
- *What it did.* His words end 26 pixels below the window. The last that shows is "Whether the whole
  napkin folds flat at once is a harder", so "question, and isn’t checked" is out of sight. The first
  hint on Cocktail No. 1 also runs over, by 3 pixels. With a mouse, they fit.

### For the owner to decide

README.md names each of these, and they may be as you want them.

- **Work that a link displaced is easily lost for good.** After "The link replaced your work", press
  Next napkin and then Previous napkin, and Undo is gone, with no warning. If a second link to that
  napkin is opened, Undo only brings back the first link's labels. If the link opens in a new tab,
  the old tab changes too, with no notice and no Undo, so closing the new one loses the work.
- **A friend's finished link marks the napkin done for ever.** Undo takes its labels away, but the
  size still says "1 done".
- **Some damaged links get no warning.** One that's cut inside "&labels", or whose "&" has become
  "&amp;", opens as a plain address. With `cocktail-1` changed to `cocktail-3`, the finished link
  above fills No. 3 with No. 1's answer.
