# Reviews

## January 8, 2027, at 2f21814

Two bugs, both of which lose kites, and both of which begin with a save that fails. All that follows
was seen in the built page, in Chromium. Dates are in 2027, and each case starts with MOUSE flown on
March 4, SELF on March 5, and the page left open. To fill the storage, write other `localStorage` keys
until no character more fits.

### Bugs

**1. After one failed save, a tab can stop saving until it's reloaded, though there's room again.**

- **Input:** Fill the storage, and let March 6 come. The page says "Your changes couldn't be saved on
  this device." Empty the other keys. Open the page in a second tab, and close that without playing.
  In the first tab, fly FAIL, and on March 7 fly MILES. Reload.
- **Right answer:** "2 kites, held by 4 knots", and four kites in the album. There was room for both
  kites, and the other tab had flown nothing. README.md says that such a tab "saves nothing until you
  spell", and without the second tab FAIL is indeed saved.
- **What it did:** It said "FAIL is in the tree." and "MILES is in the tree.", but saved neither. After
  the reload, the tree is bare, and the album has only MOUSE and SELF. The first notice stays up
  meanwhile, unless it was dismissed, and then there's no warning at all.
- If the second tab flies FAIL, the first still offers March 6's rack, takes FAIR, and says "FAIR is in
  the tree." So one date shows two kites, which the spec rules out. FAIR goes at the reload.

**2. Once that notice is dismissed, later kites that can't be saved get no warning.**

- **Input:** One tab. Fill the storage, let March 6 come, and press Dismiss. Fly FAIL, and on March 7
  fly MILES. Reload.
- **Right answer:** Each kite that can't be saved says so, while there's still time to save a backup.
  The notice that was dismissed came before either kite was spelled.
- **What it did:** It said "MILES is in the tree. Come back tomorrow for a new rack.", and the same of
  FAIL, with nothing about saving anywhere on the page. After the reload, the album has neither.

### For the owner to decide

README.md allows each of these, but they could hurt a visitor.

1. **Should a backup that's saved on a day away bring that day's wind?** Save one on March 6, without
   spelling. On March 20, the browser's own tree has "2 kites, held by 2 knots". The backup, restored
   that day in a fresh browser, is bare: "After your visit on Mar 6, the M wind took MOUSE and SELF."
   There was no such visit, and the spec says that days away never damage the tree.
2. **Should the forecast say when tonight's wind won't blow?** On March 6 the open page says "The wind
   tonight frays 1 knot with M, and takes MOUSE and SELF." If you only look, both stay. If you press
   Backspace once, with an empty draft, nothing changes on the screen, but it counts as spelling, and
   the tree is bare on March 7. The page never shows which of the two will happen.
3. **Should a wind that was only seen in the album be undone?** Fly FAIL on March 6, and look back over
   midnight. The album says that MOUSE and SELF blew away. Put the clock back to March 6, and both are
   "In the tree" again. It matters little, since it takes a clock that goes back.

### Tried, with nothing wrong

- About 800 random steps in up to three tabs, against a model written for this review: new days, days
  away, a clock put back, reloads, flying, Practice, looking back, and backups restored in a fresh
  browser. The tally, kites, album and past days all agreed, over 104 kites and 99 winds.
- Killing the browser just after each day's kite, also with the clock put back. Two tabs flying at the
  same moment, which kept one kite and showed it in both. A frozen tab, and coming back by Back.
- A change of time zone under an open page, zones from UTC−11 to UTC+14, and Thai, Persian, Arabic and
  Japanese settings. Keys pressed in the album. A phone's width.
- A save that's cut short, with the page open and closed. Backups that are empty, cut short, doubled,
  nested, indented, marked with a BOM, dated year 1 or 9999, or restored twice.
- Five years of kites, by slow/five_years.py. A new day took 0.5 s, and a past day 0.3 s.
- Reading the stems of the word list for endings that the rules would misspell.

## January 8, 2027, a second look, at 34ac08f

No new bug. The code hasn't changed, so the two above are still open. This review looked at the advice
that the page gives, real keys and touches, earlier releases, and the limits that README.md names. All
was seen in the built page, in Chromium. Each case again starts with MOUSE flown on March 4, 2027, SELF
on March 5, and the page left open.

### For the owner to decide

README.md allows each of these, but they could hurt or surprise a visitor.

1. **Should a clock that's ahead for half a minute cost kites, with no press?** Reload on March 6, and
   don't fly yet. Put the clock a day ahead for 32 seconds, and then right again, without touching the
   page. It's back on March 6 with a bare tree, and says "After your visit on Mar 6, the M wind took
   MOUSE and SELF." That day's kite can no longer be tied to them. README.md names an early wind as a
   limit, but since an open page follows the date, nobody has to do anything for it to blow.
2. **Should a good copy in an open tab give way to a new tree, unannounced?** Cut the saved text short,
   and open a second tab. That one says that the save couldn't be read, and starts a new tree, while
   the first still has both kites. Fly LEAF in the second. The first now has only LEAF, in its album
   too, and never shows a notice. Only the damaged text is set aside, so the last whole copy is gone.
3. **Should a kite from an earlier release's pinned tab be lost without a word?** Start on the build of
   b819ced, which saves in `:local`. On March 6, open today's build in a second tab, and close it. In
   the first, press "Begin the day", and fly FAIL: "FAIL is in the tree." After a reload, the album has
   only MOUSE and SELF. This matters only if such a release is still open somewhere.
4. **Should a date that had its kite be able to miss its wind?** Fly FAIL on March 6. Put the clock back
   to March 5, as a trip west might, and reload. When March 6 comes again, the open page says that
   tonight's wind "takes MOUSE and SELF". Reload on March 7, and all three are up, since that wind never
   blew. Nothing is lost, but the spec gives each date its wind, and any wind can be dodged this way.

### Tried, with nothing wrong

- About 600 days of play, through a new year and a leap day, against a model written for this review.
  It checked what a draft ties and keeps up, each night's sentence, the warning marks, Coming loose and
  its pairs, a kite's chain, the news, and that Hint gives a strongest word. Nothing differed.
- About 4,500 random clicks, double clicks, keys, date changes and restores in two windows, with no
  panic. The 46 pictures that they saved are all well formed, with no draft or gust.
- Typing in the middle of a word, very fast, with digits and spaces, by pasting, and through an input
  method, also over midnight. Enter repeated at midnight, and sent just as the page catches up.
- Upgrading from the builds of b819ced, 878e736 and f5f5f05, with the old tab still open.
- A killed browser that's reopened in two windows at once, reloaded straight away, or killed again, and
  one that's killed just after its first kite ever.
- Storage that's blocked, which the page reports. A backup and a restore while it's full. A save that's
  damaged twice, which sets both texts aside. A file of 700 MB as a backup.
- An album of 221 kites, sorted and paged. Scrolling, zooming and choosing kites by touch, a screen
  320 pixels wide, and dark mode.
