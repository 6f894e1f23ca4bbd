# Reviews

Of the bugs below, only the first review's second, "More draws wouldn't change a chance", is still
open. The others are fixed, and so are the points on "This isn't valid.", on "Add a pack", and on
the question that counted "0 pools". The owner has chosen to leave the rest as it is.

## 9 January 2027, at 7e903b5

Three bugs, none of them in a chance, a counter or a quoted price. All were seen in Chromium.

### What was tried

- About 690 random records of small pools, with carries, gifts, head starts, tax and all three
  periods. Plan's chance and price, and every chance, purchase and worst case in Wishes, matched a
  model written for this review. Luck matched a simulation on 80 random logs.
- The tax ticket's prices for cases 1, 3 and 6, odd rates, and numbers typed in six languages.
- Double presses, a stale form, Undo after another tab saved (also from a frozen tab, and after
  Back), full storage, midnight at a month's end, and damaged, older and repeated backups.
- 50,000 draws in 100 pools, and five 7-copy wishes with each preset. No screen took over 3 s.

### Bugs, worst first

Unless it says otherwise, today is 1 March 2027, packs are 1 draw for $2 and 10 for $15, and the
limit is $5,000 a month.

**1. "Erase everything" can leave her record in the browser, and doesn't say so.** The right answer
is that nothing of hers is left after a reload, since that's what she asked for and confirmed.

- Open the sample, cut the last 9 characters from `localStorage.record`, and reload. The page says
  that it can't read the record, and to restore a backup "or start again". Choose Backup, Erase
  everything, and Erase. Nothing is erased. The warning is still there after a reload, and "Download
  a backup" still gives all the old text, with her purchases. Now log a purchase and erase again.
  The page looks empty, but the old text stays in `localStorage["record.unread"]`.
- This needs no damage. Take a record that was last saved before 880bcdd, with no limit set, such as
  the one below. Erase everything, and reload. The whole record, with the purchase and its note, is
  in `localStorage["record.replaced"]`. With a limit of 60.00 in its place, nothing is left.

      {"pools":[],"batches":[],"purchases":[{"id":1,"date":"2027-01-02","amount":4.99,"note":"secret"}],
      "limit":{"amount":0.00,"period":"month"},"currency":"usd","is_sample":false,"next_id":2}

**2. Wishes says "More draws wouldn't change a chance" when they would.** Make five separate pools
of "Flat odds, featured by draw 330", and wish for 7 copies in each by 10 May. The last wish is
94.2%, and the same screen says that 11,550 draws guarantee them all. March and April buy 5,002.
May's row says "Nothing. More draws wouldn't change a chance." That's false: May buys nothing because
a plan stops at 5,000 draws, as the headline's small print says. One wish does it too: 7 copies at a
flat 1%, of which 10% are featured, has that row beside a chance of 23.7%.

**3. In yen with tax, Spending doesn't add up.** Use JPY, 8.25% tax, a limit of ¥1,000, and one pack
of 1 draw for ¥160. Plan quotes ¥173.20 for one. Log that amount twice, and the bar says "¥654 left".
Log ¥654, and the form says "With this, you're ¥0 over your limit." Spending then lists ¥173, ¥173 and
¥654, and says "¥0 over your limit" and "¥1,000 spent this month, of ¥1,000". She paid ¥173.20 each
time, had ¥653.60 left, and is ¥0.40 over. Spending just what's shown as left shouldn't take her over.

### For the owner to decide

- **With no guarantee, a plan spends all that it may, however little that adds.** One wish in "Flat
  odds, no guarantee" by 10 May lists $7,504 of packs for 99.9%. With a limit of $1,035, and a last
  day in March, it's also 99.9%. Wishes has no slider, and lacks Plan's "Buy one pack at a time, and
  stop if the prize comes."
- **Luck can't see a rigged 50/50 on guaranteed draws.** At a flat 0.6%, with a guarantee on draw 90
  and half of prizes featured, log twelve runs that each end in another prize on draw 90. That's 1 in
  4,096, and "Getting the featured one" says "Nothing has been left to chance". README.md leaves such
  draws out on purpose.
- **Undo doesn't bring back a record that couldn't be read.** Restoring a backup over one asks about
  "your 0 pools, 0 batches and 0 purchases". Undo then gives an empty record, and the page no longer
  offers the old text.
- **A number that's out of range gets only "This isn't valid."** That's so for a batch of 301, a
  guarantee of 2000, a chance of 101, a price of 0 and 6000 draws in hand. The messages in the code
  that give each range weren't shown. The tax rate does give its range.
- **A tax rate of "1,000" is saved as 1%,** even in an English browser. "8.25%" is refused, and so is
  a full-width "１０", though an amount can be typed in those digits.

## 9 January 2027, second review, at b2a9c20

Two more bugs, both seen in Chromium, in the release build. No code has changed since the review
above, so its three still stand. I found no wrong chance or price, and didn't repeat its models.

### What was tried

- Phone sizes with emulated touch, a short laptop window, and quick presses on one button.
- Undo after many changes, and after another tab saved. Deleting a pool that another tab had just
  logged in takes that batch too, as README.md says, and Undo brings it back.
- Sorting, searching and filtering the tables, the slider by keyboard, odd addresses, names that
  look alike, two-digit years, 31 February, and chances with three decimals in seven languages.
- A downloaded backup with odd text in a note, restored as it was, reformatted, with a byte order
  mark, doubled and nested. Storage that's blocked, and a clock that's a year ahead.
- 20,000 batches of one draw, where no screen took a second. A guarantee of 1,000 and very slow
  ramps, where Plan took up to 1.5 s for each key typed. 40 visits each to Wishes and Luck.

### Bugs, worst first

**1. The erase question promises an Undo that may not be there, and then her record is lost.** It
says "You can undo this until you close or reload the page." So Undo should bring the record back
for that long, or she should be told otherwise before she agrees. README.md gives no limit on Undo.

- Open the sample, press "+1 miss", and choose Backup, Erase everything, and Erase. Add a pool, and
  press "+1 miss" 49 times. Now press Undo until it's disabled. The record is empty, and the 4 pools,
  15 batches, 7 purchases and 2 wishes are nowhere in storage. With 48 presses, they all come back.
- One change is enough if it's made in another tab. Erase as above, and log a purchase in a second
  tab. The first tab, which was never closed or reloaded, has Undo disabled and says nothing. Undo in
  the second tab goes back only to the empty record.

**2. The "Logged" notices cover "+1 miss" and "+10 misses", so presses are lost and the counter
comes out short.** Use a 390 × 664 touch screen, with one new pool of "Rising odds, then a 50/50",
and don't scroll. Tap the middle of "+10 misses" six times, a second apart, to log 60 misses. The
counter should be 60. It's 20: after two taps the notices lie over the button, and take the other
four, while the one under her finger reads "Logged 10 misses."

- "+1 miss" does the same, there and at 375 × 667 and 360 × 640. Taps two seconds apart all count.
- It happens with a mouse too. Open the sample in a 1366 × 625 window. Six clicks on Harbor Idols'
  "+10 misses", a second apart, log two batches.

### For the owner to decide

Today is 1 March 2027, and pools have "Rising odds, then a 50/50", with packs of 1 draw for $2 and
10 for $15. The first four follow README.md's rules.

- **Wishes can price a guarantee with the packs of a wish that it doesn't play.** Give A just one
  pack, of 10 for $5, and set a limit of $100. Wish for 7 copies of A by 10 March, and 1 of B by 20
  March. A is "Out of reach", and B is "100%" for $90.00, from A's packs, as a line lower down says.
  Plan gives B 19.1% for $100.00, and a worst case of $270.00. If the pools are in different games,
  the 100% is false.
- **Wishes can list dearer packs than her limit calls for.** With $29 a month, 60 draws in hand and
  one wish by 28 February 2028, it lists $205.00, with 50 single draws. One pack of 10 a month is the
  same guarantee for $180.00.
- **One batch logged while the clock is ahead dates all later ones.** Press "+10 misses" with the
  clock a year ahead, put it right, and press it again. Both batches are dated 29 February 2028, with
  no warning. A prize that she then logs with the true date is played before them, so the counter
  stays at 20 when it should be 0.
- **A forgotten batch can't be put in its place within a day.** Log 20 misses, and then a batch ending
  in a prize that came before them that day. The counter is 0, where her game has 20. She has to
  give it a false date, or enter the later batches again.
- **"Add a pack" wipes an entry that isn't valid.** A price typed as "$14.99" vanishes with no
  message, though Save then asks for it. A guarantee of 1200 vanishes with a notice that "This page
  has changed", and the pool then saves with no guarantee.
