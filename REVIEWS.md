# Reviews

## 9 January 2027, at 7e903b5

Three bugs, none of them in a chance, a counter or a quoted price. All were seen in Chromium.

### What was tried

- About 690 random records of small pools, with carries, gifts, head starts, tax and all three
  periods. Plan's chance and price, and every chance, purchase and worst case in Wishes, matched a
  model written for this review. Luck matched a simulation on 80 random logs.
- The tax ticket's prices for cases 1, 3 and 6, odd rates, and numbers typed in six languages.
- Double presses, a stale form, Undo after another tab saved (also from a frozen tab, and after
  Back), full storage, midnight at a month's end, and damaged, older and repeated backups.
- 50,000 draws in 100 pools, and five 7-copy wishes with each preset. No screen took over 3 s.

### Bugs, worst first

Unless it says otherwise, today is 1 March 2027, packs are 1 draw for $2 and 10 for $15, and the
limit is $5,000 a month.

**1. "Erase everything" can leave her record in the browser, and doesn't say so.** The right answer
is that nothing of hers is left after a reload, since that's what she asked for and confirmed.

- Open the sample, cut the last 9 characters from `localStorage.record`, and reload. The page says
  that it can't read the record, and to restore a backup "or start again". Choose Backup, Erase
  everything, and Erase. Nothing is erased. The warning is still there after a reload, and "Download
  a backup" still gives all the old text, with her purchases. Now log a purchase and erase again.
  The page looks empty, but the old text stays in `localStorage["record.unread"]`.
- This needs no damage. Take a record that was last saved before 880bcdd, with no limit set, such as
  the one below. Erase everything, and reload. The whole record, with the purchase and its note, is
  in `localStorage["record.replaced"]`. With a limit of 60.00 in its place, nothing is left.

      {"pools":[],"batches":[],"purchases":[{"id":1,"date":"2027-01-02","amount":4.99,"note":"secret"}],
      "limit":{"amount":0.00,"period":"month"},"currency":"usd","is_sample":false,"next_id":2}

**2. Wishes says "More draws wouldn't change a chance" when they would.** Make five separate pools
of "Flat odds, featured by draw 330", and wish for 7 copies in each by 10 May. The last wish is
94.2%, and the same screen says that 11,550 draws guarantee them all. March and April buy 5,002.
May's row says "Nothing. More draws wouldn't change a chance." That's false: May buys nothing because
a plan stops at 5,000 draws, as the headline's small print says. One wish does it too: 7 copies at a
flat 1%, of which 10% are featured, has that row beside a chance of 23.7%.

**3. In yen with tax, Spending doesn't add up.** Use JPY, 8.25% tax, a limit of ¥1,000, and one pack
of 1 draw for ¥160. Plan quotes ¥173.20 for one. Log that amount twice, and the bar says "¥654 left".
Log ¥654, and the form says "With this, you're ¥0 over your limit." Spending then lists ¥173, ¥173 and
¥654, and says "¥0 over your limit" and "¥1,000 spent this month, of ¥1,000". She paid ¥173.20 each
time, had ¥653.60 left, and is ¥0.40 over. Spending just what's shown as left shouldn't take her over.

### For the owner to decide

- **With no guarantee, a plan spends all that it may, however little that adds.** One wish in "Flat
  odds, no guarantee" by 10 May lists $7,504 of packs for 99.9%. With a limit of $1,035, and a last
  day in March, it's also 99.9%. Wishes has no slider, and lacks Plan's "Buy one pack at a time, and
  stop if the prize comes."
- **Luck can't see a rigged 50/50 on guaranteed draws.** At a flat 0.6%, with a guarantee on draw 90
  and half of prizes featured, log twelve runs that each end in another prize on draw 90. That's 1 in
  4,096, and "Getting the featured one" says "Nothing has been left to chance". README.md leaves such
  draws out on purpose.
- **Undo doesn't bring back a record that couldn't be read.** Restoring a backup over one asks about
  "your 0 pools, 0 batches and 0 purchases". Undo then gives an empty record, and the page no longer
  offers the old text.
- **A number that's out of range gets only "This isn't valid."** That's so for a batch of 301, a
  guarantee of 2000, a chance of 101, a price of 0 and 6000 draws in hand. The messages in the code
  that give each range weren't shown. The tax rate does give its range.
- **A tax rate of "1,000" is saved as 1%,** even in an English browser. "8.25%" is refused, and so is
  a full-width "１０", though an amount can be typed in those digits.
