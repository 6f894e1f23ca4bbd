# Prize Draw Record

A player's log of random in-game draws. It keeps the counters for every prize pool, tracks the real
money spent, checks the results against the advertised odds, and plans for a wanted prize within a
spending limit. It has no server, and the record stays in the browser.

It's written in Stet, whose pages are experimental. It has been tried only in Chromium.

    stet run --watch    # serves it at http://127.0.0.1:8080
    stet test           # runs the tests
    stet prove          # proves the claims
    stet release        # writes the site to site/dist

Each screen has its own address, so a host has to answer any other path with index.html. Luck and
Wishes use WebAssembly, so a host that sends a content policy should send the one in
site/dist/policy.txt.

## Using it

Choose **Explore a sample** to look around, or **Describe your first pool** to begin.

- **Pools** has each pool's counters. Log misses with one press, or choose **Log draws** and tap
  the draws that gave a prize. A pool's menu adds the pool that follows it.
- **Plan** gives the chance of the featured prize within your limit, the packs to buy, and the
  worst case in draws and money. Its slider steps from one plan's price to the next. If all that
  your limit buys leaves the chance under 0.1%, it buys nothing, and says so.
- **Wishes** plans for up to five prizes, which share your draws and your limit. It gives the
  chance of each and of all, what to buy in each period, and the worst case.
- **Luck** says whether your prizes, and how often they were the featured one, fit the stated odds.
- **Log** lists every batch, to correct or delete. **Spending** has the limit, the sales tax rate
  and the purchases.
- The top bar has Undo, Redo and backups. Undo goes back up to 50 changes, and forgets them all when
  you close or reload the page, or change something in another tab. It doesn't bring back a record
  that couldn't be read.

A pool can have a base chance, odds that rise from a given draw, a guarantee, a featured share, a
featured guarantee after some other prizes, and a gift every so many draws.

## How tax is added

One sales tax rate covers all pools. It's a percentage from 0 to 30, with up to three decimals, and
blank means 0. Its decimal mark can be a point or a comma. It's part of the record, and new records,
older ones and the sample have 0.

- Every price that Plan and Wishes quote for packs includes the tax, and with a rate above 0 they
  say so. Those are the prices that have to fit her limit, and by which the cheapest packs are
  chosen.
- The store charges for each pack separately. So each pack's price with tax is rounded to the
  nearest hundredth, halves up, in any currency, and those are added.
- Every amount in yen or won shows its hundredths if it has any, on every screen and at any rate.
- The pool form takes and shows listed prices. A logged purchase is what she paid, so nothing is
  added to it. Changing the rate changes neither.

## How wishes are played

A wish has an open pool, 1 to 7 copies, and a last day from today to 365 days on. There's one to a
pool. The list has her draws in hand and her free draws a week, which only she changes.

- Wishes go by last day, and then in the order added. On each last day she draws until she has her
  copies or runs out, and what's left goes on to the next. Counters, gifts and carries follow the
  pools' rules throughout.
- Featured prizes and gifts that are logged in a pool count toward its wish. With enough it says
  "Got it". Otherwise it says "Ended" if its day has passed or its pool has ended. An open wish says
  "Out of reach" if its chance, after the played wishes above it, is under 0.1% with all that her
  limit can buy. Those three aren't played.
- Draws are bought from the packs of the first open wish's pool. Each period of her limit buys the
  fewest draws that guarantee every played wish still ahead, or else the most that it can afford.
- A later month or year has its own limit, less the purchases that would count on its first day.
- It looks no further than 5,000 draws in all, so it buys none beyond those, and a wish that could
  need more isn't shown as 100%. As in Plan, the worst case can be further off, and is priced for up
  to 50,000 bought draws.
- The 0.1% rule is for each wish. The chance of getting them all can be less, with packs still
  listed.
- A correction keeps a wish's place among those of its day, and has to meet the same limits as a new
  one. So an ended wish needs a new day or an open pool before it can be saved again.

**Nothing is sampled, so a list can be too large.** Its open wishes then say "Not worked out", and
it can still be edited. It's refused if any one pass down it takes over 400 million steps. A step is
one value of a pool's counters, for one copy and one draw, and each way that a wish can start or end
counts as 200. A last day over 1,200 periods off, which takes a wrong clock or an edited backup, is
refused too. In practice:

- A list whose pools share no counters is never too large.
- Five wishes for 7 copies fitted with each preset, in one chain of pools that each carry from the
  last.
- It comes sooner when chains take turns. With "Rising odds, then a 50/50" in two or three chains,
  five wishes for 3 copies fitted, and for 7 didn't. With "Rising odds, nothing else" in three
  chains, five for 1 copy didn't. Nor did five for 3 copies in one chain with both rising odds and a
  gift.

In Chromium, five wishes in two chains (the ticket's case 8) opened in 0.5 s. The slowest of about
100 large lists took 3 s, during which the page doesn't respond.

## How luck is judged

**Drawing a prize** compares her with fair players who make the same number of draws, in the same
pools and order, from the same head starts. Their counters move by their own results. For her and
for them, a win is a prize that wasn't guaranteed.

- "The odds predict" is their average wins. "Luckier than" is the share with fewer wins, plus half
  of those who tie.
- The verdict is unusual if under 2.5% of them do as well, or as badly. Otherwise it's too early to
  tell until five wins are predicted.
- The chart's line is her wins less their average. Its band is the wins that wouldn't be unusual.
- With one pool chosen, they start from her counters just before her first draw there. They make all
  her draws from then on, and only wins in that pool count.
- A second check holds each of her draws to the chance that it had, which catches odds that rise
  later than stated. If it finds something unusual that the verdict doesn't, or the opposite of the
  verdict, a note says that her prizes came later, or earlier, in their runs.

**The figures are exact, up to a limit.** Pools that can change each other's odds are worked out
together, in a table of their counters' values by the likely numbers of wins. The limit is a table
of 10,000 cells, or 50 million divided by the number of draws if that's more. That covers 25,000
draws on one counter of "Rising odds, then a 50/50", or 2,400 of "Flat odds, featured by draw 330".
It comes much sooner where only the featured prize ends a run, and pools share just one of their
misses and their featured guarantee.

Past the limit, those pools' wins are estimated from 10,000 simulated players. "Luckier than" is
then within about two points, which is four standard errors, and is the same each time. The draw
that crosses the limit can move it either way by that error, whatever its result. With 9,000 draws
in 30 pools, Luck opened in 0.3 s when exact, and in 1 to 1.7 s when estimated.

**Getting the featured one** holds each prize to the chance that it had of being featured. Its
verdict and its band are read in the same way. It and the second check are never estimated.

## The rules that it keeps

The proofs are about the calculations in site/src/rules/. They have these gaps:

- What a screen passes to a calculation, and how it shows the answer, is only tested. That includes
  today's date, the chosen pool, how amounts are written, and the reason that's given
  for buying nothing.
- They don't rule out a calculation stopping with an error.
- Those on a wish list's plan apply when it's worked out. Which lists are too large is only tested.

**Counters reset and carry exactly as the entered rules say.**
- Proved: every logged draw is played once, by date and then in the order logged. After any log,
  a counter is the head start of the pool where it began, moved by every draw in a pool that shares
  it, and by no other. Each draw has the odds and the gift that its counters gave.
- Proved: a batch's preview plays its draws by those rules, after just the batches that come before
  it, and without its own earlier version.
- Proved: a new batch starts with a date that puts it after every logged one, even if the device's
  date has gone back.
- Only tested: that saving a batch then does what its preview showed, that the form turns what's
  typed into those rules, and that the clock is read as draws or a purchase are logged.

**Each press of a button that logs misses logs them, just once.**
- Presses go through notices and tooltips to whatever is under them. Of the notices that something
  was done, only the newest shows. That of a failed save stays, over the top bar, until dismissed.
- If one of the misses had to be a prize, the press opens the batch's form instead.
- Only tested, in Chromium: repeated taps and clicks, and each kind of notice with the buttons at
  each height in the window. Tooltips were only tried by hand.

**A change to the record does what was asked, and nothing else.**
- Proved: saving a pool, a batch, a purchase or a wish adds it under a new id, or replaces the one
  with its id. Deleting one removes just that, and with a pool its batches and its wish. Saving the
  limit sets just that and the currency, saving her free draws just those, and saving the tax rate
  just that. Everything else stays as it was.
- Proved: a save is refused if what it would replace differs from what she saw. So is deleting a
  pool that differs. Deleting a batch, a purchase or a wish has no such check, so a pool takes with
  it even a batch that another tab has just logged.
- Proved: beyond a form's checks on what's typed, a change is refused just when it's out of date in
  that way, when what it corrects has gone, or when it would leave a batch without its pool, or a
  pool without the earlier one that it carries from. A wish is also refused if it would be a sixth,
  its pool isn't open or has another, or its day isn't from today to 365 days on. A refusal changes
  nothing.
- Checked at run time: a record from storage or a backup has its ids in order and not impossibly
  high, every pool that it refers to, a tax rate from 0 to 30, and five wishes at most, each in a
  pool of its own.
- Only tested: that each form remembers what it showed, saving to the browser, backups, restoring,
  Undo, and two tabs at once.

**Erasing does what its question says, and leaves nothing of hers in the browser's storage.**
- It removes a damaged record too, and the copies that are kept when a damaged or older one is saved
  over. It works when storage is full. Clearing an untouched sample asks nothing, so it leaves those
  copies.
- The question gives Undo's limits. If the record can't be read, it and the question for restoring
  say so, in place of a count and any promise of Undo.
- Only tested: erasing after random histories of changes, restores, damage and full storage, with a
  second tab open, and Undo on each side of its limits.

**A number that's refused gets its range, and isn't lost.**
- A form says why under the field when she saves. The entry stays, and stops the save, until she
  changes it, removes it, chooses a pattern that replaces it, or leaves. A refused head start stays
  in sight even if its counter is then carried over.
- Plan has no form. It gives the range as she types, and meanwhile counts no draws in hand.
- Only tested: every number field at both ends of its range and outside it, and a refused entry
  through everything else that a pool's form can do.

**Guaranteed prizes never count as good luck.**
- Proved: her wins are just the prizes that she drew in the pools being judged, and could have
  missed. "Getting the featured one" counts just those that could also have been another prize.
  That check, and the note on early or late prizes, leave out guaranteed draws and gifts. They take
  every other result at the chance that it had.
- Proved: fair players draw at each pool's own odds. For them too, a prize is a win just when it's in
  a pool being judged and could have missed.
- Only tested: adding up their wins, that gifts change no figure, and that a guaranteed prize never
  raises an exact rank.

**With the same draws from the same start, more wins never rank lower, and the prediction is the
same.**
- Proved: from the first draw that's judged, her results change neither what fair players are asked
  to draw nor the prediction. Her rank is the share of them with fewer wins, plus half of the ties.
- Proved: they start from the counters that she had just before that draw, each up to a cap. Pools
  that are worked out together share counters just as hers do.
- Only tested: that more wins never rank lower, and the values of the prediction, the rank and the
  verdict. So are which pools are worked out together, and that the caps change no chance. The tests
  use every possible outcome of short logs, players who make the same draws, worked answers, and
  simulated fair and unfair games. Estimates are compared with exact figures.

**Past misses improve the quoted odds only where the rules say so.**
- Proved: the next draw's chance is the base chance, except where the odds rise or at the guarantee,
  where it's just what the rules give. With neither, her misses change no chance on Plan. Nor do her
  other prizes, without a featured guarantee.
- Proved: Plan's chances and worst case are worked out from that pool's rules and counters.
- Proved: a chance is written as 100% just when it's marked as guaranteed. Any other is rounded down
  to a tenth of a point, and is 99.9% at most. One that's within two parts in a trillion of the next
  tenth may count as that tenth, to allow for rounding in the arithmetic.
- Only tested: Plan's chances themselves, against every possible outcome of short runs and a plain
  model for long ones, and that the chart marks only the worst case as guaranteed. What her misses
  do to the chances in Wishes is only tested too.

**The worst case for one pool is exact.** For a wish list, it's only tested.
- Proved: if the game keeps its rules, she has her copies by the worst case, counting gifts. With
  one draw fewer she can fall short, and where there's no worst case she always can. "Prize drawn
  within" ends at the first draw whose chance is 100%.
- Proved: a plan is marked as guaranteed just when the draws that it quotes cover the worst case, so
  it can't then fall short.
- Proved: the price for a number of draws is the lowest that any choice of packs has. The worst
  case has that price for the draws that she lacks, unless there are no packs, or over 50,000 to buy.

**A quoted price is what the store will charge for those packs. Changing the rate changes nothing
that she typed.**
- Proved: a pack's price with tax is the nearest hundredth to the exact amount, halves up. It's never
  below the listed price, and at a rate of 0 it's just that.
- Proved: Plan's packs, slider and worst case, and each period's packs and the total in Wishes, are
  priced pack by pack at the record's rate. In all these proofs, a pack's price includes tax.
- Proved: saving a rate leaves every pool and purchase as it was.
- Only tested: reading a typed rate, the cost of the worst case in Wishes, grouping packs into lines
  such as "6 × 10 draws", that the pool form keeps listed prices, and the figures at a rate of 0.

**No plan exceeds her spending limit, or has her pay for a chance under 0.1%.**
- Proved: a plan buys nothing, or else she has set a limit, and its price plus this period's
  purchases is within it. It buys only the shop's packs, as cheaply as its draws can be had, and
  counts no draws that she wouldn't have.
- Proved: a plan lists packs only if its chance with them, counting draws in hand, is shown as 0.1%
  or more. It has the most draws that any packs within its budget give, as far as a plan looks,
  unless even those fall short of 0.1%. Then it buys nothing.
- Proved: when the most that her limit buys falls short of 0.1%, the figures that explain why it buys
  nothing are those draws, their lowest price and their chance.
- Proved: the slider's stops are zero and the price of each plan that lists packs within her limit,
  in rising order. The plan at a stop costs just that price.

**Among wishes, no draw or money is counted twice. No period goes over her limit, or pays for a
wish whose chance is under 0.1%.**
- Proved: the list is in its order of play, and says "Got it" and "Ended" just as above. Only open
  wishes are played, and each has a chance that's shown as 0.1% or more. The chance of getting them
  all can be less.
- Proved: there's one purchase for each period from the present one to the last played wish's, and
  no other. It's nothing, or else she has set a limit, and its price plus the purchases that count in
  that period is within it. The total is their sum.
- Proved: a period buys only packs of the first open wish's pool. It gets the draws that the plan
  wants from it, or else the most that it can afford, at their lowest price.
- Only tested: that no draw is counted twice, so that the chances rest on just her free draws and the
  listed packs. So are the chances themselves, how many draws each period should buy, which wishes
  are out of reach, and the worst case and its cost. All are compared with a plain model that follows
  every player and tries every purchase, on short lists of small pools, and with worked cases.

**A wish shows 100% just when no luck, in it or before it, can leave her short.**
- Only tested, against the same model, and even where the bad luck is too rare to show as a number.
  What's proved is just that rounding never turns a chance into 100%.

**Adding a later wish never changes an earlier one's chance.**
- Proved: with one more open wish at the end of the list, the earlier ones are played or out of reach
  as before, with the very same chances, with purchases and without.

**A purchase that takes her over a limit that she set, even zero, is pointed out.**
- Proved: a new or corrected purchase gets a warning just when a limit is set, the purchase counts
  in the present period, and with the others it comes to more than the limit. The warning has the
  difference.
- Only tested: the limit bar and the monthly chart, and that a zero outlasts a reload and a backup.
  So is reading an older record or backup, in which zero means that no limit is set.

**Spending just what's shown as left never takes her over her limit.**
- Proved: a purchase of no more than what her other purchases leave gets no warning.
- Only tested: that Spending writes each amount exactly, in every currency.

## Where the brief was silent

- A carried counter is shared, so a draw in either pool moves it for both. That covers pools that
  run side by side, as well as one that follows another. A game that copies a counter once, and
  keeps both pools open, can't be described.
- A guaranteed draw wins her nothing, whether or not its prize was the featured one. Fair players
  still make that draw, and may win on it.
- If only the featured prize resets the misses, the guarantee gives the featured prize. A gift
  resets nothing but its points.
- Banked points give one gift a draw. So with 400 of 200 points, the worst case is one draw.
- Batches are played by date, and within a day in the order they were logged. New draws are dated
  today, or with the last batch's date if that's later, as after flying west.
- The log records what happened. A result that breaks a guarantee, or a purchase over the limit, is
  pointed out and can still be saved.
- A form can't be saved over something that has changed since it was opened. She has to open it
  again.
- Clearing the sample asks first if she has changed it. If the saved record can't be read, a backup
  has its text as it is, until she saves something else.
- One limit covers all pools, for the calendar month, the year or all time. Changing the currency
  converts nothing.
- The sample isn't offered once she has a tax rate above 0, since it would replace that.
- Until she saves a limit, no purchase is over it, and plans have nothing to spend. Plan's worst
  case then says "No limit is set."
- Once she has lowered the slider, it takes the dearest stop within that price, even if her wish or
  her record changes.
- Packs are in whole draws. Draws in hand are typed into Plan, since games also give them away.
  Wishes has its own, which are saved.
- A guarantee can be up to 1,000 draws, a batch up to 300, and a plan up to 5,000 draws and 7 copies.
  If the worst case is further off than that, the plan isn't called guaranteed. If her limit buys
  more draws than that, the chance is understated.
- The record is in ordinary browser storage. By Stet's guide, a browser that's killed can lose a
  minute of saves, and two tabs that save within milliseconds can lose one.

## Known limits

- A period that buys nothing because a plan stops at 5,000 draws says "More draws wouldn't change a
  chance", though they can.
- With no guarantee, Wishes buys all that the limit allows, up to 5,000 draws.
- Wishes uses the first open wish's packs even if that wish is out of reach. It buys at once, though
  waiting can be cheaper.
- Luck leaves out whether a guaranteed draw's prize was the featured one.
- A batch that's dated ahead by a wrong clock dates later ones. A forgotten batch can't be put in
  its place within a day.
- A tax rate of "1,000" is 1%.
- On a 320-pixel touch screen, "Log draws" sticks out past its card.

## Stet's parts

It uses the starter's look, data_table, dialog, menus, toasts, tooltips, icons, uploads and undo. It
leaves out tabs, since each screen has an address; combobox, since its lists are short; sortable,
since a batch's or a wish's date sets its place; and shortcuts, since its main actions are one press
already. There's no part for charts, so those are drawn by hand.
