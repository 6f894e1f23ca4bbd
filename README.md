# Prize Draw Record

Many video games sell random draws, whose odds rise after some misses and end in a guarantee. This
page is a player's log of those draws. It keeps your counters, tracks the real money that you spend,
and checks your results against the advertised odds. It also tells you the chance of a prize that
you want within your own spending limit, and what the worst case would cost.

There's no server and no account. Your record stays in your browser.

## Words that it uses

- A **pool** is one thing to draw from, with its own odds and prices. Games often call it a banner.
- A **prize** is a result of the pool's top rank, such as a 5★. Any other result is a **miss**.
- The **featured prize** is the one that the pool advertises, and that you want. The pool may give
  another prize of the same rank in its place.
- A **run** is the draws since your last prize, or in some pools since your last featured one. The
  odds can rise from a given draw of a run, and a guarantee can end it.
- A **gift** is a copy of the featured prize that a pool gives you every so many draws, whatever
  your luck. Each draw earns a point toward it.
- A pool's **counters** are its misses in this run, its other prizes since the last featured one,
  and its gift points. A **head start** is where they stood before you began your log.
- A **batch** is some draws that you log together, and a **pack** is some that the game sells
  together.

## Starting it

The page is written in Stet, whose pages are experimental, and it has been tried only in Chromium.
With `stet` installed, run this in the project's folder, and open http://127.0.0.1:8080.

    stet run --watch

You can choose **Explore a sample** to look around, or follow this example. It starts from an empty
record, with the browser in English, and gives the same figures on any date.

1. **Describe a pool.** Choose **Describe your first pool**, and name it "Spring". Keep the rules
   that are filled in: 0.6% a draw, rising from draw 74, with a guarantee on draw 90. Half of the
   prizes are featured, and after any other prize the next one is. Under **What draws cost**, enter
   10 draws for 15, and choose **Save pool**.
2. **Log draws.** Choose **Log draws**, and change **Draws** to 30. Tap draw 10 twice, to mark a
   prize that wasn't the featured one, and choose **Save draws**. Then press **+10 misses**. The
   card now shows 30 misses, and that the featured prize will come within 60 draws.
3. **Set a limit.** Choose **Set a limit**, enter 75, and choose **Save limit**.
4. **Read the plan.** Open **Plan**. It says "90.2% chance of the featured prize within 50 draws,
   for $75.00", and lists "5 × 10 draws" to buy. The worst case is "60 draws, costing $90.00", which
   is $15.00 more than your limit has left. Type 10 under **Draws in hand**, and the chance is 100%.

## The screens

- **Pools** has each pool's counters, and the buttons that log draws. A pool's menu adds the pool
  that follows it.
- **Plan** gives the chance of one featured prize, the packs to buy, and the worst case.
- **Wishes** does that for up to five prizes, which share your draws and your limit. It gives the
  chance of each and of all, and what to buy in each period.
- **Luck** says whether your prizes, and how often they were the featured one, fit the stated odds.
- **Log** lists every batch, for you to correct or delete.
- **Spending** has your limit, your sales tax rate and your purchases.
- The top bar has Undo, Redo, backups and **Erase everything**.

## What's proved and what's only tested

A proof covers every input, and a test covers only those that it tries. This table is a summary, and
[the rules](#the-rules) mark each thing that's proved.

| Subject | This is proved | This is only tested |
|-|-|-|
| Counters | They reset and carry just as the entered rules say. | The form turns what you type into those rules. |
| Odds | Misses improve a draw's odds only where the rules say so. | The chances in Plan and Wishes are right. |
| Worst case | For one pool it's exact, and a plan that's called guaranteed can't fall short. | For a list of wishes it's exact, and a wish at 100% can't fall short. |
| Spending | No plan exceeds your limit, or pays for a prize whose chance is under 0.1%. | The limit bar and the monthly chart are right. |
| Prices | Packs are the cheapest for their draws, and include tax. | A typed rate is read correctly. |
| Wishes | A later wish never changes an earlier one's chance. | No draw is counted twice, and each period buys the right number. |
| Luck | A guaranteed prize is never a win. | Your rank, the prediction and the verdict are right. |
| Your record | A change does what was asked, and nothing else. | Storage, backups, Undo, erasing and two tabs work. |

The proofs are about the calculations in site/src/rules/, and they all have these gaps:

- What a screen passes to a calculation, and how it shows the answer, is only tested. That includes
  today's date, the chosen pool, how amounts are written, and the reason given for buying nothing.
- They don't rule out a calculation stopping with an error.
- Those on a wish list apply when it's worked out. Which lists are too large is only tested.

The tests of chances compare them with every possible outcome of short runs, with plain models that
follow every player and try every purchase, and with answers that were worked by hand. Luck is also
tried on simulated fair and unfair games, and its estimates are compared with exact figures.
Repeated presses are tested in Chromium, and erasing is tested after random histories of changes and
damage.

## Known limits

- A period that buys nothing because a plan stops at 5,000 draws says "More draws wouldn't change a
  chance", though they can.
- With no guarantee, Wishes buys all that the limit allows, up to 5,000 draws.
- Wishes uses the first open wish's packs even if that wish is out of reach. It buys at once, though
  waiting can be cheaper.
- Luck leaves out whether a guaranteed draw's prize was the featured one.
- A batch that's dated ahead by a wrong clock dates later ones. A forgotten batch can't be put in
  its place within a day.
- A tax rate of "1,000" is 1%.
- On a 320-pixel touch screen, "Log draws" sticks out past its card.
- By Stet's guide, a browser that's killed can lose a minute of saves, and two tabs that save within
  milliseconds can lose one.

## The rules

A point that's marked **Proved** is proved, apart from the gaps above. The others are at most
tested.

### Pools and counters

- A pool has a base chance. It can also have odds that rise from a given draw, a guarantee on a draw
  up to 1,000, a featured share, a featured guarantee after some other prizes, and a gift.
- If only the featured prize resets the misses, the guarantee gives the featured prize.
- A gift resets nothing but its points. Banked points give one gift a draw, so with 400 of 200
  points the worst case is one draw.
- A carried counter is shared, so a draw in either pool moves it for both. That covers pools that
  run side by side, as well as one that follows another. A game that copies a counter once, and
  keeps both pools open, can't be described.
- **Proved:** after any log, a counter is the head start of the pool where it began, moved by every
  draw in a pool that shares it, and by no other. Each draw has the odds and the gift that its
  counters gave.
- **Proved:** the next draw's chance is the base chance, except where the odds rise or at the
  guarantee, where it's just what the rules give. "Prize drawn within" ends at the first draw whose
  chance is 100%.

### Logging draws

- A batch has up to 300 draws. The log records what happened, so a result that breaks a guarantee is
  pointed out and can still be saved.
- **Proved:** every logged draw is played once, by date and then in the order logged.
- **Proved:** a new batch starts with today's date, or with the last batch's if that's later, as
  after flying west. So it comes after every logged one.
- The clock is read at the moment that you log draws or a purchase.
- **Proved:** a batch's preview plays its draws by the rules, after just the batches that come
  before it, and without its own earlier version.
- Saving a batch does what its preview showed.
- Each press of a button that logs misses logs them, just once. If one of them had to be a prize,
  the press opens the batch's form instead.
- Presses go through notices and tooltips to whatever is under them, though tooltips were only tried
  by hand. Of the notices that something was done, only the newest shows. That of a failed save
  stays over the top bar until you dismiss it.

### Your limit and your purchases

- One limit covers all pools, for the calendar month, the year or all time. Changing the currency
  converts nothing.
- Until you save a limit, no purchase is over it, and plans have nothing to spend. Plan's worst case
  then says "No limit is set."
- Zero is a limit like any other, and outlasts a reload and a backup. In an older record or backup,
  though, zero means that no limit is set.
- **Proved:** a new or corrected purchase gets a warning just when a limit is set, the purchase
  counts in the present period, and with the others it comes to more than the limit. The warning has
  the difference. So spending no more than your other purchases leave gets no warning.
- A purchase that's over the limit can still be saved.
- Every amount is written exactly, on every screen. So one in yen or won shows its hundredths if it
  has any.

### Prices and tax

- Packs are in whole draws. The pool form takes and shows their listed prices.
- One sales tax rate covers all pools, and is part of the record. It's a percentage from 0 to 30,
  with up to three decimals after a point or a comma. Blank means 0, which is also the rate of a new
  record, an older one and the sample.
- Every price that Plan and Wishes quote includes the tax, and with a rate above 0 they say so.
  Those are the prices that have to fit your limit, and by which the cheapest packs are chosen. A
  logged purchase is what you paid, so nothing is added to it.
- **Proved:** each pack is taxed by itself, as it is at the store's checkout. Its price with tax is
  rounded to the nearest hundredth, halves up, in any currency. It's never below the listed price,
  and at a rate of 0 it's just that.
- **Proved:** Plan's packs, slider and worst case, and each period's packs and the total in Wishes,
  are priced by adding those up. The price for a number of draws is the lowest that any choice of
  packs has.
- Packs of one kind are listed together, as in "6 × 10 draws".

### What Plan and Wishes share

- You can want 1 to 7 copies of a prize.
- Neither looks further than 5,000 draws in all. A prize that could need more isn't shown as 100%.
  If your limit buys more draws than that, the chance is understated.
- A worst case can be further off than that. It's priced for up to 50,000 bought draws.
- Draws in hand aren't worked out from your purchases, since games also give them away. You type
  them into Plan at each visit. Wishes has its own, which are saved.
- **Proved:** a chance is written as 100% just when it's marked as guaranteed. Any other is rounded
  down to a tenth of a point, and is 99.9% at most. One that's within two parts in a trillion of the
  next tenth may count as that tenth, to allow for rounding in the arithmetic.

### Plan

- **Proved:** the chances and the worst case are worked out from the pool's rules and counters. With
  no rising odds and no guarantee, your misses change no chance. Nor do your other prizes, without a
  featured guarantee.
- **Proved:** if the game keeps its rules, you have your copies by the worst case, counting gifts.
  With one draw fewer you can fall short, and where there's no worst case you always can. It has the
  price of the draws that you lack, unless there are no packs, or too many draws to price.
- **Proved:** a plan is marked as guaranteed just when the draws that it quotes cover the worst
  case, so it can't then fall short.
- The chart marks only the worst case as guaranteed.
- **Proved:** a plan buys nothing, or else you have set a limit, and its price plus this period's
  purchases is within it. It buys only the pool's packs, as cheaply as its draws can be had, and
  counts no draws that you wouldn't have.
- **Proved:** a plan has the most draws that any packs within its budget give, as far as a plan
  looks. But it lists packs only if its chance with them, counting draws in hand, is shown as 0.1%
  or more. Otherwise it buys nothing.
- **Proved:** when the most that your limit buys falls short of 0.1%, the figures that explain why
  it buys nothing are those draws, their lowest price and their chance.
- **Proved:** the slider's stops are zero and the price of each plan that lists packs within your
  limit, in rising order. The plan at a stop costs just that price.
- Once you have lowered the slider, it takes the dearest stop within that price, even if the copies,
  the draws in hand or your record change.

### Wishes

- **Proved:** a wish is saved only with an open pool that has no other wish, and a last day from
  today to 365 days on. A sixth is refused. A correction has to meet the same limits, so an ended
  wish needs a new day or an open pool before it can be saved again.
- The list has your draws in hand and your free draws a week, which only you change.
- **Proved:** wishes go by last day, and then in the order added. A correction keeps its place among
  those of its day.
- On each last day you draw until you have your copies or run out, and what's left goes on to the
  next wish. Counters, gifts and carries follow the pools' rules throughout. No draw is counted
  twice, so the chances rest on just your free draws and the listed packs.
- **Proved:** featured prizes and gifts that are logged in a pool count toward its wish. With enough
  it says "Got it". Otherwise it says "Ended" if its day has passed or its pool has ended. Only the
  other wishes are open.
- An open wish says "Out of reach" if its chance, after the played wishes above it, is under 0.1%
  with all that your limit can buy. Otherwise it's played.
- **Proved:** only open wishes are played, and each has a chance that's shown as 0.1% or more. The
  chance of getting them all can be less, with packs still listed.
- Each period of your limit wants the fewest draws that guarantee every played wish still ahead, and
  none beyond the 5,000.
- **Proved:** a period gets the draws that it wants, or else the most that it can afford, at their
  lowest price. It buys only packs of the first open wish's pool.
- **Proved:** there's one purchase for each period from the present one to the last played wish's,
  and no other. It's nothing, or else you have set a limit, and its price plus the purchases that
  count in that period is within it. The total is the periods' sum.
- A later month or year has its own limit, less the purchases that would count on its first day.
- A wish shows 100% just when no luck, in it or before it, can leave you short. That holds even
  where the bad luck is too rare to show as a number.
- The worst case is the most draws that the played wishes can take. Its cost is the least that
  guarantees them if paid today.
- **Proved:** with one more open wish at the end of the list, the earlier ones are played or out of
  reach as before, with the very same chances, with purchases and without.

**Nothing is sampled, so a list can be too large.** Its open wishes then say "Not worked out", and
it can still be edited. It's refused if any one pass down it takes over 400 million steps. A step is
one value of a pool's counters, for one copy and one draw, and each way that a wish can start or end
counts as 200. A last day over 1,200 periods off, which takes a wrong clock or an edited backup, is
refused too. This is what that means in practice:

- A list whose pools share no counters is never too large.
- Five wishes for 7 copies fitted with each preset, in one chain of pools that each carry from the
  last.
- The limit comes sooner when chains take turns. With "Rising odds, then a 50/50" in two or three
  chains, five wishes for 3 copies fitted, and for 7 didn't. With "Rising odds, nothing else" in
  three chains, five for 1 copy didn't. Nor did five for 3 copies in one chain with both rising odds
  and a gift.
- In Chromium, five wishes in two chains opened in 0.5 s. The slowest of about 100 large lists took
  3 s, during which the page doesn't respond.

### Luck

**Drawing a prize** compares you with fair players who make the same number of draws, in the same
pools and order, from the same head starts. Their counters move by their own results.

- With one pool chosen, they start from your counters just before your first draw there. They make
  all your draws from then on, and only wins in that pool count.
- **Proved:** for you and for them, a win is just a prize that was drawn in a pool being judged, and
  could have missed. So a guaranteed draw wins nothing, whether or not its prize was the featured
  one.
- Fair players still make a draw that was guaranteed for you, and may win on it. A guaranteed prize
  never raises an exact rank, and gifts change no figure.
- **Proved:** fair players draw at each pool's own odds. They start from the counters that you had
  just before the first draw that's judged, each up to a cap. Pools that are worked out together
  share counters just as yours do.
- The caps change no chance, and pools that can change each other's odds are worked out together.
- **Proved:** "Luckier than" is the share of them with fewer wins, plus half of those who tie. From
  the first draw that's judged, your results change neither what they're asked to draw nor the
  prediction.
- "The odds predict" is their average wins. Adding up their wins is only tested, so the values of
  the prediction, the rank and the verdict are too. With the same draws from the same start, more
  wins never rank lower.
- The verdict is unusual if under 2.5% of them do as well, or as badly. Otherwise it's too early to
  tell until five wins are predicted.
- The chart's line is your wins less their average. Its band is the wins that wouldn't be unusual.

Two more checks hold each of your results to the chance that it had. Neither is ever estimated.

- One catches odds that rise later than stated. If it finds something unusual that the verdict
  doesn't, or the opposite of the verdict, a note says that your prizes came later, or earlier, in
  their runs.
- **Getting the featured one** holds each prize to its chance of being featured. Its verdict and its
  band are read in the same way as the first.
- **Proved:** both leave out guaranteed draws and gifts, and "Getting the featured one" also leaves
  out a prize that had to be featured. They take every other result at the chance that it had.

**The figures are exact, up to a limit.** Pools that are worked out together have a table of their
counters' values by the likely numbers of wins. The limit is a table of 10,000 cells, or 50 million
divided by the number of draws if that's more. That covers 25,000 draws on one counter of "Rising
odds, then a 50/50", or 2,400 of "Flat odds, featured by draw 330". It comes much sooner where only
the featured prize ends a run, and pools share just one of their misses and their featured
guarantee.

Past the limit, those pools' wins are estimated from 10,000 simulated players. "Luckier than" is
then within about two points, which is four standard errors, and is the same each time. The draw
that crosses the limit can move it either way by that error, whatever its result. With 9,000 draws
in 30 pools, Luck opened in 0.3 s when exact, and in 1 to 1.7 s when estimated.

### Changing your record

- **Proved:** saving a pool, a batch, a purchase or a wish adds it under a new id, or replaces the
  one with its id. Deleting one removes just that, and with a pool its batches and its wish. Saving
  the limit sets just that and the currency, saving your free draws just those, and saving the tax
  rate just that. Everything else stays as it was, so a new rate changes no listed price or
  purchase.
- Each form remembers what it showed you. If that has since changed, you have to open it again.
- **Proved:** a save is refused if what it would replace differs from what you saw. So is deleting a
  pool that differs. Deleting a batch, a purchase or a wish has no such check, so a pool takes with
  it even a batch that another tab has just logged.
- **Proved:** beyond a form's checks on what's typed and the limits on a wish, a change is refused
  just when it's out of date in that way, when what it corrects has gone, or when it would leave a
  batch without its pool, or a pool without the earlier one that it carries from. A refusal changes
  nothing.
- Undo goes back up to 50 changes. It forgets them all when you close or reload the page, or change
  something in another tab. It doesn't bring back a record that couldn't be read.

### Numbers that are refused

- A form gives the range under the field when you save. The entry stays, and stops the save, until
  you change it, remove it, choose a pattern that replaces it, or leave. A refused head start stays
  in sight even if its counter is then carried over.
- Plan has no form. It gives the range as you type, and meanwhile counts no draws in hand.

### Storage, erasing and the sample

- The record is in ordinary browser storage. Each time that one is read from there or from a backup,
  it's checked. It needs ids that are in order and not impossibly high, every pool that it refers
  to, a tax rate from 0 to 30, and five wishes at most, each in a pool of its own.
- If the saved record can't be read, a backup has its text as it is, until you save something else.
- Erasing leaves nothing of yours in the browser's storage, and works when storage is full. It
  removes a damaged record too, and the copies that are kept when a damaged or older one is saved
  over.
- The question before erasing gives Undo's limits. If the record can't be read, it and the question
  for restoring say so, in place of a count and any promise of Undo.
- The sample replaces your record, so it's offered only while that can be read, and has no pool,
  purchase, limit, free draws or tax rate above 0.
- Clearing the sample asks first if you have changed it, and then erases. Clearing an untouched one
  asks nothing, so it leaves any copies of a damaged or older record.

## Working on the code

    stet test       # runs the tests
    stet prove      # proves the claims
    stet release    # writes the site to site/dist

Each screen has its own address, so a host has to answer any other path with index.html. Luck and
Wishes use WebAssembly, so a host that sends a content policy should send the one in
site/dist/policy.txt.

- site/src/rules/ has the calculations and their claims. record.stet says what's saved, and
  record_changes.stet has the ways to change it.
- site/src/store/ keeps the record in the browser, and has Undo. site/src/calendar.stet has the
  date.
- site/src/views/ has the screens. plan_parts.stet has what Plan and Wishes both show.
- A number's range is on its type, such as `DrawNumber` in rules/odds.stet, and its field's message
  comes from there. After changing a type that's saved, run `stet accept`.
- A file's tests are beside it, and their shared helpers are in the two helpers.tests. The spec
  functions and the tests' slow models repeat the code on purpose, so that one slip can't change
  both.

Of Stet's parts, the page uses the starter's look, data_table, dialog, menus, toasts, tooltips,
icons, uploads and undo. It leaves out tabs, since each screen has an address; combobox, since its
lists are short; sortable, since a batch's or a wish's date sets its place; and shortcuts, since its
main actions are one press already. There's no part for charts, so those are drawn by hand.
