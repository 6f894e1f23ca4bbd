# Prize Draw Record

A player's log of random in-game draws. It keeps the counters for every prize pool, tracks the real
money spent, checks the results against the advertised odds, and plans for a wanted prize within a
spending limit. It has no server, and the record stays in the browser.

It's written in Stet, whose pages are experimental. It has been tried only in Chromium.

    stet run --watch    # serves it at http://127.0.0.1:8080
    stet test           # runs the tests
    stet prove          # proves the claims
    stet release        # writes the site to site/dist

Each screen has its own address, so a host has to answer any other path with index.html. Luck uses
WebAssembly, so a host that sends a content policy should send the one in site/dist/policy.txt.

## Using it

Choose **Explore a sample** to look around, or **Describe your first pool** to begin.

- **Pools** has each pool's counters. Log misses with one press, or choose **Log draws** and tap
  the draws that gave a prize. A pool's menu adds the pool that follows it.
- **Plan** gives the chance of the featured prize within your limit, the packs to buy, and the
  worst case in draws and money.
- **Luck** says whether your prizes, and how often they were the featured one, fit the stated odds.
- **Log** lists every batch, to correct or delete. **Spending** has the limit and the purchases.
- The top bar has Undo, Redo and backups.

A pool can have a base chance, odds that rise from a given draw, a guarantee, a featured share, a
featured guarantee after some other prizes, and a gift every so many draws.

## How luck is judged

**Drawing a prize** compares her with fair players who make the same number of draws, in the same
pools and order, from the same head starts. Their counters move by their own results. For her and
for them, a win is a prize that wasn't guaranteed.

- "The odds predict" is their average wins. "Luckier than" is the share with fewer wins, plus half
  of those who tie.
- The verdict is unusual if under 2.5% of them do as well, or as badly. Otherwise it's too early to
  tell until five wins are predicted.
- The chart's line is her wins less their average. Its band is the wins that wouldn't be unusual.
- With one pool chosen, they start from her counters just before her first draw there. They make all
  her draws from then on, and only wins in that pool count.
- A second check holds each of her draws to the chance that it had, which catches odds that rise
  later than stated. If it finds something unusual that the verdict doesn't, or the opposite of the
  verdict, a note says that her prizes came later, or earlier, in their runs.

**The figures are exact, up to a limit.** Pools that can change each other's odds are worked out
together, in a table of their counters' values by the likely numbers of wins. The limit is a table
of 10,000 cells, or 50 million divided by the number of draws if that's more. That covers 25,000
draws on one counter of "Rising odds, then a 50/50", or 2,400 of "Flat odds, featured by draw 330".
It comes much sooner where only the featured prize ends a run, and pools share just one of their
misses and their featured guarantee.

Past the limit, those pools' wins are estimated from 10,000 simulated players. "Luckier than" is
then within about two points, which is four standard errors, and is the same each time. The draw
that crosses the limit can move it either way by that error, whatever its result. With 9,000 draws
in 30 pools, Luck opened in 0.3 s when exact, and in 1 to 1.7 s when estimated.

**Getting the featured one** holds each prize to the chance that it had of being featured.

## The rules that it keeps

The rules are in site/src/rules/, which has no views or vars. The proofs are about calls that
return, so they don't rule out a panic. No proof covers what's drawn: page tests read that back.

**Counters reset and carry exactly as the entered rules say.**
- Proved: each draw moves its pool's counters as that pool's rules say. A carried counter is the
  same counter as its source's, and any other starts from the pool's own head start. A draw changes
  no counter that its pool doesn't share.
- Only tested: that the whole log is played in order, which is compared with a separate model, and
  that the form turns what's typed into those rules.

**Guaranteed prizes never count as good luck.**
- Proved: her wins are just the prizes that she drew in the pools being judged, and could have
  missed. Wherever a guaranteed draw falls in the log, the lists of chances behind the note and
  "Getting the featured one" are the same as without it. A prize that was sure to be featured isn't
  counted as a featured win. Every other result is listed at the chance that it had. Gifts aren't
  in those lists.
- Only tested: that fair players' guaranteed prizes aren't wins either, that gifts change no figure,
  and that a guaranteed prize never raises an exact rank.

**With the same draws from the same start, more wins never rank lower, and the prediction is the same.**
- Proved: the pools, the draws and the earlier history that fair players are given don't depend on
  her results, from the first draw that's judged.
- Only tested: the prediction, the rank and the verdict. They're compared with the whole tree of
  outcomes for short logs, between players who make the same draws, with worked answers, and on
  simulated fair and unfair games. Estimates are compared with exact figures.

**Past misses improve the quoted odds only where the rules say so.**
- Proved: the next draw's chance is the base chance, except on the ramp or at the guarantee, where
  it's just what the rules give. With neither, no history changes it.
- Only tested: the chance over many draws, which is compared with the whole tree of outcomes. It's
  shown rounded down, and as 100% only when it's guaranteed.

**No plan exceeds her spending limit.**
- Proved: a plan buys nothing, or else its price plus this period's purchases is within the limit.
  It buys only the shop's packs, and counts no draws that she wouldn't have. Within the budget, no
  choice of packs gives more of the draws that it looks ahead to.
- Proved: the price for a number of draws is the lowest that any choice of packs has. The longest
  wait to draw one featured prize can't be exceeded, and can really happen.
- Only tested: the worst case for several copies or with gifts, against a search of every outcome,
  and that the screen hands the plan today's date and the right pool.

## Where the brief was silent

- A carried counter is shared, so a draw in either pool moves it for both. That covers pools that
  run side by side, as well as one that follows another.
- A guaranteed draw wins her nothing, whether or not its prize was the featured one. Fair players
  still make that draw, and may win on it.
- If only the featured prize resets the misses, the guarantee gives the featured prize. A gift
  resets nothing but its points.
- Batches are played by date, and within a day in the order they were logged.
- The log records what happened. A result that breaks a guarantee, or a purchase over the limit, is
  pointed out and can still be saved.
- One limit covers all pools, for the calendar month, the year or all time. It's zero until it's
  set. Changing the currency converts nothing.
- Packs are in whole draws. Draws in hand are typed into the plan, since games also give them away.
- A guarantee can be up to 1,000 draws, a batch up to 300, and a plan up to 5,000 draws and 7 copies.

## Stet's parts

It uses the starter's look, data_table, dialog, menus, toasts, tooltips, icons, uploads and undo.
It leaves out tabs, since each screen has an address; combobox, since its lists are short; sortable,
since a batch's date sets its place; and shortcuts, since its main actions are one press already.
There's no part for charts, so those are drawn by hand.
