import ./helpers { day, misses, prizes_on, record_of }
import ./odds { Rules }
import ./pool { Carry }

test "a pool's own featured prizes and gifts count toward its wish, even once it has ended" {
  first = Pool { id: 1, name: "", rules: Rules { base: 3, featured_share: 25, gift_every: 10 } }
  second = Pool { ..first, carry: Carry { from: 1, counters: [:points] } }
  log: List<(Id, List<odds.Outcome>)> = [
    (1, prizes_on([2], 8) + [:other]),
    (2, misses(1)),
    (1, prizes_on([10], 10)),
  ]
  history = record_of([first, second], log).history()
  wish = Wish { id: 9, pool: 1, copies: 4, last_day: day("2027-03-10") }
  expect entry_of(wish, history, day("2027-03-10")).logged == 3
  expect entry_of(Wish { ..wish, pool: 2 }, history, day("2027-03-10")).logged == 1
  expect entry_of(wish, history, day("2027-03-10")).standing == :open
  expect entry_of(wish, history, day("2027-03-11")).standing == :ended
  expect entry_of(Wish { ..wish, copies: 3 }, history, day("2027-03-11")).standing == :got_it
}
