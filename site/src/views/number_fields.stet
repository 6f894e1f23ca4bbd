// Why a number's field refuses its text, for its `form-problem`, or "" if it doesn't.
//
// Such a field is tied to a Draft, since a plain var's field would lose the text at the next click.
// Stet gives a type's range only for text that it can read as that kind of number. So these give it
// for 1200.5 too, and for a number that's too long to read. A chance is a float, which has neither
// gap.
import editing { Draft }
import ../rules/history { BatchSize, max_batch_size }
import ../rules/money { Amount, PackSize, Price }
import ../rules/odds { DrawNumber, LossLimit, max_guarantee, max_losses }
import ../rules/plan { InHand, max_planned_draws }
import ../rules/pool { Count }
import ../rules/wishes { Weekly }

pub fn draw_number_problem(entry: Draft<DrawNumber?>) -> Text {
  problem(entry.value(), entry.text(), ask_for_whole(1, max_guarantee))
}

pub fn loss_limit_problem(entry: Draft<LossLimit?>) -> Text {
  problem(entry.value(), entry.text(), ask_for_whole(1, max_losses))
}

pub fn head_start_problem(entry: Draft<Count?>) -> Text {
  problem(entry.value(), entry.text(), ask_for_whole(0, 9999))
}

pub fn pack_size_problem(entry: Draft<PackSize?>) -> Text {
  problem(entry.value(), entry.text(), ask_for_whole(1, 1000))
}

pub fn batch_size_problem(entry: Draft<BatchSize>) -> Text {
  problem(entry.value(), entry.text(), ask_for_whole(1, max_batch_size))
}

pub fn in_hand_problem(entry: Draft<InHand?>) -> Text {
  problem(entry.value(), entry.text(), ask_for_whole(0, max_planned_draws))
}

pub fn weekly_problem(entry: Draft<Weekly?>) -> Text {
  problem(entry.value(), entry.text(), ask_for_whole(0, 500))
}

pub fn price_problem(entry: Draft<Price?>) -> Text {
  problem(entry.value(), entry.text(), ask_for_amount("above 0, up to 1,000,000,000"))
}

pub fn limit_problem(entry: Draft<Amount?>) -> Text {
  problem(entry.value(), entry.text(), ask_for_amount("from 0 to 1,000,000,000"))
}

pub fn ask_for_whole(least: Int, most: Int) -> Text {
  "Enter a whole number from {least} to {most}."
}

fn ask_for_amount(range: Str) -> Text {
  "Enter an amount {range}. Use digits, with two decimals at most."
}

fn problem<T>(value: T?, typed: Str, take advice: Text) -> Text {
  if value is not none or typed.is_blank() { return "" }

  // Where a point can mark thousands, 1.000 could be two numbers, so it's refused even in range.
  entry = typed.trim()
  has_thousands = entry.size >= 5 and entry[entry.size - 4] is '.' | ','
  if has_thousands { "{advice} Leave out any thousands mark." } else { advice }
}
