// What a number's field says when it refuses an entry.
//
// A field's range is its type's, so to change a limit, edit the type. A whole number's message is
// made from that range. Any other kind of number has its message beside its range, on its type.
import fields { Fields }
import format { Shape }

// It's worked out as the page is built, so a type that has nothing to say stops the build.
pub const advice<T: Fields>: Text = advice_for(fields.shape<T>())

fn advice_for(shape: Shape) -> Text {
  :checked(_, some(rule)) = shape else panic("a field's type needs a range")
  if rule.is_own { return rule.message }
  (some(least), some(most)) = (rule.range?.low, rule.range?.high)
    else panic("a field's type needs a message, unless it's a range of whole numbers")
  "Enter a whole number from {least} to {most}."
}

// Why a field refuses its text, for its `form-problem`, or "" if it doesn't. It takes a draft's
// value and text, since a Draft can't be generic.
//
// Such a field is tied to a Draft, since a plain var's field would lose the text at the next click.
// Stet explains a refusal only for text that it can read as that kind of number. So this gives the
// range for 1200.5 too, and for a number that's too long to read. A chance is a float, which has
// neither gap, and so its fields do without this.
pub fn number_problem<T: Fields>(value: T?, typed: Str) -> Text {
  if value is not none or typed.is_blank() { return "" }

  // Where a point can mark thousands, 1.000 could be two numbers, so it's refused even in range.
  entry = typed.trim()
  has_thousands = entry.size >= 5 and entry[entry.size - 4] is '.' | ','
  if has_thousands { "{advice<T>} Leave out any thousands mark." } else { advice<T> }
}

// A field that's in no form is never saved, so this gives its range as she types.
pub view RangeIfRefused<T: Fields>(value: T?, has_entry: Bool) {
  if has_entry and value is none {
    <small class="field-error" role="alert">{advice<T>}</small>
  }
}
