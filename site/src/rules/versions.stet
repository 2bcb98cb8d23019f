// A spreadsheet takes a version such as 3.10 for a number, and shortens it to 3.1. This finds the
// value that was meant.
import unicode
import ./import_problem { ImportProblem }
import ./naming { is_same_name }
import ./space { Setting }

// A cell that was `written` as the shortening of one of a setting's values, and is read as that
// one.
pub data Reading { written: Text, setting: Text, value: Text }

// The name of the value that this text is the shortening of, unless it's a value's name as it is.
pub fn full_name(setting: Setting, written: Str) -> Text? {
  names = setting.values.map(value => value.name)
  longer = names.filter(name => shortening(unicode.trim(name)) == written)
  if longer.is_empty() or names.any(name => is_same_name(name, written)) { return none }
  if longer.size > 1 {
    choices = longer.map(name => "“{name}”").join(" or ")
    fail ImportProblem {
      message: "“{written}” could be {setting.name} {choices}. Write out the one that you mean.",
    }
  }

  longer[0]
}

// What a spreadsheet makes of a name that it takes for a number with needless zeros at its end.
fn shortening(name: Str) -> Text? {
  (whole, some(fraction)) = name.cut('.') else return none
  if not (is_digits(whole) and is_digits(fraction) and fraction.ends_with("0")) { return none }
  last = fraction.bytes.find_last_where(digit => digit != '0') else return whole
  "{whole}.{fraction.first_bytes(last + 1)}"
}

fn is_digits(text: Str) -> Bool {
  not text.is_empty() and text.bytes.all(byte => byte.is_digit())
}
