// How names are compared, and which of a setting's values some text names.
import unicode
import ./space { Cell, Setting }

// Case and the space round a name don't matter.
pub fn is_same_name(a: Str, b: Str) -> Bool { unicode.name_key(a) == unicode.name_key(b) }

pub fn cell_for(setting: Setting, typed: Str) -> Cell {
  spec text = unicode.trim(typed)
  claim match result {
    :blank => text.is_empty()
    :chosen(id) => not text.is_empty()
      and any value in setting.values { value.id == id and is_same_name(value.name, text) }
    :unknown(kept) => kept == text
      and not text.is_empty()
      and every value in setting.values { not is_same_name(value.name, text) }
  }

  name = unicode.trim(typed)
  if name.is_empty() { return :blank }
  value =
    setting.values.first_where(value => is_same_name(value.name, name)) else return :unknown(name)
  :chosen(value.id)
}
