// Small spaces for the rules' tests. A value's id has two digits, its setting's and then its own,
// so 23 is the third value of the second setting.
import ./space { Ban, Cell, Pair, Row, Setting, Space, Value }

pub fn pair(a: Int, b: Int) -> Pair { Pair.between(a, b) else panic("a pair has two values") }

// `sizes` says how many values each setting has. Each value adds its own digit in minutes.
pub fn space_of(sizes: [Int], banned: [(Int, Int)] = []) -> Space {
  var space = Space { bans: banned.map(((a, b)) => Ban { pair: pair(a, b) }) }
  for i, size in sizes {
    first = (i + 1) * 10 + 1
    values =
      List.filled_by(size, n => Value { id: first + n, name: "v{first + n}", extra_minutes: n + 1 })
    space.settings.push(Setting { id: i + 1, name: "s{i + 1}", values })
  }

  space
}

// 0 stands for a blank cell, and -1 for a typo.
pub fn row(ids: [Int]) -> Row {
  ids.map(id => match id {
    0 => Cell.blank
    -1 => Cell.unknown("typo")
    else => Cell.chosen(id)
  })
}
