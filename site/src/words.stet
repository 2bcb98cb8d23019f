// How the page writes times and lists of jobs.

pub fn duration(minutes: Int) -> Text {
  (hours, rest) = (minutes / 60, minutes % 60)
  if hours == 0 { return "{rest} min" }
  if rest == 0 { "{hours.with_commas()} h" } else { "{hours.with_commas()} h {rest} min" }
}

expect [0, 59, 60, 135].map(duration) == ["0 min", "59 min", "1 h", "2 h 15 min"]

// As in "Job 3" or "Jobs 3, 5 and 8–12". The numbers have to be in order.
pub fn job_list(numbers: [Int]) -> Text {
  var parts = ranges(numbers)
  last = parts.pop() else return "No job"
  noun = if numbers.size == 1 { "Job" } else { "Jobs" }
  if parts.is_empty() { "{noun} {last}" } else { "{noun} {parts.join(", ")} and {last}" }
}

// Three or more numbers in a row are written as a range.
fn ranges(numbers: [Int]) -> List<Text> {
  var parts = List<Text>(), start = 0
  for i, number in numbers {
    if numbers.get(i + 1) == number + 1 { continue }
    if i - start >= 2 {
      parts.push("{numbers[start]}–{number}")
    } else {
      parts.append(numbers[start..i + 1].map(it => "{it}"))
    }

    start = i + 1
  }

  parts
}

expect job_list([3]) == "Job 3" and job_list([3, 4]) == "Jobs 3 and 4"
expect job_list([1, 2, 3]) == "Jobs 1–3" and job_list([1, 3, 4, 5, 8]) == "Jobs 1, 3–5 and 8"

// The jobs and the verb that agrees with them, as in "Job 3 has" or "Jobs 3 and 5 have".
pub fn jobs_that(numbers: [Int], one: Str, several: Str) -> Text {
  "{job_list(numbers)} {if numbers.size > 1 { several } else { one }}"
}
