// How the page writes times, pairs and lists.

pub fn duration(minutes: Int) -> Text {
  (hours, rest) = (minutes / 60, minutes % 60)
  if hours == 0 { return "{rest} min" }
  if rest == 0 { "{hours.with_commas()} h" } else { "{hours.with_commas()} h {rest} min" }
}

expect [0, 59, 60, 135].map(duration) == ["0 min", "59 min", "1 h", "2 h 15 min"]

// As in "Job 3" or "Jobs 3, 5 and 8".
pub fn job_list(numbers: [Int]) -> Text {
  last = numbers.last() else return "No job"
  if numbers.size == 1 { return "Job {last}" }
  "Jobs {numbers[..numbers.size - 1].map(number => "{number}").join(", ")} and {last}"
}

expect job_list([3]) == "Job 3" and job_list([3, 5, 8]) == "Jobs 3, 5 and 8"

// The jobs and the verb that agrees with them, as in "Job 3 has" or "Jobs 3 and 5 have".
pub fn jobs_that(numbers: [Int], one: Str, several: Str) -> Text {
  "{job_list(numbers)} {if numbers.size > 1 { several } else { one }}"
}
