import ./job_import { with_rows }
import ./worlds { sample_plan }

test "names that a spreadsheet would split or run survive the trip" {
  plan = with_rows(Plan(), "Flags,Minutes,Minutes\n\"-O2, \"\"fast\"\"\",=1+1,3\n").plan
  expect to_csv(plan).contains("'=1+1")
  expect with_rows(Plan(), to_csv(plan)).plan == plan
}

test "a matrix has only the valid jobs, with every name in quotes" {
  expect to_matrix(sample_plan()).lines() == [
    "strategy:",
    "  matrix:",
    "    include:",
    `      - { "OS": "Linux", "Python": "3.10" }`,
    `      - { "OS": "macOS", "Python": "3.9" }`,
  ]
}
