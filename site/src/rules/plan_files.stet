// A plan as a file, to keep or to take to another browser.
import json
import unicode
import ./import_problem { ImportProblem }
import ./plan { NameProblem, Plan, max_values, mended }

// The whole plan, with its forbidden pairs and its budget.
pub fn to_file(plan: Plan) -> Text { json.pretty(json.encode(plan)) }

pub fn is_plan_file(text: Str) -> Bool { unicode.trim(text).starts_with("\{") }

pub fn from_file(text: Str) -> Plan fails ImportProblem {
  claim if succeeds { result.has_only_true_typos() }

  plan = json.decode_strict<Plan>(unicode.trim(text)) catch _ {
    fail ImportProblem {
      message: "That isn't a plan that this page saved, or it has been damaged.",
    }
  }

  if plan.space.value_count() > max_values {
    fail ImportProblem { message: NameProblem.too_many_values.message() }
  }

  plan.check_names() catch problem {
    fail ImportProblem { message: "A name in that file can't be used. {problem.message()}" }
  }

  mended(plan)
}
