// The form of every error reply.
import error
import json { Json }
import server/http

const max_problems_shown = 1000

data Problem is Json { field: Text, reason: Text }
data Refusal is Json { error: Text, code: Text, problems: List<Problem>, problem_count: Int }

// Adds the list of bad fields to the library's usual reply.
pub fn for_error(request: http.Request, failure: error.Error) -> http.Response {
  problems = failure.problems()
  if problems.is_empty() { return http.json_errors(request, failure) }

  shown = problems.first_items(max_problems_shown)
  refusal = Refusal {
    error: failure.public_message(),
    code: "invalid",
    problems: shown.map(problem => Problem { field: problem.field, reason: "{problem.reason}" }),
    problem_count: problems.size,
  }

  http.json(failure.status, json.encode(refusal))
}
