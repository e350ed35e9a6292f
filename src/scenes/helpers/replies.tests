// What the scenes read from a reply.
import server/scenarios { Reply }

pub fn refusal(reply: Reply) -> Text { "{reply.status()} {reply.text_at("error")}" }

// Each of a review's findings, as in "1203 water too_low".
pub fn findings(review: Reply) -> List<Text> {
  List.filled_by(review.int_at("findings.size"), i => {
    ["apartment", "utility", "problem"].map(name => review.text_at("findings.{i}.{name}")).join(" ")
  })
}

// The usage and the charge of a bill's line, or of a correction.
pub fn billed(bill: Reply, path: Str) -> (Int, Int) {
  (bill.int_at("{path}.usage"), bill.int_at("{path}.charge"))
}

// The usage of each month that a bill corrects, and then of its own.
pub fn months(bill: Reply, utility: Str) -> List<Int> {
  count = bill.int_at("{utility}.corrections.size")
  List.filled_by(count, i => bill.int_at("{utility}.corrections.{i}.usage"))
    + [bill.int_at("{utility}.usage")]
}
