// Reads refusals and reports from the server's replies, for its tests.
import json
import server/scenarios { Reply }
import ./money { Money }

// Whether the reply is an error with this status, and with any code, field or words that are given.
pub fn is_refused(
  reply: Reply,
  status: Int,
  code: Str? = none,
  field: Str? = none,
  saying: Str = "",
) -> Bool {
  reply.status() == status
    and (code is none or reply.text_at("code") == code)
    and (field is none or reply.text_at("field") == field)
    and reply.text_at("error").contains(saying)
}

// One figure of each contract's line.
pub fn column(lines: Reply, name: Str) -> List<Money> {
  List.filled_by(
    lines.int_at("items.size"),
    at => json.decode<Money>(lines.json_at("items.{at}.{name}")),
  )
}

// The path of a company's line in a report.
fn line_of(report: Reply, company: Int) -> Text {
  var rank = 0
  while report.int_at("companies.{rank}.company_id") != company { rank += 1 }
  "companies.{rank}"
}

// One figure of each company's line, in the order that they were entered.
pub fn by_company(report: Reply, name: Str) -> List<Money> {
  List.filled_by(
    report.int_at("companies.size"),
    at => json.decode<Money>(report.json_at("{line_of(report, at + 1)}.{name}")),
  )
}

// Each of a company's stages, as its number, subject, claimed, paid, unpaid and unsettled.
pub fn stages_of(report: Reply, company: Int) -> List<List<Money>> {
  path = "{line_of(report, company)}.stages"
  names = ["stage", "subject", "claimed", "paid", "unpaid", "unsettled"]
  List.filled_by(report.int_at("{path}.size"), at => {
    names.map(name => json.decode<Money>(report.json_at("{path}.{at}.{name}")))
  })
}
