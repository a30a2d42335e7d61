// Turns a request into its reply. Each is one JSON object, which README.md describes.
import json { Json }
import ./airport { Plan }
import ./answers { answer }
import ./requests { Header, Problem, read_question }

pub const max_datagram_size = 65_507  // The most that UDP carries over IPv4.

data ErrorReply is Json { reply_to: Int, stale_plan: Bool, error: Problem, detail: Text }

// The reason for a bad request may quote the request, so it's cut to this many bytes.
const max_detail_size = 200

pub fn respond(plan: Plan, stale_plan: Bool, header: Header, datagram: [u8]) -> Text {
  // **Replies.** The text is the answer about the proposed flight, or else says why there's none.
  claim if read_question(plan, datagram) returns question {
    json.spells(result, answer(plan, stale_plan, header.id, question))
  } else {
    any refusal: ErrorReply {
      json.spells(result, refusal)
        and refusal.reply_to == header.id
        and refusal.stale_plan == stale_plan
    }
  }

  question = read_question(plan, datagram) catch refusal {
    detail = refusal.detail.first_bytes(max_detail_size)
    return json.encode(ErrorReply {
      reply_to: header.id,
      stale_plan,
      error: refusal.problem,
      detail,
    })
  }

  json.encode(answer(plan, stale_plan, header.id, question))
}
