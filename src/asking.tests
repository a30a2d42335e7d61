// Puts a request to the protocol, with no network, and words its answer briefly.
import json { Json }
import ./plan_file
import ./protocol
import ./requests
import ./sample

// An answer, in the words that the tests compare.
pub data Summary {
  fits: Bool,
  conflicts: Text,  // "too_large, neighbor EK29"
  earlier: Text?,   // "06:45-07:45"
  later: Text?,
  swaps: List<Text>,     // "14, and KL07 to 10L"
  options: List<Text>?,  // "11 07:00-08:30"
  options_left_out: Int?,
}

pub fn reply_to(request: Str, plan: Str = sample.plan_json) -> Text {
  header = requests.read_header(request) else panic("that isn't a request")
  protocol.respond(plan_file.parse(plan), stale_plan: false, header, request)
}

pub fn ask(request: Str, plan: Str = sample.plan_json) -> Summary {
  answer = json.decode_strict<Answer>(reply_to(request, plan))
  expect answer.reply_to == 1 and not answer.stale_plan
  expect answer.fits == answer.conflicts.is_empty()
  Summary {
    fits: answer.fits,
    conflicts: answer.conflicts.map(conflict => conflict.summary()).join(", "),
    earlier: answer.earlier.map(it => span(it.arrival, it.departure)),
    later: answer.later.map(it => span(it.arrival, it.departure)),
    swaps: answer.swaps.map(it => "{it.stand}, and {it.other_flight} to {it.other_stand}"),
    options: answer.options?.map(it => "{it.stand} {span(it.arrival, it.departure)}"),
    options_left_out: answer.options_left_out,
  }
}

pub fn Summary.times(self) -> Text { "{@earlier else "none"} or {@later else "none"}" }

data Answer is Json {
  reply_to: Int,
  stale_plan: Bool,
  fits: Bool,
  conflicts: List<Conflict>,
  earlier: Stay?,
  later: Stay?,
  swaps: List<Swap>,
  options: List<Option>?,
  options_left_out: Int?,
}

data Conflict is Json {
  rule: Text,
  flight: Text?,
  stand: Text?,
  arrival: Moment?,
  departure: Moment?,
}

data Stay is Json { arrival: Moment, departure: Moment }
data Swap is Json { stand: Text, other_flight: Text, other_stand: Text }
data Option is Json { stand: Text, arrival: Moment, departure: Moment }

fn Conflict.summary(self) -> Text {
  if @flight is some(name) { "{@rule} {name}" } else { @rule }
}

fn span(arrival: Moment, departure: Moment) -> Text {
  "{"{arrival}"[11..16]}-{"{departure}"[11..16]}"
}
