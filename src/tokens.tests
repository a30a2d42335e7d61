const planner: Addr = :v4(0x0a00_0001)
const victim: Addr = :v4(0x0a00_0002)

fn Issuer.token_for(self, sender: Addr) -> Text {
  :challenge(reply) = @judge(sender, Header { id: 1 }, 200) else panic("there was no challenge")
  json.decode<Challenge>(reply).token
}

test "a token works only from its own address, at the server that issued it" {
  issuer = Issuer()
  header = Header { id: 2, token: issuer.token_for(planner) }
  expect issuer.judge(planner, header, 200) is :answer
  expect issuer.judge(victim, header, 200) is :challenge(_)
  expect Issuer().judge(planner, header, 200) is :challenge(_)
}

test "a damaged token is replaced" {
  issuer = Issuer()
  good = issuer.token_for(planner)
  token = each("", "!", good[..4], good[..40])
  expect issuer.judge(planner, Header { id: 2, token }, 200) is :challenge(_)
}

test "the shortest whole request is long enough to get a token" {
  request = `{"id":1,"flight":"A","stand":"1",`
    + `"arrival":"2027-01-07T08:00:00Z","departure":"2027-01-07T09:00:00Z"}`
  expect Issuer().judge(planner, Header { id: 1 }, request.size) is :challenge(_)
  expect Issuer().judge(planner, Header { id: 1 }, `{"id":1}`.size) is :ignore
}
