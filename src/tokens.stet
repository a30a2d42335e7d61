// A datagram's sender can be forged, and an answer can be hundreds of times larger than its
// request. So that the server can't be used to flood someone, it first sends an address a small
// token, and answers only requests that bring the token back.
import addr { Addr }
import codec
import json { Json }
import sha256
import ./requests { Header }

// Tokens are worked out from the key, so the server stores nothing for each address.
pub type Issuer { key: List<u8> } where key.size == 32

pub fn Issuer.new() -> Issuer { Issuer { key: Random.bytes(32) } }

pub type Verdict = answer | challenge(reply: Text) | ignore

data Challenge is Json { reply_to: Int, error: Text, token: Text }

pub fn Issuer.judge(self, sender: Addr, header: Header, request_size: Size) -> Verdict {
  claim if result is :challenge(reply) { reply.size <= request_size }

  // **Tokens.** A request is answered exactly when it brings its own address's token.
  claim (result is :answer)
    == (header.token is some(token)
      and codec.from_base64(token) is some(given)
      and given == sha256.sign(@key, sender.bytes()).to_send())

  // A challenge has the sender's token, and nothing else that depends on the key.
  claim if result is :challenge(reply) {
    json.spells(reply, Challenge {
      reply_to: header.id,
      error: "token_needed",
      token: codec.base64(sha256.sign(@key, sender.bytes()).to_send()),
    })
  }

  mac = sha256.sign(@key, sender.bytes())
  if header.token is some(token)
      and codec.from_base64(token) is some(given)
      and mac.matches(given) {
    return :answer
  }

  token = codec.base64(mac.to_send())
  reply = json.encode(Challenge { reply_to: header.id, error: "token_needed", token })
  if reply.size <= request_size { :challenge(reply) } else { :ignore }
}
