// Reads the body of a request to withdraw an upload, which gives the reason.
import error
import json { Json }
import unicode
import ./labels { WithdrawalReason }

data WithdrawalBody is Json { reason: Text }

// The router would refuse another content type with 415, but every bad body has to get 400.
pub fn read(body: [u8]) -> WithdrawalReason {
  sent = json.decode_strict<WithdrawalBody>(body) catch _ {
    fail error.bad_request("the body must be JSON whose one key is reason, which is text")
  }

  WithdrawalReason.of(unicode.trim(sent.reason))
    else fail error.bad_request("reason must be 1 to 200 bytes, on one line")
}
