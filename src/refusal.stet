// Why a whole upload is refused. The message quotes what was sent, so it's for the technician and
// not for the log.

pub type Reason = bad_file | bad_field | counted_in_future | counted_before_collected | too_decayed

pub data Refusal { reason: Reason, message: Text }

pub fn bad_file(message: Str) -> Refusal { Refusal { reason: :bad_file, message } }
