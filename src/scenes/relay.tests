// A mail that's owed gets through a relay that's down, is slow or needs a login.
import codec
import tasks
import server/scenarios {
  becomes_true, checkpoint, day, last_as_reply, power_loss, set_peer, start, wait,
}
import ./helpers {
  file_of, four_wipes, mail_status, upload, upload_cleared, upload_flagged, wipe, with_server,
}

with scenarios

// Outages

test "uploads that wait out an outage together each get their own mail" {
  with_server(() => {
    set_peer("smtp", :down)
    rooms = ["Room 1", "Room 2", "Room 3"]
    saved = tasks.map_index(3, i => upload(four_wipes, ["surface.W1={rooms[i]}"]))
    wait(1m)
    expect saved.all(reply => mail_status(reply) == "waiting")

    since = checkpoint()
    set_peer("smtp", :ok)
    wait(15m, jumps: 10)
    expect saved.all(reply => mail_status(reply) == "sent")
    mails = since.outgoing_calls("MAIL").map(call => last_as_reply([call]).body)
    expect mails.size == 3
    for i, reply in saved {
      expect mails.any(
        body => body.contains("- {rooms[i]} (") and body.contains(reply.text_at("id"))
      )
    }
  })
}

test "a mail outlasts a week of refusals or an outage, and goes to the corrected address" {
  with_server(() => {
    set_peer("smtp", each(:down, :status(550), :status(400)))
    saved = upload(four_wipes)
    wait(day * 7, jumps: 10)
    expect mail_status(saved) == "waiting"

    power_loss()
    set_peer("smtp", :ok)
    since = checkpoint()
    start(["OFFICER_EMAIL=deputy@example.com"])
    wait(15m, jumps: 10)
    expect mail_status(saved) == "sent"
    expect since.outgoing_calls("MAIL deputy@example.com").size == 1
  })
}

// Logins and slow replies

// A relay that a test plays itself. It takes mail only after the login desk:s3cret, where the
// scene's own takes any. One that `pipelines` is sent several commands at once, and answers each in
// turn. It takes `delay` over every reply, or just over that to the command `slow_at`.
data Relay {
  pipelines: Bool = false,
  login: Login = :plain,
  delay: Duration = 0s,
  slow_at: Text? = none,
}

type Login = plain | login

// Restarts the desk, to mail through such a relay.
fn use_played_relay() {
  scenarios.kill()
  scenarios.listen_at("relay", 2525)
  start(["SMTP=localhost:2525", "SMTP_LOGIN=desk:s3cret@localhost"])
}

// Plays one connection, and returns the mails that it accepted.
fn Relay.play(self) -> List<Text> {
  plain_login = "AUTH PLAIN {codec.base64("\u{0}desk\u{0}s3cret")}"
  (user, password) = (codec.base64("desk"), codec.base64("s3cret"))
  offers = "250-STARTTLS\r\n{if @pipelines { "250-PIPELINING\r\n" } else { "" }}"
    + "250 AUTH {@login.name.upper_ascii()}"
  var mails = List<Text>(), is_signed_in = false
  var unanswered = @answer("greeting", "220 ready").lines().map(line => Text(line))
  while not unanswered.is_empty() and unanswered[0] != "QUIT" {
    command = unanswered.remove(0)
    var verb = Text(command.cut(' ').0)
    answer = match verb {
      "EHLO" => "250-relay\r\n{offers}"
      "STARTTLS" => "220 go ahead"
      "AUTH" if command == "AUTH LOGIN" => "334 {codec.base64("Username:")}"
      _ if command == user => "334 {codec.base64("Password:")}"
      _ if command == password or command == plain_login => {
        is_signed_in = true
        "235 signed in"
      }
      "MAIL" | "RCPT" if is_signed_in => "250 ok"
      "DATA" if is_signed_in => {
        message = @answer(verb, "354 go ahead")
        if not message.ends_with("\r\n.") { break }
        mails.push(message)
        verb = "."
        "250 accepted"
      }
      else => "530 5.7.0 sign in first"
    }

    unanswered.extend(@answer(verb, answer).lines().map(line => Text(line)))
  }

  mails
}

// Returns what the desk says next, or nothing if it has hung up.
fn Relay.answer(self, step: Str, line: Str) -> Text {
  is_slow = @delay > 0s and (@slow_at else step) == step
  if is_slow and scenarios.write_bytes("relay", "", @delay).is_closed() { return "" }
  scenarios.write_bytes("relay", "{line}\r\n", 100ms).bytes().utf8_lossy().trim()
}

test "the officer is mailed through a relay that needs a login" {
  with_server(() => {
    use_played_relay()
    saved = upload(file_of([wipe(200)]), ["nuclide=H-3"])
    mails = Relay {}.play()
    expect mails.size == 1 and mails[0].contains("Subject: Wipe tests: 1 surface flagged\r\n")
    expect mails[0].contains("officer@example.com") and mails[0].contains("- W1 (wipe W1, ")
    expect becomes_true(10s, () => mail_status(saved) == "sent")
    expect scenarios.write_bytes("relay", "", 1m).bytes().is_empty()
  })
}

test "the officer is mailed through a relay that's slow to greet, or to answer the recipient" {
  with_server(() => {
    (step, delay) = each(("greeting", 25s), ("greeting", 110s), ("RCPT", 110s))
    use_played_relay()
    saved = upload_flagged()
    mails = Relay { delay, slow_at: step }.play()
    expect mails.size == 1 and mails[0].contains("- W1 (wipe W1, ")
    expect becomes_true(10s, () => mail_status(saved) == "sent")
  })
}

test "any relay that gives each reply within two minutes gets the mail, at the first try" {
  set_time_limit(2m)
  with_server(() => {
    relay = Relay { pipelines: each(false, true), login: each(Login.all), delay: 2m }
    use_played_relay()
    saved = upload_flagged()
    expect relay.play().size == 1
    expect becomes_true(10s, () => mail_status(saved) == "sent")
  })
}

test "a slow relay gets each mail once, though more are owed than are tried at a time" {
  set_time_limit(2m)
  with_server(() => {
    set_peer("smtp", :slow(2m))
    saved = tasks.map_index(10, i => upload(four_wipes, ["surface.W1=S{i}"]))
    wait(1m)
    expect saved.all(reply => mail_status(reply) == "waiting")
    wait(9m)
    expect saved.all(reply => mail_status(reply) == "sent")
    expect scenarios.Checkpoint {}.outgoing_calls("MAIL").size == saved.size
  })
}

test "a relay that takes ten minutes over a reply is tried again" {
  set_time_limit(2m)
  with_server(() => {
    use_played_relay()
    saved = upload_flagged()
    expect Relay { delay: 10m, slow_at: each("greeting", "RCPT") }.play().is_empty()
    expect mail_status(saved) == "waiting"
    expect Relay { delay: 5s, slow_at: "greeting" }.play().size == 1
    expect becomes_true(10s, () => mail_status(saved) == "sent")
  })
}

test "waiting for a relay holds up no request, and a stop cuts it short and leaves the mail owed" {
  with_server(() => {
    use_played_relay()
    (began, saved) = (checkpoint().at, upload_flagged())
    step = each("greeting", "STARTTLS", "AUTH", "RCPT", "DATA", ".")
    _ = tasks.all(
      () => Relay { delay: 2m, slow_at: step }.play(),
      () => {
        wait(5s)
        expect mail_status(saved) == "waiting" and upload_cleared().status() == 201
        expect checkpoint().at - began < 5_500

        // A stop gives any job 5 s to finish, and a relay that has the whole mail 25 s to confirm
        // it.
        scenarios.send_sigterm()
        expect checkpoint().at - began < 5_500 + if step == "." { 25_000 } else { 5_000 }
      },
    )

    scenarios.listen_at("relay", 2525)
    start([])
    expect Relay { delay: 5s, slow_at: "greeting" }.play().size == 1
    expect becomes_true(10s, () => mail_status(saved) == "sent")
  })
}
