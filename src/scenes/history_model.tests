// Compares generated runs of forms, withdrawals, outages and restarts with a plain list of what the
// desk should have. That model shares no code with the server.
import server/scenarios { Reply, power_loss, set_peer, start, wait }
import ./helpers {
  Holder, mail_status, measured, pages_of, record_in, report_of, upload_cleared, upload_flagged,
  with_server, withdraw,
}

with scenarios

// With only three forms, steps often meet the same one.
type Form = flagged | cleared | measured
type Step = send(Form) | withdraw(Holder, u8) | toggle_relay | restart
type Steps = List<Step> where it.size <= 14

// `withdrawal` has its name, time and reason.
data Kept { form: Form, saved: Reply, withdrawal: List<Text> = [] }

fn Form.send(self) -> Reply {
  match self {
    :flagged => upload_flagged()
    :cleared => upload_cleared()
    :measured => upload_flagged(measured)
  }
}

fn withdrawal_in(report: Reply) -> List<Text> {
  if not report.contains("withdrawn") { return [] }
  ["by", "at", "reason"].map(key => report.text_at("withdrawn_{key}"))
}

fn expect_desk_has(kept: [Kept]) {
  for one in kept {
    report = report_of(one.saved)
    expect record_in(report) == record_in(one.saved) and withdrawal_in(report) == one.withdrawal
  }

  for all in [false, true] {
    listed = kept.reversed().filter(one => all or one.withdrawal.is_empty())
    ids = listed.map(one => one.saved.text_at("id"))
    var pages = List<List<Text>>()
    for page in ids.chunks(2) { pages.push(copy page) }
    if pages.is_empty() { pages.push([]) }
    expect pages_of("limit=2&all={all}") == pages
  }
}

test "any run of forms and withdrawals agrees with the model" (steps: Steps) {
  set_time_limit(5m)
  with_server(() => {
    var kept = List<Kept>(), is_relay_up = true
    for n, step in steps {
      match step {
        :send(form) => {
          reply = form.send()
          if kept.find_where(one => one.form == form and one.withdrawal.is_empty()) is some(i) {
            expect reply.status() == 200 and record_in(reply) == record_in(kept[i].saved)
          } else {
            expect reply.status() == 201
            kept.push(Kept { form, saved: reply })
          }
        }
        :withdraw(holder, pick) => if not kept.is_empty() {
          edit one = kept[Int(pick) % kept.size]
          reply = withdraw(holder.name, one.saved, "Step {n}")
          if one.withdrawal.is_empty() {
            expect reply.is_time_near("withdrawn_at", 0s)
            one.withdrawal = [holder.name, reply.text_at("withdrawn_at"), "Step {n}"]
          }

          expect reply.status() == 200 and withdrawal_in(reply) == one.withdrawal
        }
        :toggle_relay => {
          is_relay_up = not is_relay_up
          set_peer("smtp", if is_relay_up { :ok } else { :down }, optional: true)
        }
        :restart => {
          power_loss()
          start([])
        }
      }

      wait(3s)
      expect_desk_has(kept)
    }

    // Each upload with a flagged wipe is mailed once, whether or not it was withdrawn.
    set_peer("smtp", :ok)
    wait(15m, jumps: 10)
    owed = kept.filter(one => one.form != :cleared)
    expect owed.all(one => mail_status(one.saved) == "sent")
    expect scenarios.Checkpoint {}.outgoing_calls("MAIL").size == owed.size
  })
}
