// Withdrawing an upload, and what then happens to its form and its mail. listing.tests has what
// happens to the list.
import json
import tasks
import server/scenarios {
  anonymous, checkpoint, consistently, last_as_reply, power_loss, set_peer, start, stored_rows,
  wait,
}
import ./helpers {
  ann, bo, figure, mail_status, once_mailed, one_wipe, pages_of, report_of, report_once_withdrawn,
  surfaces_mailed, upload_cleared, upload_flagged, with_server, withdraw, withdrawal_path,
}

with scenarios

// The withdrawal

test "a withdrawn upload's report says who, when and why, and nothing else changes" {
  with_server(() => {
    since = checkpoint()
    (flagged, cleared) = (once_mailed(upload_flagged()), upload_cleared())
    wait(1h)
    withdrawn = withdraw("bo", flagged, " Wrong nuclide ")
    expect withdrawn.status() == 200 and withdrawn.is_time_near("withdrawn_at", 0s)
    expect withdrawn.body
      == report_once_withdrawn(flagged, "bo", withdrawn.text_at("withdrawn_at"), "Wrong nuclide")
    expect withdrawn.text_at("uploaded_by") == "ann" and withdrawn.text_at("mail") == "sent"
    expect figure(withdrawn, "wipes.0.corrected_net_counts") == "30.00"

    if each(false, true) {
      power_loss()
      start([])
    }

    expect report_of(flagged).body == withdrawn.body and report_of(cleared).body == cleared.body
    expect not cleared.contains("withdrawn")
    expect ann.get("/uploads/{flagged.text_at("id")}/file").body == one_wipe
    expect consistently(1m, () => since.outgoing_calls("MAIL").size == 1)
  })
}

test "a second withdrawal leaves the first as it is" {
  with_server(() => {
    since = checkpoint()
    cleared = upload_cleared()
    first = withdraw("ann", cleared, "Wrong file")
    expect first.body
      == report_once_withdrawn(cleared, "ann", first.text_at("withdrawn_at"), "Wrong file")
    wait(1m)
    second = withdraw("bo", cleared, "Duplicate")
    expect second.status() == 200 and second.body == first.body
    expect second.text_at("mail") == "not_needed"
    expect withdraw("bo", cleared, "").status() == 400
    expect consistently(1m, () => since.outgoing_calls("MAIL").is_empty())
  })
}

test "a second withdrawal under the same idempotency key gets the first, whatever its reason" {
  with_server(() => {
    (with_key, cleared) = (bo.with_header("idempotency-key", "one"), upload_cleared())
    first = with_key.post(withdrawal_path(cleared), `{"reason":"Wrong file"}`)
    second = with_key.post(withdrawal_path(cleared), `{"reason":"Duplicate"}`)
    expect second.status() == 200 and second.body == first.body
  })
}

test "a withdrawal that's refused changes nothing" {
  with_server(() => {
    cleared = upload_cleared()
    bodies = [
      `{}`,
      `{"reason": 5}`,
      `not json`,
      "",
      `{"reason": null}`,
      `["Wrong"]`,
      `"Wrong"`,
      `{"reason": "a", "by": "ann"}`,
      `{"reason": "a", "reason": "b"}`,
      `{"reason": "\ud800"}`,
    ]
    reasons: List<Text> = [
      "",
      "  ",
      "\u{a0}\u{3000}",
      "\u{200b}",
      "a\nb",
      "a\rb",
      "a\tb",
      "a\u{2028}b",
      "a\u{202e}b",
      "a".repeat(201),
      "é".repeat(100) + "a",
    ]

    var replies = bodies.map(body => bo.post(withdrawal_path(cleared), body))
    replies.append(reasons.map(reason => withdraw("bo", cleared, reason)))
    replies.push(bo.post(withdrawal_path(cleared), "reason=Wrong", :form))
    replies.push(bo.post("/uploads/abc/withdraw", `{}`))
    for reply in replies {
      expect reply.status() == 400 and reply.text_at("error") == "bad_request"
    }

    expect anonymous().post(withdrawal_path(cleared), `{"reason":"Wrong"}`).status() == 401
    expect bo.post("/uploads/abc/withdraw", `{"reason":"Wrong"}`).status() == 404
    expect withdraw("bo", cleared, "a".repeat(65_536)).status() == 413
    expect report_of(cleared).body == cleared.body and stored_rows("withdrawals").is_empty()
    listed = bo.get("/uploads")
    expect listed.text_at("uploads.0.id") == cleared.text_at("id")
      and not listed.contains("withdrawn")
  })
}

test "a reason may have 1 to 200 bytes once it's trimmed, in a body of any content type" {
  with_server(() => {
    reason: Text = each("a".repeat(200), "é".repeat(100), "x", `"流し" <b>\`)
    padding = each("", " \n\u{a0}")
    body = json.object().put("reason", padding + reason + padding).finish()
    reply = bo.post(withdrawal_path(upload_cleared()), body, each(:json, :form))
    expect reply.status() == 200 and reply.text_at("withdrawn_reason") == reason
  })
}

test "when two technicians withdraw an upload at once, both are shown the same withdrawal" {
  with_server(() => {
    (names, cleared) = (["ann", "bo"], upload_cleared())
    replies =
      simulate(only: [], () => tasks.map_index(2, i => withdraw(names[i], cleared, names[i])))
    expect replies.all(reply => reply.status() == 200 and reply.body == report_of(cleared).body)
    expect replies[0].text_at("withdrawn_by") == replies[0].text_at("withdrawn_reason")
  })
}

test "whatever fails, a withdrawal that was confirmed is kept, and no other upload changes" {
  set_time_limit(5m)
  with_server(() => {
    (mistake, other) = (upload_cleared(["surface.W1=S1"]), upload_cleared(["surface.W1=S2"]))
    first = simulate(() => withdraw("ann", mistake, "Wrong file"))

    second = withdraw("bo", mistake, "Duplicate")
    if first.end is :status(200) { expect second.body == first.body }
    (name, reason) = (second.text_at("withdrawn_by"), second.text_at("withdrawn_reason"))
    expect "{name}: {reason}" is "ann: Wrong file" | "bo: Duplicate"
    expect second.body
      == report_once_withdrawn(mistake, name, second.text_at("withdrawn_at"), reason)
    expect report_of(other).body == other.body and pages_of("limit=2") == [[other.text_at("id")]]
  })
}

// A withdrawn upload's form and mail

test "a withdrawn form that's sent again is a new upload, which repeats then get" {
  with_server(() => {
    since = checkpoint()
    first = withdraw("ann", once_mailed(upload_flagged()), "Wrong nuclide")
    second = upload_flagged()
    expect second.status() == 201 and second.text_at("id") != first.text_at("id")
    expect not second.contains("withdrawn")
    mailed = once_mailed(second)
    expect last_as_reply(since.outgoing_calls("MAIL")).body.contains(second.text_at("id"))

    third = upload_flagged()
    expect third.status() == 200 and third.body == mailed.body
    expect consistently(1m, () => since.outgoing_calls("MAIL").size == 2)
    expect report_of(first).body == first.body

    // A late repeat of the first withdrawal doesn't touch the new record.
    expect withdraw("ann", first, "Wrong nuclide").body == first.body
    expect pages_of("limit=2") == [[second.text_at("id")]]
  })
}

test "a form that's sent while its record is being withdrawn is a repeat or new, and not both" {
  with_server(() => {
    cleared = upload_cleared()
    replies = simulate(only: [], () => tasks.map_index(3, i => {
      if i == 0 { withdraw("bo", cleared, "Wrong file") } else { upload_cleared() }
    }))

    expect replies[0].text_at("withdrawn_by") == "bo"
    expect replies[1..].all(reply => not reply.contains("withdrawn"))
    added = replies.filter(reply => reply.status() == 201).map(reply => reply.text_at("id"))
    expect added.size <= 1 and pages_of("limit=2") == [added]
  })
}

test "a mail that's still waiting when its upload is withdrawn goes all the same, once" {
  with_server(() => {
    set_peer("smtp", :down)
    flagged = upload_flagged()
    withdrawn = withdraw("bo", flagged, "Wrong nuclide")
    expect withdrawn.status() == 200 and withdrawn.text_at("mail") == "waiting"
    wait(1m)

    since = checkpoint()
    set_peer("smtp", :ok)
    wait(15m, jumps: 10)
    expect mail_status(flagged) == "sent" and since.outgoing_calls("MAIL").size == 1
    expect surfaces_mailed(since) == ["- W1 (wipe W1"]
    sent = last_as_reply(since.outgoing_calls("MAIL"))
    expect not sent.contains("Wrong nuclide") and not sent.contains("ithdraw")
    link = sent.body.cut_text("results are at ").1 else panic("a mail has a link")
    expect ann.get(link.trim()).text_at("withdrawn_reason") == "Wrong nuclide"
  })
}
