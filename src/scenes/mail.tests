// Which uploads the officer is mailed about, and what the mail says. relay.tests has its delivery.
import server/scenarios { becomes_true, checkpoint, consistently, last_as_reply }
import ./helpers {
  background, file_of, five_wipes, four_wipes, judged, late_fluorine, mail_status, measured,
  measured_iodine, only_mail_for, statuses, surfaces_mailed, upload, wipe, with_server,
}

with scenarios

// A plain upload's mail

test "the officer gets one mail, which lists no surface that's cleared" {
  with_server(() => {
    since = checkpoint()
    file = four_wipes + "\nW5,wipe,5100,60,2027-01-05T14:00:00Z,B1"
    fields: List<Text> = ["surface.W1=Hot lab sink", "nuclide.W5=C-14"]
    saved = upload(file, fields)
    expect saved.text_at("mail") == "waiting"
    expect becomes_true(10s, () => mail_status(saved) == "sent")
    expect upload(file, fields).status() == 200
    expect consistently(1m, () => since.outgoing_calls("MAIL").size == 1)

    sent = last_as_reply(since.outgoing_calls("MAIL officer@example.com"))
    expect sent.header("subject") == "Wipe tests: 2 surfaces flagged, 2 unpaired"
    expect sent.body.lines().join("\n") == """
      These surfaces are flagged as contaminated.

      - Hot lab sink (wipe W1, Tc-99m, collected 2027-01-05T08:00:00.000Z)
        30.00 corrected net counts, over a threshold of 23.26

      - W5 (wipe W5, C-14, collected 2027-01-05T08:00:00.000Z)
        5000.00 corrected net counts, over a threshold of 23.26

      These wipes are unpaired, so their surfaces are neither flagged nor cleared.

      - W3 (wipe W3, no_background)
        9000 counts in 60 s

      - W4 (wipe W4, zero_counting_time)
        9000 counts in 0 s

      Uploaded by ann at {saved.text_at("uploaded_at")}.
      All of the results are at /uploads/{saved.text_at("id")}
      """
  })
}

test "an upload whose wipes are all cleared sends no mail" {
  with_server(() => {
    since = checkpoint()
    clean = upload(four_wipes.cut_text("\nW3").0, ["nuclide.W1=H-3"])
    flagged = upload(four_wipes)
    expect becomes_true(10s, () => mail_status(flagged) == "sent")
    expect consistently(1m, () => since.outgoing_calls("MAIL").size == 1)
    expect mail_status(clean) == "not_needed"
  })
}

test "the officer is told of a wipe whose background is mistyped, but not that it's contaminated" {
  with_server(() => {
    since = checkpoint()
    file = file_of([wipe(9_000_000, background: "b1")])
    saved = upload(file, ["nuclide=H-3", "surface.W1=Hot lab floor"])
    expect statuses(saved) == ["unpaired"] and saved.text_at("wipes.0.reason") == "no_background"

    sent = only_mail_for(saved, since)
    expect sent.header("subject") == "Wipe tests: 0 surfaces flagged, 1 unpaired"
    expect sent.body.lines().join("\n") == """
      These wipes are unpaired, so their surfaces are neither flagged nor cleared.

      - Hot lab floor (wipe W1, no_background)
        9000000 counts in 60 s

      Uploaded by ann at {saved.text_at("uploaded_at")}.
      All of the results are at /uploads/{saved.text_at("id")}
      """
  })
}

test "unpaired wipes are mailed after the flagged ones, in the file's order" {
  with_server(() => {
    since = checkpoint()
    file = file_of([wipe(100, background: ""), wipe(200), wipe(100), wipe(100, seconds: "0")])
    saved = upload(file, ["nuclide=H-3"])
    sent = only_mail_for(saved, since)
    expect sent.header("subject") == "Wipe tests: 1 surface flagged, 2 unpaired"
    expect sent.body.lines().join("\n") == """
      These surfaces are flagged as contaminated.

      - W2 (wipe W2, H-3, collected 2027-01-05T08:00:00.000Z)
        100.00 corrected net counts, over a threshold of 23.26

      These wipes are unpaired, so their surfaces are neither flagged nor cleared.

      - W1 (wipe W1, no_background)
        100 counts in 60 s

      - W4 (wipe W4, zero_counting_time)
        100 counts in 0 s

      Uploaded by ann at {saved.text_at("uploaded_at")}.
      All of the results are at /uploads/{saved.text_at("id")}
      """
  })
}

test "a mail writes a figure of a billion or more with an exponent, but counts in full" {
  with_server(() => {
    since = checkpoint()
    file = file_of([wipe(101), wipe(4_294_967_295, background: "")])
    sent = only_mail_for(upload(file, ["nuclide=O-15"]), since)
    expect sent.body.contains("  1.87e53 corrected net counts, over a threshold of 23.26")
    expect sent.body.contains("  4294967295 counts in 60 s")
  })
}

test "the mail lists each uncleared surface of a full file, in order, whatever it's called" {
  set_time_limit(2m)
  with_server(() => {
    var file = "id,kind,counts,seconds,counted_at,background\n", fields = List<Text>()
    var flagged = List<Text>(), unpaired = List<Text>()
    for n in 0..1_999 {
      // Every tenth wipe is cleared, and the next is unpaired. Several share each surface.
      (counts, background) =
        (if n % 10 == 3 { 100 } else { 200 }, if n % 10 == 4 { "" } else { "B" })
      surface = ".Évier <b>流し</b> =41 {(n % 700).zero_pad(170)}"
      file.add("W{n},wipe,{counts},60,2027-01-05T14:00:00Z,{background}\n")
      fields.push("surface.W{n}={surface}")
      if n % 10 is not 3 | 4 { flagged.push("- {surface} (wipe W{n}") }
      if n % 10 == 4 { unpaired.push("- {surface} (wipe W{n}") }
    }

    since = checkpoint()
    file.add("B,background,100,60,2027-01-05T14:00:00Z,")
    saved = upload(file, fields)
    expect becomes_true(10s, () => not since.outgoing_calls("MAIL").is_empty())
    expect saved.int_at("flagged") == flagged.size and surfaces_mailed(since) == flagged + unpaired
    sent = last_as_reply(since.outgoing_calls("MAIL"))
    expect sent.header("subject") == "Wipe tests: 1,599 surfaces flagged, 200 unpaired"
  })
}

// A measured upload's mail

test "a measured upload's mail calls only the surfaces that are over their level contaminated" {
  with_server(() => {
    since = checkpoint()
    saved = upload(five_wipes, measured + ["surface.W2=Hot lab sink"])
    sent = only_mail_for(saved, since)
    expect sent.header("subject")
      == "Wipe tests: 1 over the action level, 0 inconclusive; 3 surfaces flagged, 1 unpaired"
    expect sent.body.lines().join("\n") == """
      These surfaces are over the action level, and so are contaminated.

      - Hot lab sink (wipe W2, Tc-99m, collected 2027-01-05T08:00:00.000Z)
        flagged; activity 2000.31, MDA 393.96, action level 2000.00, all in dpm per 100 cm²

      These surfaces are flagged, but within the action level.

      - W1 (wipe W1, Tc-99m, collected 2027-01-05T08:00:00.000Z)
        flagged; activity 120.02, MDA 393.96, action level 2000.00, all in dpm per 100 cm²

      - W3 (wipe W3, Tc-99m, collected 2027-01-05T08:00:00.000Z)
        flagged; activity 1992.31, MDA 393.96, action level 2000.00, all in dpm per 100 cm²

      These wipes are unpaired, so their surfaces are neither flagged nor cleared.

      - W5 (wipe W5, no_background)
        100 counts in 60 s

      Uploaded by ann at {saved.text_at("uploaded_at")}.
      All of the results are at /uploads/{saved.text_at("id")}
      """
  })
}

test "flagged surfaces are mailed even if they're all within their level" {
  with_server(() => {
    since = checkpoint()
    sent = only_mail_for(upload(five_wipes, measured + ["action_level=2500"]), since)
    expect sent.header("subject")
      == "Wipe tests: 0 over the action level, 0 inconclusive; 3 surfaces flagged, 1 unpaired"
    expect not sent.body.contains("contaminated")
  })
}

test "a mail lists inconclusive wipes after those that are over, in order, flagged or not" {
  with_server(() => {
    since = checkpoint()
    sent = only_mail_for(
      upload(file_of([wipe(100), wipe(123), wipe(124)]), measured + late_fluorine),
      since,
    )
    expect sent.header("subject")
      == "Wipe tests: 1 over the action level, 2 inconclusive; 2 surfaces flagged"
    expect surfaces_mailed(since) == ["- W3 (wipe W3", "- W1 (wipe W1", "- W2 (wipe W2"]
  })
}

test "a cleared wipe is mailed if it's inconclusive, and not if it's within its level" {
  with_server(() => {
    since = checkpoint()
    passed = upload(file_of([wipe(100)]), measured)
    expect judged(passed, 0) == "cleared within 0.00 393.96"
    expect passed.text_at("mail") == "not_needed"

    saved = upload(file_of([wipe(100)]), measured + ["nuclide=O-15"])
    expect statuses(saved) == ["cleared"] and saved.text_at("wipes.0.finding") == "inconclusive"
    sent = only_mail_for(saved, since)
    expect sent.header("subject")
      == "Wipe tests: 0 over the action level, 1 inconclusive; 0 surfaces flagged"
    expect sent.body.lines().join("\n") == """
      These surfaces are inconclusive, so they may or may not meet the action level.

      - W1 (wipe W1, O-15, collected 2027-01-05T08:00:00.000Z)
        cleared; activity 0.00, MDA 3.69e55, action level 2000.00, all in dpm per 100 cm²

      Uploaded by ann at {saved.text_at("uploaded_at")}.
      All of the results are at /uploads/{saved.text_at("id")}
      """
  })
}

test "a measured wipe whose background took no time is mailed as unpaired, with its own seconds" {
  with_server(() => {
    since = checkpoint()
    file = file_of([wipe(115, seconds: "59.5")], background(100, seconds: "0"))
    saved = upload(file, measured_iodine)
    expect statuses(saved) == ["unpaired"]
    expect saved.text_at("wipes.0.reason") == "zero_background_time"

    sent = only_mail_for(saved, since)
    expect sent.body.contains("- W1 (wipe W1, zero_background_time)")
    expect sent.body.contains("115 counts in 59.5 s")
  })
}

test "a mail gives an activity its sign, and an action level two decimals however small it is" {
  with_server(() => {
    (counts, level, results) = each(
      (90, "100", "cleared; activity -40.00, MDA 201.26, action level 100.00"),
      (200, "0.004", "flagged; activity 408.74, MDA 201.26, action level 0.00"),
    )
    since = checkpoint()
    saved = upload(file_of([wipe(counts)]), measured_iodine + ["action_level={level}"])
    expect only_mail_for(saved, since).body.contains(results)
  })
}
