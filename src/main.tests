// Starting the desk, and the routes that main.stet answers itself. The other scenes are in scenes/,
// by subject.
import io
import server/scenarios { anonymous, run_command, start }
import ./scenes/helpers { ann, usual_settings, with_server }

with scenarios

test "the nuclides are listed with their half-lives" {
  with_server(() => {
    listed = ann.get("/nuclides")
    expect listed.json_at("nuclides.0") == `{"symbol":"H-3","half_life_seconds":388789632}`
  })
}

test "the health check needs no token" {
  with_server(() => {
    reply = anonymous().get("/healthz")
    expect reply.status() == 200 and reply.body == "ok"
  })
}

test "a setting that's missing or wrong is named, and stops the desk before it makes its folder" {
  (name, wrong) = each(
    ("OFFICER_EMAIL", ""),
    ("OFFICER_EMAIL", "OFFICER_EMAIL=nobody"),
    ("MAIL_FROM", ""),
    ("TOKENS", ""),
  )
  others = usual_settings().filter(setting => not setting.starts_with(name))

  // A scene's usual data folder is there from the start, so this one names another.
  scenarios.run(main, autostart: false, settings: others + ["DATA=records"], () => {
    ended = run_command(wrong)
    expect ended.exit_code == 2 and ended.stderr.contains(name)
    expect not io.exists("records")

    // Once the setting is right, it does make that folder.
    start(usual_settings())
    expect io.exists("records")
  })
}
