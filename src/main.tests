// The routes that main.stet answers itself. The other scenes are in scenes/, by subject.
import server/scenarios
import ./scenes/helpers { ann, with_server }

with scenarios

test "the nuclides are listed with their half-lives" {
  with_server(() => {
    listed = ann.get("/nuclides")
    expect listed.json_at("nuclides.0") == `{"symbol":"H-3","half_life_seconds":388789632}`
  })
}
