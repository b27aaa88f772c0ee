// Who may call, and that no run of calls can break the desk.
import server/access_test { Customer }
import server/request_search
import server/scenarios { anonymous }
import ./helpers { four_wipes, signed_in, upload, with_server, withdraw }

with scenarios

test "nothing can be uploaded, withdrawn or read without a token" {
  with_server(() => {
    id = upload(four_wipes).text_at("id")
    for stranger in [anonymous(), signed_in("eve")] {
      expect upload(four_wipes, by: stranger).status() == 401
      expect stranger.post("/uploads/{id}/withdraw", `{"reason":"Mine"}`).status() == 401
      for path in ["/uploads", "/uploads/{id}", "/uploads/{id}/file"] {
        expect stranger.get(path).status() == 401
      }
    }
  })
}

// The next two tests find each route by themselves, and copy these requests.
fn set_up_technician(name: Str) -> Customer {
  technician = signed_in(name)
  expect upload(four_wipes, ["surface.W1=The bench of {name}"], by: technician).status() == 201
  mistaken = upload(four_wipes, ["surface.W1=The sink of {name}"], by: technician)
  expect withdraw(name, mistaken, "Wrong room").status() == 200
  Customer { people: [technician] }
}

test "no route shows the site's records to a stranger" {
  set_time_limit(5m)
  access_test.run(with_server, set_up_technician, [:shared("/*")])
}

test "no sequence of requests breaks a rule or gets a 500" (seed: request_search.Seed) {
  request_search.run(with_server, seed, set_up_technician)
}
