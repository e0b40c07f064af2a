// The tests of changing a voyage's route are in route_changes.tests.
import server/scenarios
import ./scene { admin, holder, with_server }

with scenarios

test "a clerk registers each ship and each voyage once" {
  with_server(() => {
    (clerk, analyst) = (holder("CHEN", "clerk"), holder("ANA", "analyst"))
    ship = `{"ship":"MERLION","fallback_price":700.00}`
    voyage = `{"voyage":"V1","ship":"MERLION","route":"SIN-RTM"}`
    expect clerk.post("/voyages", voyage).text_at("error") == "unknown_ship"
    expect clerk.post("/ships", ship.replace("700", "0")).status() == 400
    for (path, body) in [("/ships", ship), ("/voyages", voyage)] {
      expect analyst.post(path, body).status() == 403
      expect admin().post(path, body).status() == 403
      expect clerk.post(path, body).status() == 201
      expect clerk.post(path, body).status() == 409
    }

    expect analyst.get("/ships").json_at("items.0") == ship
  })
}
