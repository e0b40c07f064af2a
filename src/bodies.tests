// No POST acts on a body that it doesn't wholly understand.
import json
import server/scenarios
import ./scene { every_request }

with scenarios

// Returns ways to get the JSON object `body` wrong.
fn spoiled(body: Str, extra: Str, cut: u8) -> List<Text> {
  unknown = json.object().put("x{extra}", true).finish()
  [
    if body == `{}` { unknown } else { "{body.trim_suffix("}")},{unknown[1..]}" },
    body[..1 + cut % (body.size - 1)],
    "[{body}]",
    "{body}x{extra}",
    json.quote(body),
  ]
}

test "every POST refuses a body that's wrong, and changes nothing" (extra: Text, cut: u8) {
  scene.with_line(line => {
    requests = every_request(scene.post(line.clerk, scene.freight("V1", "F1", 100)))
      + [("POST", "/keys", `{"name":"NEW","role":"clerk"}`), ("GET", "/keys", "")]

    before = read_all(line, requests)
    for (method, path, body) in requests {
      if method != "POST" { continue }
      for wrong in spoiled(body, extra, cut) {
        expect (path, caller_of(line, path).post(path, wrong).status()) == (path, 400)
      }
    }

    expect read_all(line, requests) == before
  })
}

fn caller_of(line: scene.Company, path: Str) -> scenarios.TestClient {
  if path == "/keys" { return scene.admin() }
  if path == "/books" or path.starts_with("/months/") { line.controller } else { line.clerk }
}

fn read_all(line: scene.Company, requests: [(Text, Text, Text)]) -> List<Text> {
  reads = requests.filter(((method, _, _)) => method == "GET")
  reads.map(((_, path, _)) => caller_of(line, path).get(path).body)
}
