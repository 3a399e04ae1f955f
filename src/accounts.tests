import keys
import server/scenarios { anonymous }
import ./scenes { partner, test_keys, with_server }

with scenarios
with Keys, keys.KeyChecks = test_keys()

test "a partner adds an account, and a stranger can't" {
  with_server(() => {
    body = `{"name":"Mia","role":"manager"}`
    expect anonymous().post("/accounts", body).status() == 401
    expect partner().post("/accounts", body).body == `{"id":2,"name":"Mia","role":"manager"}`
    expect partner().post("/accounts", `{"name":" ","role":"manager"}`).status() == 400
    expect partner().post("/accounts", `{"name":"Mia","role":"boss"}`).status() == 400
  })
}
