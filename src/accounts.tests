import keys
import tasks
import server/scenarios { Reply, TestClient, anonymous, fill_in_path, served_routes, wait }
import ./scenes {
  Person, add_person, give_rate, partner, sign_in, start_project, test_keys, with_server,
  with_token,
}

with scenarios
with Keys, keys.KeyChecks = test_keys()

test "a partner adds an account, and a stranger can't" {
  with_server(() => {
    body = `{"name":"Mia","role":"manager"}`
    expect anonymous().post("/accounts", body).status() == 401
    expect partner().post("/accounts", body).body == `{"id":2,"name":"Mia","role":"manager"}`
    expect partner().post("/accounts", `{"name":" ","role":"manager"}`).status() == 400
    expect partner().post("/accounts", `{"name":"Mia","role":"boss"}`).status() == 400
  })
}

test "only partners hand out tokens, and one that's replaced or revoked stops working" {
  with_server(() => {
    (pat, mia) = (add_person("pat", "partner"), add_person("mia", "manager"))
    expect mia.api.post("/accounts/{pat.id}/token", "").status() == 403
    expect pat.api.delete("/accounts/{mia.id}/token").status() == 204
    expect mia.api.get("/accounts").status() == 401
    expect partner().post("/accounts/{pat.id}/token", "").status() == 201
    expect pat.api.get("/accounts").status() == 401
  })
}

test "the admin's token is a setting, so a request can't revoke or replace it" {
  with_server(() => {
    expect partner().delete("/accounts/1/token").status() == 409
    expect partner().post("/accounts/1/token", "").text_at("code") == "admin_token"
  })
}

test "the list of accounts shows which tokens a dismissed partner issued" {
  with_server(() => {
    pat = add_person("pat", "partner")
    expect pat.api.post("/accounts", `{"name":"cal","role":"client"}`).int_at("id") == 3
    cal = with_token("cal", pat.api.post("/accounts/3/token", "").text_at("token"))
    expect partner().get("/accounts").json_at("items")
      == `[{"id":1,"name":"admin","role":"partner"},`
        + `{"id":2,"name":"pat","role":"partner","token_issued_by":1},`
        + `{"id":3,"name":"cal","role":"client","token_issued_by":2}]`

    expect partner().delete("/accounts/2/token").status() == 204
    expect partner().get("/accounts").json_at("items.1") == `{"id":2,"name":"pat","role":"partner"}`
    expect partner().get("/accounts").int_at("items.2.token_issued_by") == 2
    expect cal.get("/projects").status() == 200

    expect partner().post("/accounts/3/token", "").status() == 201
    expect partner().get("/accounts").int_at("items.2.token_issued_by") == 1
    expect cal.get("/projects").status() == 401
  })
}

data Issued { to: Person, works: Bool = true }
type AccountId = Int where 1 <= it <= 5
data TokenChange { id: AccountId, is_replaced: Bool }
type TokenChanges = List<TokenChange> where 8 <= it.size <= 16

test "a token works exactly until a request to replace or revoke it succeeds" (
  changes: TokenChanges,
) {
  with_server(() => {
    var issued: List<Issued> = [Issued { to: Person { id: 1, api: partner() } }]
    for role in Role.all { issued.push(Issued { to: add_person(role.name, role.name) }) }
    boss = add_person("boss", "partner").api

    for change in changes {
      path = "/accounts/{change.id}/token"
      reply = if change.is_replaced { boss.post(path, "") } else { boss.delete(path) }
      if reply.status() < 300 {
        for edit token in issued {
          if token.to.id == change.id { token.works = false }
        }

        if change.is_replaced {
          api = with_token("new", reply.text_at("token"))
          issued.push(Issued { to: Person { id: change.id, api } })
        }
      }

      for token in issued {
        expect token.to.api.get("/projects").status() == if token.works { 200 } else { 401 }
      }
    }
  })
}

// Accounts 1 to 3 are partners. `by` picks one of those who have a token.
data Handover { by: u8, change: TokenChange }
type Handovers = List<Handover> where 8 <= it.size <= 16
data Held { api: TestClient, issued_by: Int? }

test "each account is listed with the issuer of its present token, if it has one" (
  handovers: Handovers,
) {
  with_server(() => {
    var held = Map.of_pairs([(1, Held { api: partner(), issued_by: none })])
    for role in ["partner", "partner", "developer", "client"] {
      person = add_person(role, role)
      held[person.id] = Held { api: person.api, issued_by: 1 }
    }

    for handover in handovers {
      partners = held.keys().filter(id => id <= 3)
      (by, id) = (partners[handover.by % partners.size], handover.change.id)
      method = if handover.change.is_replaced { "POST" } else { "DELETE" }
      expect held[by].api.put("/accounts/4/rate", `{"hourly_rate":1}`).status() == 204
      reply = held[by].api.call(method, "/accounts/{id}/token", "")
      if id == 1 {
        expect reply.status() == 409
      } else if handover.change.is_replaced {
        held[id] = Held { api: with_token("new", reply.text_at("token")), issued_by: by }
      } else {
        expect reply.status() == 204
        _ = held.swap_remove(id)
      }

      listed = json.parse(partner().get("/accounts").body)
      expect listed.at("items").items().map(account => account.at("token_issued_by").opt_int())
        == [1, 2, 3, 4, 5].map(account => held.get(account)?.issued_by)
    }
  })
}

// The token is revoked after the request's headers have arrived, and before its body has.
fn call_while_revoked(person: Person, method: Str, path: Str) -> Reply {
  (reply, _) = tasks.all(
    () => person.api.with_slow_body(2s).call(method, path, `{      }`),
    () => {
      wait(1s)
      expect partner().delete("/accounts/{person.id}/token").status() == 204
    },
  )

  reply
}

test "a partner can't outlast their dismissal by holding a request for a new token open" {
  with_server(() => {
    pat = add_person("pat", "partner")
    expect call_while_revoked(pat, "POST", "/accounts/{pat.id}/token").status() == 401
  })
}

test "no route serves anyone whose token was revoked while their request arrived" {
  with_server(() => {
    shop = start_project("shop")
    ids = [shop.client.id, shop.developer.id, shop.manager.id, add_person("pat", "partner").id]
    for (method, pattern) in served_routes() {
      if pattern == "/healthz" { continue }

      // The wrong role may be refused on the headers alone.
      path = fill_in_path(pattern, ["1"])[0]
      statuses = ids.map(id => call_while_revoked(sign_in("leaver", id), method, path).status())
      expect (pattern, Set.of(statuses.filter(status => status != 403)).keys()) == (pattern, [401])
    }
  })
}

test "only developers have rates, and only partners set or list them" {
  with_server(() => {
    dev = add_person("dev", "developer")
    give_rate(dev, 80)
    expect dev.api.get("/accounts").status() == 403
    expect dev.api.put("/accounts/{dev.id}/rate", `{"hourly_rate":1}`).status() == 403
    expect partner().put("/accounts/{dev.id}/rate", `{"hourly_rate":-1}`).status() == 400
    expect partner().put("/accounts/1/rate", `{"hourly_rate":1}`).status() == 404
    expect partner().get("/accounts").json_at("items.1.hourly_rate") == "80.00"
  })
}
