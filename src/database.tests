import keys
import sql
import server/scenarios
import server/test_db
import ./main
import ./samples { march }
import ./scenes { line, partner, pass_days, start_project, test_keys, with_server, with_token }

with scenarios
with Keys, keys.KeyChecks = test_keys()

// Sends a write that no route would.
fn send(statement: sql.Statement) {
  with db.Pool = db.new_pool(), db.Db = test_db.of_scene() {
    db.transaction(tx => tx.must_change(statement))
  }
}

fn expect_stopped_by(rule: Str, statement: sql.Statement) {
  send(statement) catch e {
    expect "{e}".contains(rule)
    return
  }

  panic("the database allowed the write")
}

test "the database itself guards closed weeks, earned budgets and the client's say" {
  with_server(() => {
    // Deliverable 1 is accepted, and 2 is open. Change 3 is pending. The client is account 4.
    shop = start_project("shop")
    (login, cart) = (shop.plan(250, 1, 5), shop.plan(700, 1, 14))
    _ = shop.log(login, day: 1, hours: 8)
    shop.deliver(login)
    _ = shop.propose([line(cart, 1, 1, 5)])
    _ = shop.estimate(cart, 900)
    pass_days(7)
    expect shop.close_week(1).status() == 204

    expect_stopped_by("closed_week_stays_closed", "update project set first_open_week = first_week")
    for day in [none, some(march(8))] {
      expect_stopped_by(
        "closed_week_keeps_its_method",
        "update project set by_deliverable_from = {day}",
      )
    }

    expect_stopped_by(
      "deliverable_keeps_its_name",
      "update deliverable set name = 'Bag' where id = {cart}",
    )
    expect_stopped_by("line_is_final", "update change_line set budget = 5")
    expect_stopped_by("line_is_kept", "delete from change_line")
    expect_stopped_by(
      "line_comes_before_decision",
      "insert into change_line values (1, 1, 2, 5, '2027-03-01', '2027-03-01')",
    )
    expect_stopped_by("entry_is_kept", "delete from time_entry")
    expect_stopped_by("entry_is_only_reversed", "update time_entry set reversed_on = '2027-03-07'")
    expect_stopped_by(
      "entry_keeps_its_deliverable",
      "update time_entry set reversed_on = '2027-03-08', deliverable_id = {cart}",
    )
    expect_stopped_by(
      "booked_in_open_week",
      "insert into time_entry values (9, 1, 3, 1, '2027-03-07', 1, 50, '2027-03-07')",
    )

    expect_stopped_by("estimate_is_final", "update estimate set final_cost = 5")
    expect_stopped_by("estimate_is_kept", "delete from estimate")
    expect_stopped_by(
      "estimated_in_open_week",
      "insert into estimate values (9, 1, 2, 5, 1, 2, '2027-03-07')",
    )

    expect_stopped_by("decision_is_final", approval(1, by: 4, on: "2027-03-08"))
    expect_stopped_by("decided_in_open_week", approval(3, by: 4, on: "2027-03-07"))
    expect_stopped_by("client_approves", approval(3, by: 1, on: "2027-03-08"))
    expect_stopped_by("acceptance_is_final", acceptance(login, by: 4, on: "2027-03-08"))
    expect_stopped_by("accepted_in_open_week", acceptance(cart, by: 4, on: "2027-03-07"))
    expect_stopped_by("client_accepts", acceptance(cart, by: 1, on: "2027-03-08"))

    // Nor does it do to name nobody.
    expect_stopped_by(
      "client_approves",
      "update change_request set status = 'approved', decided_on = '2027-03-08' where id = 3",
    )
    expect_stopped_by(
      "client_accepts",
      "update deliverable set status = 'accepted', accepted_on = '2027-03-08' where id = {cart}",
    )

    shop.deliver(cart)
    expect_stopped_by("earned_budget_is_final", approval(3, by: 4, on: "2027-03-08"))
  })
}

test "a decision or an acceptance can't be inserted ready made, or deleted" {
  with_server(() => {
    // The client is account 4. These rows have no lines, so no foreign key keeps them.
    shop = start_project("shop")
    login = shop.add_deliverable("Login")
    send("insert into change_request values (1, 1, 'Empty', 'pending', 2, '2027-03-01')")
    send(approval(1, by: 4, on: "2027-03-01"))
    send(acceptance(login, by: 4, on: "2027-03-01"))
    pass_days(7)
    expect shop.close_week(1).status() == 204

    for (by, on) in [(4, march(7)), (1, march(8)), (4, march(8))] {
      expect_stopped_by(
        "change_starts_pending",
        """
          insert into change_request
          values (9, 1, 'Forged', 'approved', 2, {on}, {by}, {on})
          """,
      )
      expect_stopped_by(
        "work_starts_unaccepted",
        """
          insert into deliverable values (9, 1, 'Forged', 'accepted', null, {by}, {on})
          """,
      )
    }

    expect_stopped_by("decision_is_kept", "delete from change_request")
    expect_stopped_by("acceptance_is_kept", "delete from deliverable")
  })
}

test "a change can't be approved after one with a higher id, unless that's another project's" {
  with_server(() => {
    // Change 1 is the game's, and 2 is the shop's. The shop's client is account 4.
    (shop, game) = (start_project("shop"), start_project("game"))
    waiting = game.propose([line(game.add_deliverable("Level"), 100, 1, 5)]).int_at("id")
    _ = shop.plan(250, 1, 5)
    expect game.approve(waiting).status() == 204

    send("insert into change_request values (0, 1, 'Late', 'pending', 2, '2027-03-01')")
    expect_stopped_by("approved_in_order", approval(0, by: 4, on: "2027-03-01"))
  })
}

test "work can't be accepted on a day before its latest terms were approved" {
  with_server(() => {
    shop = start_project("shop")
    login = shop.plan(1000, 1, 5)
    pass_days(1)
    shop.agree([line(login, 100, 1, 5)])
    expect_stopped_by("accepted_after_approval", acceptance(login, by: 4, on: "2027-03-01"))
    send(acceptance(login, by: 4, on: "2027-03-02"))
  })
}

test "a token that an older build stored for the admin stops working, and no other does" {
  older_steps = Migrations.steps[..30]  // those before admin_has_no_stored_token
  inserts: List<Sql> = [
    "update account set token_hash = sha256('stale') where id = 1",
    "insert into account (name, role, token_hash) values ('pat', 'partner', sha256('current'))",
  ]

  test_db.run(main.main, older_steps, inserts: inserts, () => {
    expect with_token("thief", "stale").get("/accounts").status() == 401
    expect with_token("pat", "current").get("/accounts").status() == 200
    expect partner().get("/accounts").status() == 200
  })
}

fn approval(id: Int, by: Int, on: Str) -> sql.Statement {
  """
    update change_request set status = 'approved', decided_by = {by}, decided_on = {on}::date
    where id = {id}
    """
}

fn acceptance(id: Int, by: Int, on: Str) -> sql.Statement {
  """
    update deliverable set status = 'accepted', accepted_by = {by}, accepted_on = {on}::date
    where id = {id}
    """
}
