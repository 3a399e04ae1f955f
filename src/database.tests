import keys
import sql
import server/scenarios
import ./samples { march }
import ./scenes { expect_stopped_by, line, pass_days, send, start_project, test_keys, with_server }

with scenarios
with Keys, keys.KeyChecks = test_keys()

test "the database itself guards closed weeks, earned budgets and the client's say" {
  with_server(() => {
    // Deliverable 1 is accepted, and 2 is open. Change 3 is pending. The client is account 4.
    shop = start_project("shop")
    (login, cart) = (shop.plan(250, 1, 5), shop.plan(700, 1, 14))
    _ = shop.log(login, day: 1, hours: 8)
    shop.deliver(login)
    _ = shop.propose([line(cart, 1, 1, 5)])
    _ = shop.estimate(cart, 900)
    pass_days(7)
    expect shop.close_week(1).status() == 204

    expect_stopped_by("closed_week_stays_closed", "update project set first_open_week = first_week")
    for day in [none, some(march(8))] {
      expect_stopped_by(
        "closed_week_keeps_its_method",
        "update project set by_deliverable_from = {day}",
      )
      expect_stopped_by(
        "closed_week_keeps_its_settling",
        "update project set settled_at_finish_from = {day}",
      )
    }

    expect_stopped_by(
      "deliverable_keeps_its_name",
      "update deliverable set name = 'Bag' where id = {cart}",
    )
    expect_stopped_by("line_is_final", "update change_line set budget = 5")
    expect_stopped_by("line_is_kept", "delete from change_line")
    expect_stopped_by(
      "line_comes_before_decision",
      "insert into change_line values (1, 1, 2, 5, '2027-03-01', '2027-03-01')",
    )
    expect_stopped_by("entry_is_kept", "delete from time_entry")
    expect_stopped_by(
      "entry_is_only_moved_or_reversed",
      "update time_entry set reversed_on = '2027-03-07'",
    )
    expect_stopped_by(
      "moved_from_first_open_day",
      "update time_entry set reversed_on = '2027-03-08', deliverable_id = {cart}",
    )
    expect_stopped_by(
      "booked_in_open_week",
      "insert into time_entry values (9, 1, 3, 1, '2027-03-07', 1, 50, '2027-03-07')",
    )

    expect_stopped_by("estimate_is_final", "update estimate set final_cost = 5")
    expect_stopped_by("estimate_is_kept", "delete from estimate")
    expect_stopped_by(
      "estimated_in_open_week",
      "insert into estimate values (9, 1, 2, 5, 1, 2, '2027-03-07')",
    )

    expect_stopped_by("decision_is_final", approval(1, by: 4, on: "2027-03-08"))
    expect_stopped_by("decided_in_open_week", approval(3, by: 4, on: "2027-03-07"))
    expect_stopped_by("client_approves", approval(3, by: 1, on: "2027-03-08"))
    expect_stopped_by("acceptance_is_final", acceptance(login, by: 4, on: "2027-03-08"))
    expect_stopped_by("accepted_in_open_week", acceptance(cart, by: 4, on: "2027-03-07"))
    expect_stopped_by("client_accepts", acceptance(cart, by: 1, on: "2027-03-08"))

    // Nor does it do to name nobody.
    expect_stopped_by(
      "client_approves",
      "update change_request set status = 'approved', decided_on = '2027-03-08' where id = 3",
    )
    expect_stopped_by(
      "client_accepts",
      "update deliverable set status = 'accepted', accepted_on = '2027-03-08' where id = {cart}",
    )

    shop.deliver(cart)
    expect_stopped_by("earned_budget_is_final", approval(3, by: 4, on: "2027-03-08"))
  })
}

// Moves entry 1 to deliverable 2 from that day, and leaves a share on another.
fn move_leaving(deliverable_id: Int, cost: Int, from: Int, until: Int, day: Int) -> sql.Statement {
  """
    with kept as (
      insert into closed_share
      values (1, 1, {deliverable_id}, {cost}, {march(from)}, {march(until)}))
    update time_entry set deliverable_id = 2, counts_from = {march(day)} where id = 1
    """
}

test "the database lets an entry move only if its closed days stay where they were" {
  with_server(() => {
    // Entries 1 and 2 are on deliverable 1, and each costs 400. The second is in the open week.
    shop = start_project("shop")
    (login, cart) = (shop.add_deliverable("Login"), shop.add_deliverable("Cart"))
    pass_days(1)
    _ = shop.log(login, day: 2, hours: 8)
    pass_days(8)
    _ = shop.log(login, day: 9, hours: 8)
    expect shop.close_week(1).status() == 204
    closed = shop.costs_of_week(1).body

    for day in [7, 9] {
      expect_stopped_by("moved_from_first_open_day", move_leaving(login, 400, 2, day, day))
    }

    expect_stopped_by(
      "move_leaves_closed_share",
      "update time_entry set deliverable_id = {cart}, counts_from = '2027-03-08' where id = 1",
    )
    for (id, cost, from) in [(cart, 400, 2), (login, 399, 2), (login, 400, 1), (login, 400, 3)] {
      expect_stopped_by("move_leaves_closed_share", move_leaving(id, cost, from, until: 8, day: 8))
    }

    send("update time_entry set deliverable_id = {cart}, counts_from = booked_on where id = 2")
    for (id, until) in [(1, 8), (2, 9)] {
      expect_stopped_by(
        "share_comes_with_move",
        "insert into closed_share values ({id}, 1, 1, 400, '2027-03-02', {march(until)})",
      )
    }

    expect_stopped_by(
      "entry_starts_unmoved",
      """
        insert into time_entry
        values (9, 1, 3, 1, '2027-03-08', 1, 50, '2027-03-08', null, '2027-03-09')
        """,
    )

    send(move_leaving(login, 400, from: 2, until: 8, day: 8))
    expect shop.costs_of_week(1).body == closed
    expect shop.costs().int_at("deliverables.size") == 1
    expect shop.costs().json_at("deliverables.0.actual_cost") == "800.00"

    expect_stopped_by("share_is_final", "update closed_share set cost = 5")
    expect_stopped_by("share_is_kept", "delete from closed_share")
  })
}

test "the database keeps all of an entry but its deliverable, and that too once it's voided" {
  with_server(() => {
    shop = start_project("shop")
    (login, cart) = (shop.add_deliverable("Login"), shop.add_deliverable("Cart"))
    id = shop.log(login, day: 1, hours: 8).int_at("id")
    rule = "entry_is_only_moved_or_reversed"
    expect_stopped_by(rule, "update time_entry set id = 9")
    expect_stopped_by(rule, "update time_entry set developer_id = 1")
    expect_stopped_by(rule, "update time_entry set worked_on = worked_on + 1")
    expect_stopped_by(rule, "update time_entry set booked_on = booked_on + 1")
    expect_stopped_by(rule, "update time_entry set hours = 9")
    expect_stopped_by(rule, "update time_entry set cost = 9")

    expect shop.void(id).status() == 204
    expect_stopped_by(rule, "update time_entry set deliverable_id = {cart}")
    expect_stopped_by(rule, "update time_entry set reversed_on = null")
  })
}

test "a decision or an acceptance can't be inserted ready made, or deleted" {
  with_server(() => {
    // The client is account 4. These rows have no lines, so no foreign key keeps them.
    shop = start_project("shop")
    login = shop.add_deliverable("Login")
    send("insert into change_request values (1, 1, 'Empty', 'pending', 2, '2027-03-01')")
    send(approval(1, by: 4, on: "2027-03-01"))
    send(acceptance(login, by: 4, on: "2027-03-01"))
    pass_days(7)
    expect shop.close_week(1).status() == 204

    for (by, on) in [(4, march(7)), (1, march(8)), (4, march(8))] {
      expect_stopped_by(
        "change_starts_pending",
        """
          insert into change_request
          values (9, 1, 'Forged', 'approved', 2, {on}, {by}, {on})
          """,
      )
      expect_stopped_by(
        "work_starts_unaccepted",
        """
          insert into deliverable values (9, 1, 'Forged', 'accepted', null, {by}, {on})
          """,
      )
    }

    expect_stopped_by("decision_is_kept", "delete from change_request")
    expect_stopped_by("acceptance_is_kept", "delete from deliverable")
  })
}

test "a change can't be approved after one with a higher id, unless that's another project's" {
  with_server(() => {
    // Change 1 is the game's, and 2 is the shop's. The shop's client is account 4.
    (shop, game) = (start_project("shop"), start_project("game"))
    waiting = game.propose([line(game.add_deliverable("Level"), 100, 1, 5)]).int_at("id")
    _ = shop.plan(250, 1, 5)
    expect game.approve(waiting).status() == 204

    send("insert into change_request values (0, 1, 'Late', 'pending', 2, '2027-03-01')")
    expect_stopped_by("approved_in_order", approval(0, by: 4, on: "2027-03-01"))
  })
}

test "work can't be accepted on a day before its latest terms were approved" {
  with_server(() => {
    shop = start_project("shop")
    login = shop.plan(1000, 1, 5)
    pass_days(1)
    shop.agree([line(login, 100, 1, 5)])
    expect_stopped_by("accepted_after_approval", acceptance(login, by: 4, on: "2027-03-01"))
    send(acceptance(login, by: 4, on: "2027-03-02"))
  })
}

test "no budget but its present one can be approved for work that stays submitted" {
  with_server(() => {
    shop = start_project("shop")
    login = shop.plan(500, 1, 5)
    shop.agree([line(login, 1000, 1, 5)])
    expect shop.submit(login).status() == 204
    for budget in [500, 9000, 9000, 0] {
      id = shop.propose([line(login, budget, 1, 5)]).int_at("id")
      expect_stopped_by("new_budget_ends_submission", approval(id, by: 4, on: "2027-03-01"))
      expect shop.withdraw_change(id).status() == 204
    }

    send(approval(shop.propose([line(login, 1000, 2, 9)]).int_at("id"), by: 4, on: "2027-03-01"))
  })
}

fn approval(id: Int, by: Int, on: Str) -> sql.Statement {
  """
    update change_request set status = 'approved', decided_by = {by}, decided_on = {on}::date
    where id = {id}
    """
}

fn acceptance(id: Int, by: Int, on: Str) -> sql.Statement {
  """
    update deliverable set status = 'accepted', accepted_by = {by}, accepted_on = {on}::date
    where id = {id}
    """
}
