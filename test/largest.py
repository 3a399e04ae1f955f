#!/usr/bin/env python3
"""Runs the largest project through the built program, which is restarted between these parts.
1. Fills it to its quotas with the largest values. On the way, a change reopens 500 submissions.
2. Reads it back.
3. Gives it ten years of weeks, and reads those. Then closes them, moves and voids entries,
   and has a voiding refuse nearly the largest body."""
import datetime
import json
import os
import secrets
import subprocess
import time
import urllib.error
import urllib.request

ADMIN = secrets.token_hex(16)
BUDGET, RATE, DELIVERABLES, CHANGES = 1_000_000_000, 100_000, 500, 40


def call(token, method, path, body=None, status=None):
    request = urllib.request.Request(
        os.environ["URL"] + path,
        data=None if body is None else json.dumps(body).encode(),
        headers={"Authorization": f"Bearer {token}", "Content-Type": "application/json"},
        method=method,
    )
    try:
        reply = urllib.request.urlopen(request, timeout=60)
    except urllib.error.HTTPError as refusal:
        reply = refusal
    text = reply.read()
    assert reply.status == status if status else reply.status < 300, (path, reply.status, text)
    return json.loads(text) if text else None


def with_server(action):
    server = subprocess.Popen([os.environ["PROGRAM"]], env={**os.environ, "ADMIN_TOKEN": ADMIN})
    try:
        for _ in range(300):
            try:
                urllib.request.urlopen(os.environ["URL"] + "/healthz", timeout=5)
                break
            except OSError:
                time.sleep(0.1)
        return action()
    finally:
        server.kill()
        server.wait()


def add_person(role):
    account = call(ADMIN, "POST", "/accounts", {"name": role, "role": role})["id"]
    return account, call(ADMIN, "POST", f"/accounts/{account}/token")["token"]


def fill():
    client_id, client = add_person("client")
    developer_id, developer = add_person("developer")
    details = {"name": "😀" * 100, "manager_id": 1, "client_id": client_id}
    project = f"/projects/{call(ADMIN, 'POST', '/projects', details)['id']}"

    ids = fill_deliverables(project)
    fill_changes_and_check_reopening(project, client, ids)
    for id in ids[: DELIVERABLES // 2]:
        call(ADMIN, "POST", f"{project}/deliverables/{id}/submit")
        call(client, "POST", f"{project}/deliverables/{id}/accept")

    call(ADMIN, "PUT", f"/accounts/{developer_id}/rate", {"hourly_rate": RATE})
    call(ADMIN, "PUT", f"{project}/developers/{developer_id}")
    entry = {"deliverable_id": ids[0], "worked_on": str(datetime.date.today()), "hours": 24}
    call(developer, "POST", f"{project}/hours", entry)

    for id in ids[DELIVERABLES // 2 :]:
        call(ADMIN, "PUT", f"{project}/deliverables/{id}/estimate", {"final_cost": BUDGET})
    call(ADMIN, "DELETE", f"{project}/deliverables/{ids[-1]}/estimate")
    return project, client


def fill_deliverables(project):
    named = {"name": "😀" * 100}
    ids = [call(ADMIN, "POST", f"{project}/deliverables", named)["id"] for _ in range(DELIVERABLES)]
    assert call(ADMIN, "POST", f"{project}/deliverables", named, 409)["code"] == "quota"
    return ids


def fill_changes_and_check_reopening(project, client, ids):
    # All the work is submitted after the first change, and only the last has another budget.
    slowest = 0
    for number in range(1, CHANGES + 1):
        budget, status = (BUDGET, "open") if number == CHANGES else (BUDGET - 1, "submitted")
        terms = {"budget": budget, "starts_on": "2000-01-01", "due_on": "2199-12-31"}
        proposal = {"reason": "😀" * 2000, "lines": [{"deliverable_id": id, **terms} for id in ids]}
        change = call(ADMIN, "POST", f"{project}/changes", proposal)["id"]
        started = time.monotonic()
        call(client, "POST", f"{project}/changes/{change}/approve")
        slowest = max(slowest, time.monotonic() - started)
        if number == 1:
            for id in ids:
                call(ADMIN, "POST", f"{project}/deliverables/{id}/submit")
        listed = call(client, "GET", f"{project}/deliverables")["items"]
        assert {work["status"] for work in listed} == {status}
    print(f"the slowest approval took {slowest:.1f} s")
    assert call(ADMIN, "POST", f"{project}/changes", proposal, 409)["code"] == "quota"
    assert len(call(client, "GET", f"{project}/changes/{change}")["lines"]) == DELIVERABLES


def read_back(project, client):
    progress = call(client, "GET", f"{project}/progress")["current"]
    assert (progress["budget"], progress["percent_complete"]) == (BUDGET * DELIVERABLES, 50), progress
    assert call(client, "GET", f"{project}/deliverables")["items"][0]["budget"] == BUDGET

    forecast = call(ADMIN, "GET", f"{project}/figures")["current"]["forecast"]
    assert forecast["final_cost"] == 24 * RATE + BUDGET * DELIVERABLES // 2, forecast
    assert call(ADMIN, "GET", "/portfolio")["ranked"][0]["forecast_loss"] == forecast["loss"]

    lines = call(ADMIN, "GET", f"{project}/costs")["deliverables"]
    assert len(lines) == DELIVERABLES
    assert sum(line["forecast"]["final_cost"] for line in lines) == forecast["final_cost"]
    assert sum(line["estimate"] == BUDGET for line in lines) == DELIVERABLES // 2 - 1


def add_ten_years():
    # Each week has a cost and an estimate for every deliverable, and every tenth week's entries were
    # moved after it closed. No route can write the past, and the database's rules would refuse it.
    tables = ["project", "change_request", "deliverable", "time_entry", "closed_share", "estimate"]
    past = """
        update project set first_week = first_week - 3640, first_open_week = first_week - 3640;
        update change_request set decided_on = decided_on - 3640;
        update deliverable set accepted_on = accepted_on - 3640;
        create temporary view slot as
          select project_id, deliverable.id, first_week + 7 * week as day
          from project, deliverable, generate_series(0, 519) week;
        insert into time_entry
          (project_id, deliverable_id, booked_on, worked_on, developer_id, hours, cost, counts_from)
          select *, day, 1, 0.01, 1000,
            case when (day - (select first_week from project)) % 70 = 0 then day + 7 end
          from slot;
        insert into closed_share
          select id, project_id, deliverable_id % 500 + 1, cost, booked_on, counts_from
          from time_entry where counts_from is not null;
        insert into estimate (project_id, deliverable_id, made_on, made_by, revisions, final_cost)
          select *, 1, 40, 5000 from slot;
    """
    switch = lambda how: "".join(f"alter table {table} {how} trigger user;" for table in tables)
    statements = switch("disable") + past + switch("enable")
    subprocess.run(["psql", "-qc", statements, os.environ["DATABASE_URL"]], check=True)


def read_ten_years(project):
    started = time.monotonic()
    weeks = call(ADMIN, "GET", f"{project}/figures")["weeks"]
    print(f"{len(weeks)} weeks took {time.monotonic() - started:.1f} s")

    totals = weeks[499]["totals"]
    assert totals["actual_cost"] == totals["forecast"]["final_cost"] == 500_000 * DELIVERABLES
    lines = call(ADMIN, "GET", f"{project}/weeks/{weeks[499]['week']}/costs")["deliverables"]
    assert sum(line["actual_cost"] for line in lines) == totals["actual_cost"]
    assert len(call(ADMIN, "GET", "/portfolio")["ranked"]) == 1
    return weeks


def check_moves(project, weeks):
    # The first is the costliest entry there can be, and the second is from a closed week.
    entries = call(ADMIN, "GET", f"{project}/hours?limit=2")["items"]
    target = min({1, 2, 3} - {entry["deliverable_id"] for entry in entries})
    for entry in entries:
        call(ADMIN, "POST", f"{project}/hours/{entry['id']}/move", {"deliverable_id": target})

    lines = call(ADMIN, "GET", f"{project}/costs")["deliverables"]
    costs = {line["id"]: line["actual_cost"] for line in lines}
    assert costs[target] == 521_000 + 24 * RATE, costs[target]
    assert sum(costs.values()) == weeks[-1]["totals"]["actual_cost"]


def check_voiding_refuses_a_body(project, entry):
    body = {str(field): 0 for field in range(11_000)}
    call(ADMIN, "POST", f"{project}/hours/{entry['id']}/void", body, 400)


def correct_after_ten_years(project, weeks):
    last_closed = f"{project}/weeks/{weeks[519]['week']}"
    call(ADMIN, "POST", f"{last_closed}/close")
    closed = call(ADMIN, "GET", f"{last_closed}/costs")

    check_moves(project, weeks)
    assert call(ADMIN, "GET", f"{last_closed}/costs") == closed

    old_entry = lambda: call(ADMIN, "GET", f"{project}/hours?limit=2")["items"][1]
    check_voiding_refuses_a_body(project, old_entry())
    call(ADMIN, "POST", f"{project}/hours/{old_entry()['id']}/void", {})
    assert old_entry()["reversed_on"] == weeks[520]["week"]
    assert call(ADMIN, "GET", f"{last_closed}/costs") == closed


project, client = with_server(fill)
with_server(lambda: read_back(project, client))
add_ten_years()
with_server(lambda: correct_after_ten_years(project, read_ten_years(project)))
