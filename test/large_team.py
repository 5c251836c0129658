#!/usr/bin/env python3
"""Changes the handover, time off, the order and the team, with 200 people on the built server."""
import datetime, http.client, json, os, subprocess, time, uuid

PORT = int(os.environ["PORT"])
ADMIN = {"email": "admin@example.com", "password": "a-long-password"}
cookie = ""


def call(path, **arguments):
    global cookie
    connection = http.client.HTTPConnection("127.0.0.1", PORT, timeout=30)
    headers = {"Content-Type": "application/json", "Cookie": cookie}
    headers["Idempotency-Key"] = str(uuid.uuid4())
    connection.request("POST", f"/_calls/{path}", json.dumps(arguments), headers)
    reply = connection.getresponse()
    body = reply.read()
    assert reply.status == 200, (path, reply.status, body)
    cookie = "; ".join(it.split(";")[0] for it in reply.headers.get_all("Set-Cookie", [])) or cookie
    return json.loads(body or "null")


def sign_in():
    for _ in range(300):
        try:
            return call("account/sign_in", **ADMIN)
        except ConnectionError:
            time.sleep(0.1)
    raise SystemExit("the server didn't start")


def set_up_team():
    for i in range(199):
        call("people/invite", name=f"Engineer {i}", email=f"e{i}@example.com", role="engineer")
    ids = [member["id"] for member in call("team/members")]
    call("team/set_handover", hour=12)  # There's no order yet, so any time of day will do.

    # Tomorrow is still short notice if the handover comes during the run.
    tomorrow = datetime.date.fromisoformat(call("team/viewer")["today"]) + datetime.timedelta(1)
    order = {"starts": str(tomorrow), "people": ids[::-1]}
    call("orders/set", order=order, order_count=0, canceling=[])
    return order["people"], tomorrow


def post_longest_trip(person_id, first):
    last = first + datetime.timedelta(91)
    call("time_off/post", person_id=person_id, first=str(first), last=str(last), note="W" * 140)


def set_order(starts, people):
    count = len(call("orders/plan")["rotation"]["orders"])
    order = {"starts": str(starts), "people": people}
    return call("orders/set", order=order, order_count=count, canceling=[])


def asked_for(date):
    days = call("open_days/list", limit=366)["soonest"]
    return [row["was_asked"] for day in days if day["day"] == str(date) for row in day["free"]]


def change_at_short_notice(people, tomorrow):
    assert not set_order(tomorrow + datetime.timedelta(364), people[164:] + people[:164])
    assert set_order(tomorrow, people[1:] + people[:1]) and asked_for(tomorrow) == []
    assert set_order(tomorrow, people) and asked_for(tomorrow) == [True] * 199
    assert set_order(tomorrow, people[1:])
    call("people/set_disabled", id=people[1], is_disabled=True)
    assert asked_for(tomorrow) == [True] * 198


if __name__ == "__main__":
    settings = {"SMTP": "log", "PORT": str(PORT)}
    settings |= {"ADMIN_EMAIL": ADMIN["email"], "ADMIN_PASSWORD": ADMIN["password"]}
    server = subprocess.Popen([os.environ["PROGRAM"]], env=settings)
    try:
        sign_in()
        people, tomorrow = set_up_team()
        post_longest_trip(people[0], tomorrow)
        [day] = call("open_days/list", limit=366)["soonest"]
        assert [row["was_asked"] for row in day["free"]] == [True] * 199
        assert [request["day"] for request in call("asks/waiting")] == [str(tomorrow)]
        change_at_short_notice(people, tomorrow)
        call("team/set_handover", hour=0)
        assert call("team/viewer")["handover"] == 0
    finally:
        server.terminate()
        server.wait()
