#!/usr/bin/env python3
"""Gives the built server as many of the longest prospects as a rep may have, and a full day at the
highest limit. It kills it, and checks that the plan is the same when it comes back. Then it tries
the costliest queries, a full day of callbacks, one prospect with a whole day's worth, and one who's
tried again for a whole day and then replies."""
import concurrent.futures
import datetime
import http.cookiejar
import json
import os
import subprocess
import time
import urllib.error
import urllib.request

URL = os.environ["URL"].rstrip("/")
EMAIL, PASSWORD = "lead@example.com", "a-long-test-password"
LIMIT = 500
MAX_PROSPECTS = 20_000
FILLER = "".join(f"{i:02}" for i in range(100))  # 200 characters that don't repeat themselves

browser = urllib.request.build_opener(
    urllib.request.ProxyHandler({}), urllib.request.HTTPCookieProcessor(http.cookiejar.CookieJar())
)


def call(export, **arguments):
    headers = {"Content-Type": "application/json", "Origin": URL}
    body = json.dumps(arguments, ensure_ascii=False).encode()
    request = urllib.request.Request(f"{URL}/_calls/{export}", body, headers)
    began = time.monotonic()
    with browser.open(request, timeout=30) as reply:
        result = json.loads(reply.read() or "null")
    print(f"{export}: {time.monotonic() - began:.3f} s")
    return result


def with_server(work):
    settings = {**os.environ, "ADMIN_EMAIL": EMAIL, "ADMIN_PASSWORD": PASSWORD}
    server = subprocess.Popen([os.environ["PROGRAM"]], env=settings)
    try:
        wait_until_serving()
        call("account/sign_in", email=EMAIL, password=PASSWORD)
        return work()
    finally:
        server.kill()
        server.wait()


def wait_until_serving():
    for _ in range(300):
        try:
            return browser.open(f"{URL}/healthz", timeout=5).close()
        except OSError:
            time.sleep(0.1)
    raise SystemExit("The server didn't start.")


def longest_prospect(number):
    return {
        "name": str(number).ljust(100, "x"),
        "company": FILLER,
        "phone": FILLER,
        "email": FILLER,
        "notes": FILLER * 10,
    }


def add_list(first):
    try:
        return call("prospects/add", batch=[longest_prospect(first + i) for i in range(500)])["ids"]
    except urllib.error.HTTPError as refusal:
        assert "room for 0 more" in refusal.read().decode()
        return []


def fill_the_queue():
    ids = []
    for first in range(0, MAX_PROSPECTS - 500, 500):
        ids += add_list(first)

    # Three lists race for the room that's left, which is enough for one.
    with concurrent.futures.ThreadPoolExecutor() as pool:
        added = pool.map(add_list, [30_000, 40_000, 50_000])
    assert sorted(map(len, added)) == [0, 0, 500]

    try:
        change = {"was": longest_prospect(0), "now": longest_prospect(19_000)}
        call("prospects/update", id=ids[0], change=change)
        raise SystemExit("An edit made a repeat.")
    except urllib.error.HTTPError as refusal:
        assert "is already one of your prospects" in refusal.read().decode()

    return ids


def fill_a_day():
    call("team/set_limit", id=call("account/me")["id"], change={"was": None, "now": LIMIT})
    steps = [{"day": day} for day in [1, *range(6, 61, 3)]]
    call("patterns/add", pattern={"name": "Longest", "steps": steps})
    pattern = call("patterns/list")[0]

    ids = fill_the_queue()
    try:
        call("outreach/start", ids=ids[: LIMIT + 1], seen=pattern)
        raise SystemExit("More prospects were started than fit.")
    except urllib.error.HTTPError as refusal:
        assert "has room for only 500 more" in refusal.read().decode()

    call("outreach/start", ids=ids[:LIMIT], seen=pattern)
    check_plan()


def check_plan():
    today = call("today/of", rep_id=None)
    assert today["offers"][0]["count"] == 0 and today["queue_size"] == MAX_PROSPECTS - LIMIT
    assert len(today["tasks"]) == LIMIT
    assert sum(day["total"] for day in today["days"]) == 20 * LIMIT
    assert call("listing/page", rep_id=None, query={"search": "14999x"})["total"] == 1


def seconds_to_list(query):
    began = time.monotonic()
    call("listing/page", rep_id=None, query=query)
    return time.monotonic() - began


# The bound goes by an ordinary search, so that it suits a slow machine too.
def check_costly_queries():
    allowed = 1 + 20 * seconds_to_list({"search": "x"})
    many = range(130_000)
    in_every_row = sorted({FILLER[start:end] for end in range(201) for start in range(end)})
    for part, text in [
        ("search", " ".join(in_every_row)),
        ("search", " ".join(sorted(in_every_row, key=len))),
        ("search", " ".join(f"word{i}" for i in many)),
        ("filter", ",".join(f"status:{i}" for i in many)),
        ("filter", ",".join(f"field{i}:a" for i in many)),
        ("sort", ",".join(f"field{i}" for i in many)),
    ]:
        assert seconds_to_list({part: text}) < allowed, f"A long {part} is slow."


def working_day(days_ahead):
    date = datetime.datetime.now(datetime.timezone.utc).date() + datetime.timedelta(days_ahead)
    while date.weekday() > 4:
        date += datetime.timedelta(1)
    return date.isoformat()


def longest_answer(date):
    return {"outcome": "not_now", "note": FILLER * 10, "callback": {"date": date, "note": FILLER}}


def seen_try(prospect):
    return call("directory/profile", id=prospect)["dossier"]["current_try"]


def fill_days_with_callbacks():
    today, far_off = call("today/of", rep_id=None), working_day(360)
    for task in today["tasks"]:
        seen = task["current_try"]
        call("outreach/record_reply", id=task["contact"]["id"], seen=seen, **longest_answer(far_off))

    extra = today["next_up"][0]["id"]
    call("outreach/start", ids=[extra], seen=today["offers"][0]["listed"])
    try:
        call("outreach/record_reply", id=extra, seen=seen_try(extra), **longest_answer(far_off))
        raise SystemExit("More callbacks were booked than fit.")
    except urllib.error.HTTPError as refusal:
        assert "The next working day with room is" in refusal.read().decode()

    call("outreach/record_reply", id=extra, seen=seen_try(extra), **longest_answer(working_day(0)))
    for _ in range(LIMIT - 1):
        seen = call("directory/profile", id=extra)["dossier"]["callback_revision"]
        call("callbacks/answer", id=extra, seen=seen, **longest_answer(working_day(0)))
    return today["rep_id"], far_off, extra


def check_callbacks(rep_id, far_off, extra):
    listed = call("today/tasks_on", rep_id=rep_id, date=far_off)["callbacks"]
    assert [task["callback"]["note"] for task in listed] == [FILLER] * LIMIT
    assert call("listing/page", rep_id=None, query={"filter": "status:callback"})["total"] == LIMIT + 1

    profile = call("directory/profile", id=extra)
    assert len(profile["progress"]["callbacks"]) == LIMIT
    call("prospects/delete", seen=profile["dossier"])
    assert call("today/of", rep_id=None)["callbacks"] == []


def fill_a_day_with_tries():
    call("patterns/add", pattern={"name": "Once", "steps": [{"day": 1}]})
    once, first = call("patterns/list")[1], call("today/of", rep_id=None)["next_up"][0]["id"]
    for _ in range(LIMIT):
        call("outreach/start", ids=[first], seen=once)
        seen = seen_try(first)
        call("outreach/tick", id=first, seen=seen, step=0)
        call("outreach/try_again", id=first, seen=seen)
    return first


def reply_and_take_it_back(silent):
    seen, reply = seen_try(silent), {"outcome": "not_interested", "note": FILLER * 10}
    call("outreach/record_reply", id=silent, seen=seen, **reply)
    assert call("listing/page", rep_id=None, query={"filter": "status:replied"})["total"] == 1
    shown = call("directory/profile", id=silent)["dossier"]["reply"]
    call("outreach/take_back_reply", id=silent, seen=seen, seen_reply=shown)


def check_tries(silent):
    waiting = call("today/of", rep_id=None)["queue_size"]
    last_page = {"filter": "status:queued", "page": (waiting + 24) // 25, "page_size": 25}
    assert call("listing/page", rep_id=None, query=last_page)["rows"][-1]["id"] == silent

    profile = call("directory/profile", id=silent)
    assert [line["pattern_name"] for line in profile["earlier_tries"]] == ["Once"] * LIMIT
    call("prospects/delete", seen=profile["dossier"])
    today = call("today/of", rep_id=None)
    assert today["tasks"] == [] and today["queue_size"] == waiting - 1


with_server(fill_a_day)
with_server(check_plan)
with_server(check_costly_queries)
booked = with_server(fill_days_with_callbacks)
with_server(lambda: check_callbacks(*booked))
tried = with_server(fill_a_day_with_tries)
with_server(lambda: reply_and_take_it_back(tried))
with_server(lambda: check_tries(tried))
