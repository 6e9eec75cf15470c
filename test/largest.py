#!/usr/bin/env python3
"""Fills the built server to its quotas, kills it, and makes the largest request of each route."""
import http.client
import json
import os
import subprocess
import time
from concurrent.futures import ThreadPoolExecutor
from contextlib import closing, contextmanager
from datetime import date, timedelta

TOKENS = {role: f"token-that-belongs-to-{role}" for role in ("owner", "adviser", "accountant")}
START = date(1900, 1, 1)
ABROAD = """
    FI LV LT SE DE PL DK AD AL AM AT AZ BA BE BG BY CH CY CZ ES FR GB GE GR HR
    HU IE IS IT LI LU MC MD ME MK MT NL NO PT RO RS RU SI SK SM TR UA VA XK
""".split()


def connect():
    return closing(http.client.HTTPConnection("127.0.0.1", int(os.environ["PORT"]), timeout=60))


def call(connection, role, method, path, body=None):
    headers = {"authorization": f"Bearer {TOKENS[role]}", "content-type": "application/json"}
    connection.request(method, path, body and json.dumps(body).encode(), headers)
    reply = connection.getresponse()
    text = reply.read()
    assert reply.status in (200, 201), (path, reply.status, text)
    return json.loads(text)


def timed(role, method, path, body=None):
    began = time.monotonic()
    with connect() as connection:
        reply = call(connection, role, method, path, body)
    print(f"{method} {path}: {time.monotonic() - began:.2f} s")
    return reply


def send_all(requests, clients=32):
    def send_share(client):
        with connect() as connection:
            for request in requests[client::clients]:
                call(connection, *request)

    with ThreadPoolExecutor(clients) as pool:
        list(pool.map(send_share, range(clients)))


@contextmanager
def server(folder):
    tokens = ",".join(f"{role}:{token}" for role, token in TOKENS.items())
    settings = {**os.environ, "TOKENS": tokens, "DATA": folder}
    with open(f"{folder}.log", "a") as log:
        process = subprocess.Popen([os.environ["PROGRAM"]], env=settings, stdout=log, stderr=log)
    try:
        deadline = time.monotonic() + 30
        while True:
            try:
                with connect() as connection:
                    connection.connect()
                break
            except ConnectionRefusedError:
                assert time.monotonic() < deadline, "the server didn't start"
                time.sleep(0.05)
        yield
    finally:
        process.kill()
        process.wait()


def crossing(kind, country, day, minute=None):
    body = {"kind": kind, "country": country, "date": str(START + timedelta(day))}
    if minute is not None:
        body["time"] = f"08:{minute:02}+02:00"
    return ("owner", "POST", "/crossings", body)


def check_day_trips(stops, countries, with_times=False):
    """She lives in Estonia, and every day makes a trip with this many stops in these countries."""
    trips = 19_999 // (2 * stops + 2)
    route = ["EE"] + [countries[i % len(countries)] for i in range(stops)] + ["EE"]
    requests = [crossing("arrival", "EE", 0)]
    for day in range(1, trips + 1):
        for leg in range(stops + 1):
            minute = leg if with_times else None
            requests.append(crossing("departure", route[leg], day, minute))
            requests.append(crossing("arrival", route[leg + 1], day, minute))

    limit = {
        "countries": (["EE"] + countries * 50)[:300],
        "max_days": 36_600,
        "window": {"rolling_days": 36_600},
        "partial_days": "both",
    }
    requests += [("adviser", "PUT", f"/limits/limit-{i}", limit) for i in range(200)]

    folder = f"data-{stops}-{len(countries)}-{with_times}"
    with server(folder):
        send_all(requests)

    with server(folder):
        assert len(timed("owner", "GET", "/crossings?limit=1000")["crossings"]) == 1000
        assert len(timed("owner", "GET", "/limits")["limits"]) == 200
        assert len(timed("owner", "GET", "/stays")["stays"]) == 1 + trips * (stops + 1)
        assert len(timed("owner", "GET", "/gaps")["gaps"]) == 1

        full_window = {"min": 36_600, "max": 36_600}
        totals = timed("owner", "GET", f"/totals?on={START + timedelta(36_599)}")
        assert [total["days"] for total in totals["limits"]] == [full_window] * 200

        year = timed("accountant", "GET", "/years/1900")
        assert year["limits"][0]["days"] == {"min": 365, "max": 365}

        last_crossing = str(START + timedelta(trips))
        stay = {"country": "FI", "arrival": last_crossing, "departure": "2199-12-31"}
        plan = [stay] + [{**stay, "arrival": "2199-12-31"}] * 900
        report = timed("owner", "POST", "/trips/check", {"stays": plan})
        assert report["fits"] and report["limits"][0]["peak"] == full_window


check_day_trips(stops=1, countries=ABROAD[:7])  # the most dates
check_day_trips(stops=49, countries=ABROAD[:7])  # the most crossings on each date
check_day_trips(stops=49, countries=ABROAD)  # the most countries on each date
check_day_trips(stops=1, countries=ABROAD[:7], with_times=True)
check_day_trips(stops=49, countries=ABROAD, with_times=True)
