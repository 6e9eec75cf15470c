#!/usr/bin/env python3
"""Fills the built server to its quotas, kills it, and makes the largest request of each route."""
import http.client
import json
import os
import subprocess
import time
from concurrent.futures import ThreadPoolExecutor
from contextlib import closing, contextmanager
from datetime import date, timedelta

TOKENS = {role: f"token-that-belongs-to-{role}" for role in ("owner", "adviser", "accountant")}
START = date(1900, 1, 1)
MOST_DAYS = 36_600
LONGEST_WINDOW = {"rolling_days": MOST_DAYS}
ABROAD = """
    FI LV LT SE DE PL DK AD AL AM AT AZ BA BE BG BY CH CY CZ ES FR GB GE GR HR
    HU IE IS IT LI LU MC MD ME MK MT NL NO PT RO RS RU SI SK SM TR UA VA XK
""".split()


def connect():
    return closing(http.client.HTTPConnection("127.0.0.1", int(os.environ["PORT"]), timeout=60))


def call(connection, role, method, path, body=None):
    headers = {"authorization": f"Bearer {TOKENS[role]}", "content-type": "application/json"}
    connection.request(method, path, body and json.dumps(body).encode(), headers)
    reply = connection.getresponse()
    text = reply.read()
    assert reply.status in (200, 201), (path, reply.status, text)
    return json.loads(text)


def timed(role, method, path, body=None, within=60):
    began = time.monotonic()
    with connect() as connection:
        reply = call(connection, role, method, path, body)
    seconds = time.monotonic() - began
    print(f"{method} {path}: {seconds:.2f} s")
    assert seconds < within, path
    return reply


def send_all(requests, clients=32):
    def send_share(client):
        with connect() as connection:
            for request in requests[client::clients]:
                call(connection, *request)

    with ThreadPoolExecutor(clients) as pool:
        list(pool.map(send_share, range(clients)))


@contextmanager
def server(folder):
    tokens = ",".join(f"{role}:{token}" for role, token in TOKENS.items())
    settings = {**os.environ, "TOKENS": tokens, "DATA": folder}
    with open(f"{folder}.log", "a") as log:
        process = subprocess.Popen([os.environ["PROGRAM"]], env=settings, stdout=log, stderr=log)
    try:
        deadline = time.monotonic() + 30
        while True:
            try:
                with connect() as connection:
                    connection.connect()
                break
            except ConnectionRefusedError:
                assert time.monotonic() < deadline, "the server didn't start"
                time.sleep(0.05)
        yield
    finally:
        process.kill()
        process.wait()


def date_of(day):
    return str(START + timedelta(day))


def post_crossing(kind, country, day, at=None):
    body = {"kind": kind, "country": country, "date": date_of(day)}
    if at is not None:
        body["time"] = at
    return ("owner", "POST", "/crossings", body)


def put_limit(number, countries, max_days=MOST_DAYS, window=LONGEST_WINDOW, partial_days="both"):
    body = {
        "countries": countries,
        "max_days": max_days,
        "window": window,
        "partial_days": partial_days,
    }
    return ("adviser", "PUT", f"/limits/limit-{number}", body)


def stay_in(country, arrival, departure):
    return {"country": country, "arrival": date_of(arrival), "departure": date_of(departure)}


def search_both_ways(start, within, **booked):
    """Every visit fits, so no plan's count stops early."""
    wish = {"country": "FI", "from": date_of(start), **booked}
    assert timed("owner", "POST", "/trips/longest", wish, within)["days"] == 731
    soonest = timed("owner", "POST", "/trips/earliest", {**wish, "days": 1}, within)
    assert soonest["arrival"] == wish["from"]


def check_largest_searches(last_crossing, group):
    # The longest plans, with the most stays.
    start = last_crossing + 730
    before = [stay_in("LV", day, day + 3) for day in range(last_crossing, start, 7)][:100]
    after = [stay_in("LT", start + 730 - i % 2, start + 730 - i % 2) for i in range(100)]
    search_both_ways(start, within=10, before=before, after=after)

    # Each stay goes back a date, so the plans share their days with as many crossings as they can.
    backward = [stay_in("LV", last_crossing - i, last_crossing - i) for i in range(100)]
    search_both_ways(last_crossing - 99, within=10, before=backward)

    # Nothing fits, so every limit has an entry to work out.
    send_all([put_limit(i, group, max_days=1400) for i in range(200)])
    wish = {"country": "FI", "from": date_of(start), "before": before, "after": after}
    answer = timed("owner", "POST", "/trips/longest", wish, within=10)
    names = [entry["name"] for entry in answer["limited_by"]]
    assert not answer["found"] and names == sorted(f"limit-{i}" for i in range(200))


def check_weekly_moves():
    """She has moved every week for ten years, and has 20 limits."""
    requests = [post_crossing("arrival", ABROAD[0], 0)]
    for week in range(1, 523):
        requests.append(post_crossing("departure", ABROAD[(week - 1) % len(ABROAD)], 7 * week))
        requests.append(post_crossing("arrival", ABROAD[week % len(ABROAD)], 7 * week))

    for i, window in enumerate(["calendar_year", {"rolling_days": 180}] * 10):
        requests.append(put_limit(i, ABROAD, max_days=366, window=window))

    with server("data-weekly"):
        send_all(requests)
        search_both_ways(7 * 523, within=1)


def check_day_trips(stops, countries, with_times=False, with_searches=False):
    """She lives in Estonia, and every day makes a trip with this many stops in these countries."""
    trips = 19_999 // (2 * stops + 2)
    route = ["EE"] + [countries[i % len(countries)] for i in range(stops)] + ["EE"]
    requests = [post_crossing("arrival", "EE", 0)]
    for day in range(1, trips + 1):
        for leg in range(stops + 1):
            at = f"08:{leg:02}+02:00" if with_times else None
            requests.append(post_crossing("departure", route[leg], day, at))
            requests.append(post_crossing("arrival", route[leg + 1], day, at))

    group = (["EE"] + countries * 50)[:300]
    requests += [put_limit(i, group) for i in range(200)]

    folder = f"data-{stops}-{len(countries)}-{with_times}"
    with server(folder):
        send_all(requests)

    with server(folder):
        assert len(timed("owner", "GET", "/crossings?limit=1000")["crossings"]) == 1000
        assert len(timed("owner", "GET", "/limits")["limits"]) == 200
        assert len(timed("owner", "GET", "/stays")["stays"]) == 1 + trips * (stops + 1)
        assert len(timed("owner", "GET", "/gaps")["gaps"]) == 1

        full_window = {"min": MOST_DAYS, "max": MOST_DAYS}
        totals = timed("owner", "GET", f"/totals?on={date_of(MOST_DAYS - 1)}")
        assert [total["days"] for total in totals["limits"]] == [full_window] * 200

        year = timed("accountant", "GET", "/years/1900")
        assert year["limits"][0]["days"] == {"min": 365, "max": 365}
        leap_year = timed("owner", "GET", "/years/1903?starts=04-06")
        assert [total["days"] for total in leap_year["limits"]] == [{"min": 366, "max": 366}] * 200

        last_day = (date(2199, 12, 31) - START).days
        plan = [stay_in("FI", trips, last_day)] + [stay_in("FI", last_day, last_day)] * 900
        report = timed("owner", "POST", "/trips/check", {"stays": plan})
        assert report["fits"] and report["limits"][0]["peak"] == full_window

        if with_searches:
            check_largest_searches(trips, group)


def check_midnight_drives():
    """Every night she drives from Poland into the next date in Lithuania, and back, with no marks."""
    nights = 19_999 // 4
    requests = [post_crossing("arrival", "PL", 0, "08:00+02:00")]
    for night in range(nights):
        requests += [
            post_crossing("departure", "PL", night, "23:10+01:00"),
            post_crossing("arrival", "LT", night + 1, "00:10+02:00"),
            post_crossing("departure", "LT", night + 1, "00:40+02:00"),
            post_crossing("arrival", "PL", night, "23:40+01:00"),
        ]

    for i, group in enumerate([["PL"], ["PL", "LT"]] * 100):
        requests.append(put_limit(i, group, partial_days="neither"))

    with server("data-midnight"):
        send_all(requests)
        assert len(timed("owner", "GET", "/stays")["stays"]) == 1 + 2 * nights
        assert len(timed("owner", "GET", "/gaps")["gaps"]) == 1
        year = timed("accountant", "GET", "/years/1901")
        expected = [{"min": 0, "max": 0}, {"min": 365, "max": 365}] * 100
        totals = [(total["name"], total["days"]) for total in year["limits"]]
        assert totals == sorted((f"limit-{i}", days) for i, days in enumerate(expected))
        search_both_ways(nights, within=10)


# other_records.py tries more shapes of record, which would take this script past a minute.
if __name__ == "__main__":
    check_weekly_moves()
    check_midnight_drives()
    check_day_trips(stops=49, countries=ABROAD)  # the most countries on each date
    check_day_trips(stops=49, countries=ABROAD, with_times=True, with_searches=True)
