#!/usr/bin/env python3
"""Sends the built server the largest report, reads it all back after a kill, and withdraws it.

Then it does the longest wait, in a trial with the most past delays, and the largest pull. Last, it
takes away every purchase of a year and puts them back, while a replaced plan is owed rows.
"""
import datetime
import json
import os
import subprocess
import urllib.error
import urllib.request

ADS, DAYS = 32, 366
MOST_CENTS, MOST_CLICKS = 100_000_000_000, 1_000_000_000
headers = {"content-type": "application/json"}


def start():
    server = subprocess.Popen([os.environ["PROGRAM"]], stdout=subprocess.PIPE)
    assert server.stdout.readline(), "the server didn't start"
    return server


def fetch(path, body=None, method=None):
    data = None if body is None else json.dumps(body).encode()
    request = urllib.request.Request(os.environ["URL"] + path, data, headers, method=method)
    with urllib.request.urlopen(request, timeout=60) as response:
        return response.read().decode()


def call(path, body=None, method=None):
    return json.loads(fetch(path, body, method))


def date(day):
    return str(datetime.date(2020, 1, 1) + datetime.timedelta(day))


ads = [f"ad {number}".ljust(200, ".") for number in range(ADS)]
terms = dict(name="Largest", ads=ads, starts=date(0), window_days=90,
             budget_cents=MOST_CENTS, daily_cents=MOST_CENTS)

# Only the first ad sells nothing.
rows = [
    dict(ad=ad, click_date=date(day), spend_cents=MOST_CENTS, clicks=MOST_CLICKS,
         purchases=0 if ad == ads[0] else MOST_CLICKS)
    for ad in ads
    for day in range(DAYS)
]

server = start()
try:
    token = call("/join", dict(name="ann", password="a long password"))["token"]
    headers["authorization"] = "Bearer " + token
    path = "/trials/" + call("/trials", terms)["id"]

    # The largest report then changes every row, so that there's the most to put back.
    cheap = [dict(row, spend_cents=1, purchases=0) for row in rows]
    before = call(path + "/reports", dict(through=date(DAYS - 1), rows=cheap))
    trial = call(path + "/reports", dict(through=date(DAYS + 90), rows=rows))
    assert trial["spent_cents"] == ADS * DAYS * MOST_CENTS
    link = call(path + "/client-link", {})["path"]

    server.kill()
    server.wait()
    server = start()

    assert call(path) == trial
    assert call("/trials")["trials"][0]["status"] == "finished"
    assert call(path + "/decisions")["decisions"][1]["dropped"] == ads[:1]
    assert len(call(path + "/results")["eliminations"][0]["compared_dates"]) == DAYS
    assert "31 ads are tied" in fetch(link)

    assert call(path + "/reports/" + date(DAYS + 90), method="DELETE") == before
    assert "no result yet" in fetch(link)

    # With the longest list of past delays, the first ad is spared until the year's last day closes.
    past = [dict(days=days, purchases=MOST_CLICKS) for days in range(91)]
    path = "/trials/" + call("/trials", dict(terms, past_delays=past))["id"]
    late = [dict(row, spend_cents=0) if row["ad"] == ads[0] else row for row in rows]
    late[DAYS - 1] = rows[DAYS - 1]
    trial = call(path + "/reports", dict(through=date(DAYS - 1), rows=late))
    assert trial["terms"]["past_delays"] == past and trial["decision"]["delay"]["from_past"]
    assert trial["wait_ends"] == date(DAYS + 89)
    trial = call(path + "/reports", dict(through=trial["wait_ends"], rows=[]))
    assert trial["decision"]["dropped"] == ads[:1] and trial["wait_ends"] is None
    delays = call(path + "/delays")["past_delays"]
    assert [each["days"] for each in delays] == list(range(91))
    assert sum(each["purchases"] for each in delays) == (ADS - 1) * DAYS * MOST_CLICKS

    # The largest report pulls all but two ads, and the first of those is then dropped.
    path = "/trials/" + call("/trials", terms)["id"]
    trial = call(path + "/reports", dict(through=date(DAYS + 90), rows=rows, pulled=ads[:1:-1]))
    assert trial["decision"]["pulled"] == ads[2:] and trial["decision"]["dropped"] == ads[:1]
    assert [each["ad"] for each in call(path + "/results")["pulled"]] == ads[2:]
    assert fetch(call(path + "/client-link", {})["path"]).count("<li>") == ADS - 2

    # The second report's plan is for every ad, and its correction leaves two.
    path = "/trials/" + call("/trials", dict(terms, window_days=0, daily_cents=3200))["id"]
    sold = [dict(row, spend_cents=1, purchases=MOST_CLICKS) for row in rows]
    first = [row for row in sold if row["click_date"] < date(DAYS - 2)]
    call(path + "/reports", dict(through=date(DAYS - 3), rows=first))
    delays = call(path + "/delays")
    call(path + "/reports", dict(through=date(DAYS - 2),
                                 rows=[row for row in cheap if row["click_date"] < date(DAYS - 1)]))
    call(path + "/reports", dict(through=date(DAYS - 2), rows=[], pulled=ads[2:]))
    zeros = [dict(row, spend_cents=0) for row in cheap if row["click_date"] == date(DAYS - 1)]
    try:
        call(path + "/reports", dict(through=date(DAYS - 1), rows=first + zeros[:-1]))
        raise AssertionError("a replaced plan's row wasn't asked for")
    except urllib.error.HTTPError as refusal:
        assert refusal.code == 400 and ads[-1] in json.load(refusal)["message"]
    call(path + "/reports", dict(through=date(DAYS - 1), rows=first + zeros))
    assert call(path + "/delays") == delays

    server.terminate()
    assert server.wait(20) == 0, "the server didn't stop cleanly"
finally:
    server.kill()
