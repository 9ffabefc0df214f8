# Ad Trial Coach

An HTTP service that guides a search advertiser through rounds of an ad trial, allowing for purchases that arrive days after the click. Report each day's figures, and it says whether to keep running, wait, drop an ad or begin another round, and divides the next day's money. Your client gets a link that shows the winner or a tie, and why each ad was dropped.

    stet build && tmp/main

That serves http://127.0.0.1:8080 and keeps its data in data/. `HOST`, `PORT` and `DATA` change those, and `HOSTS` lists the names that it answers to.

## A short trial

Sign up, and use the `token` that comes back as `$TOKEN`:

    curl 127.0.0.1:8080/join --json '{"name": "ann", "password": "a long password"}'

Open a trial, and use its `id` as `$ID`. The reply's `plan` has the first day's cents for each ad.

    curl 127.0.0.1:8080/trials -H "Authorization: Bearer $TOKEN" --json '{
      "name": "Winter boots", "ads": ["Free returns", "20% off"], "starts": "2027-01-01",
      "budget_cents": 10001, "daily_cents": 10001, "window_days": 3}'

Report the day. “20% off” leads, but the decision is `wait`, since the clicks are too recent to judge.

    curl 127.0.0.1:8080/trials/$ID/reports -H "Authorization: Bearer $TOKEN" --json '{"through": "2027-01-01", "rows": [
      {"ad": "Free returns", "click_date": "2027-01-01", "spend_cents": 5001, "clicks": 98, "purchases": 0},
      {"ad": "20% off", "click_date": "2027-01-01", "spend_cents": 5000, "clicks": 104, "purchases": 3}]}'

When purchases come in later, send that click date's row again, with its new totals. Now “Free returns” wins.

    curl 127.0.0.1:8080/trials/$ID/reports -H "Authorization: Bearer $TOKEN" --json '{"through": "2027-01-04", "rows": [
      {"ad": "Free returns", "click_date": "2027-01-01", "spend_cents": 5001, "clicks": 98, "purchases": 17}]}'

Make the client's link. Its `path` opens in a browser, with no account.

    curl -X POST 127.0.0.1:8080/trials/$ID/client-link -H "Authorization: Bearer $TOKEN"

## Routes

| Route | What it does |
|-|-|
| `POST /join`, `POST /login`, `POST /logout`, `DELETE /me` | Accounts |
| `POST /trials` | Opens a trial. `window_days` is the ad account's conversion window (30 if left out), and `utc_offset_minutes` is its time zone (0) |
| `GET /trials`, `DELETE /trials/:id` | Lists your trials, or deletes one |
| `GET /trials/:id` | The round, the money, the latest decision with the learned delay, and the next day's plan |
| `POST /trials/:id/reports` | Takes running totals by click date, as they stood at the end of `through`, and answers as the route above. **Send every row that has changed:** one that's left out is taken to have had no more purchases |
| `GET /trials/:id/decisions` | Each report's decision |
| `GET /trials/:id/results` | What the client sees, as JSON, with the dates behind each elimination |
| `POST` or `DELETE /trials/:id/client-link` | Makes a link in place of any earlier one, or withdraws it |
| `GET /client/:token` | The client's page |

## How it decides

- **The delay.** A click is judged once it's old enough for 9 in 10 purchases to have come, going by the days whose window has closed, and for 3 in 4 of each ad's own so far. Until closed days have 20 purchases, it waits at least the whole window.
- **Rounds.** The budget is spread over as many rounds as it takes to halve the ads down to one, which is four for twelve. Survivors share each day's money equally. After a round the ads pause until its clicks can be judged.
- **Comparing.** Two ads' purchases are weighed against their spending, day by day. The evidence is how many times likelier the figures are if the rival is better than if the two are equal.
- **Dropping.** On any day, an ad is *clearly worse* at evidence of 20 times the number of its rivals. As a new round begins, ads that are *trailing* at evidence of 3 are cut too, down to half the field and never below two.
- **The end.** The last ad left wins. If the money runs out first, the survivors tie, once every click that the budget paid for can be judged.

## What's proved, and what's tested

Proved, for every call that returns:
- Every day cited in an elimination was at least the waiting time old, and both ads spent money on it. That its totals and evidence are worked out from just those days is only tested.
- The waiting time meets the three conditions above, for the recorded delays. Dating a purchase from the reports, and that the wait is no longer than it need be, are only tested.
- A plan's allocations are never negative, and add up exactly to its total. While a round runs, that's the daily amount or what's left of the budget after the recorded spending, whichever is less. Otherwise it's 0. Recording a report's spending is only tested.
- A dropped ad gets no money and stays out, unless the report that dropped it is corrected. Some ad always survives, and the last rival only goes as clearly worse. The thresholds for that are only tested.
- A refused report leaves the trial as it was, and no report changes another date's decision.
- A stored trial is only opened for its owner, or for its link's token. That trusts sign-in and the store.

Checked on every write: members change only their own trials.

Only tested: the length and timing of rounds, the wording, the checks on input, crashes and simultaneous reports, and how well the method picks. That last is tried on 200 simulated trials for each case, with twelve ads and about 500 purchases in all. An ad twice as good as the rest won 190 and was never dropped. One that was a quarter better never won, and was dropped in 20. Twelve equal ads always tied.
