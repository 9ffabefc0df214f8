# Ad Trial Coach

An HTTP service that guides a search advertiser through rounds of an ad trial, allowing for purchases that arrive days after the click. Report each day's figures, and it says whether to keep running, wait, drop an ad or begin another round, and divides the next day's money. Your client gets a link that shows the winner or a tie, and why each ad was dropped.

    stet build && tmp/main

That serves http://127.0.0.1:8080 and keeps its data in data/. `HOST`, `PORT` and `DATA` change those, and `HOSTS` lists the names that it answers to.

**Set `JOIN_CODE` before going public.** Without it, anyone can sign up. With it, `POST /join` needs exactly that text in `code`, while logging in and clients' links need none. Make it long and random, since wrong guesses aren't limited. An empty `JOIN_CODE` stops the service from starting. Give it only to people you trust: members are trusted not to fill the memory, and once it's full, everyone's reports get 507.

## A short trial

Sign up, and use the `token` that comes back as `$TOKEN`:

    curl 127.0.0.1:8080/join --json '{"name": "ann", "password": "a long password"}'

Open a trial, and use its `id` as `$ID`. The reply's `plan` has the first day's cents for each ad.

    curl 127.0.0.1:8080/trials -H "Authorization: Bearer $TOKEN" --json '{
      "name": "Winter boots", "ads": ["Free returns", "20% off"], "starts": "2027-01-01",
      "budget_cents": 10001, "daily_cents": 10001, "window_days": 3}'

Report the day. “20% off” leads, but the decision is `wait`, since the clicks are too recent to judge.

    curl 127.0.0.1:8080/trials/$ID/reports -H "Authorization: Bearer $TOKEN" --json '{"through": "2027-01-01", "rows": [
      {"ad": "Free returns", "click_date": "2027-01-01", "spend_cents": 5001, "clicks": 98, "purchases": 0},
      {"ad": "20% off", "click_date": "2027-01-01", "spend_cents": 5000, "clicks": 104, "purchases": 3}]}'

When purchases come in later, send that click date's row again, with its new totals. Now “Free returns” wins.

    curl 127.0.0.1:8080/trials/$ID/reports -H "Authorization: Bearer $TOKEN" --json '{"through": "2027-01-04", "rows": [
      {"ad": "Free returns", "click_date": "2027-01-01", "spend_cents": 5001, "clicks": 98, "purchases": 17}]}'

Make the client's link. Its `path` opens in a browser, with no account.

    curl -X POST 127.0.0.1:8080/trials/$ID/client-link -H "Authorization: Bearer $TOKEN"

## Starting from the delay that you know

A trial that learns the delay from nothing has to pause until its first days' window ends. If the ad account already shows how long buyers take, open the trial with `past_delays`: how many earlier purchases came that many days after their click.

    "past_delays": [{"days": 0, "purchases": 40}, {"days": 3, "purchases": 9}]

Each `days` is 0 to 90 and appears once, and the purchases total at least 20.

- **Take past delays from clicks whose window has ended.** Recent clicks have only shown their quick buyers.
- **Give a range of days as its last.** If the account says 7 to 13 days, send 13.

`GET /trials/:id/delays` gives a trial's own delays in the same form, for the next one. With past delays or without, a trial that's `waiting` has `wait_ends`: if no figures change, a report through that date ends the wait.

## Pulling an ad that can't run

An ad that the platform rejected keeps its share of every plan, and forces a tie. To take it out, name it in a report, beside the usual rows:

    "pulled": ["20% off"]

It gets no more money, and the coach decides among the rest. The client's page lists it under "Pulled", as your choice and not the trial's finding. To put it back, correct that date with `"pulled": []`, or withdraw the date. A correction without `pulled` keeps the list.

**A pull has to leave at least two ads,** since a winner has to clearly beat its last rival. So pull a rejected ad early, before it's one of the last two.

## Routes

| Route | What it does |
|-|-|
| `POST /join`, `POST /login`, `POST /logout`, `DELETE /me` | Accounts. Joining needs a `code` too, if `JOIN_CODE` is set |
| `POST /trials` | Opens a trial. `window_days` is the ad account's conversion window (30 if left out), and `utc_offset_minutes` is its time zone (0). `past_delays` is optional |
| `GET /trials`, `DELETE /trials/:id` | Lists your trials, or deletes one |
| `GET /trials/:id` | The round, the money, the latest decision with the learned delay, when a wait ends, and the next day's plan |
| `POST /trials/:id/reports` | Takes running totals by click date, as they stood at the end of `through`, and answers as the route above. **Send every row that has changed:** one that's left out is taken to have had no more purchases. Each ad that the plan gave money needs a row on every date from the plan's through `through`, with zeros where it didn't run. `pulled` is optional |
| `DELETE /trials/:id/reports/:date` | Withdraws the latest date's report with its corrections, as after a mistyped `through`, and answers as `GET /trials/:id` does. It goes back one step only |
| `GET /trials/:id/decisions` | Each report's decision, with the ads that it `dropped` and `pulled` |
| `GET /trials/:id/results` | What the client sees, as JSON, with the dates behind each elimination, whether it's `in_doubt`, and the ads that were `pulled` |
| `GET /trials/:id/delays` | The trial's own purchases from closed days, by delay, as `past_delays` |
| `POST` or `DELETE /trials/:id/client-link` | Makes a link in place of any earlier one, or withdraws it |
| `GET /client/:token` | The client's page |

## How it decides

- **The delay.** It's learned from the *closed* days, whose window has ended. A click is judged once it's old enough for 9 in 10 of their purchases to have come, and for 3 in 4 of each ad's own, both on closed days and on all days so far. The coach waits at least the whole window until closed days have 20 purchases, and while an ad has run only on days that haven't closed.
- **Past delays.** In those two situations, a trial with past delays instead waits long enough for 9 in 10 of them, and its decision's `delay` has `from_past`. An ad that has run only on unclosed days and has no purchase can't be dropped. It keeps its share and doesn't hold up the next round, but a tie waits for it. The client is told when a drop or a tie drew on past delays, and when later figures put such a drop in doubt.
- **Rounds.** The budget is spread over as many rounds as it takes to halve the ads down to one, which is four for twelve. Survivors share each day's money equally. After a round the ads pause until its clicks can be judged.
- **Comparing.** Two ads' purchases are weighed against their spending, day by day. The evidence is how many times likelier the figures are if the rival is better than if the two are equal.
- **Dropping.** On any day, an ad is *clearly worse* at evidence of 20 times the number of its rivals. As a new round begins, ads that are *trailing* at evidence of 3 are cut too, down to half the field and never below two.
- **The end.** The last ad left wins. If a round leaves less than a day's money, or the year is up, the survivors tie, once every click that the budget paid for can be judged.

## Limits

- **Slow buyers can be missed.** The wait may leave out 1 in 10 purchases overall, and 1 in 4 of one ad's. At 50 purchases a day, an equal ad with 18% slow buyers loses. An ad whose slow buyers haven't shown on any day yet is also judged too soon.
- **With past delays, an ad with a few quick buyers and many slow ones can be dropped too soon.** Its first purchase lets it be judged by how long earlier buyers took. Later figures can put the drop in doubt, but the ad stays out.
- **A finished trial takes no later report that could show it.** So a drop that's not `in_doubt` may still have come too soon, above all one that ended the trial.
- **Refunds can shorten the wait.** Totals don't say which purchase was refunded, so it's taken to be the latest. Many refunds can erase the slow buyers.
- **Each purchase counts as a separate buyer,** so eight purchases from one click can win a trial. Have the ad account count one for each click.

## What's proved, and what's tested

Proved, for every call that returns:
- **Reports.** A report is accepted exactly when its rows name the trial's ads and days, and it meets the rules for reports and for `pulled` in NOTES.md. Each of its rows is then recorded, and every other figure is left as it was. No report moves a trial past one of its 366 days without a row for each ad that the plan gave money. A refused report leaves the trial as it was, and no report changes another date's decision. When a date ends in a time zone, and the message that names a missing row, are only tested.
- **Withdrawals.** A new date can be withdrawn after any number of corrections, and that leaves the trial exactly as it was before that date, except that the date before can't be withdrawn. Only the latest date can be withdrawn, and a correction never makes a date withdrawable again. A refused withdrawal changes nothing. Which refusal is sent, and that reports stored by an earlier version can't be withdrawn, are only tested.
- **The delay.** A new purchase is dated as late as it could have come, within the window if it could have come within it, and at most 90 days. The others keep their dates, and so do any that a report took away and its correction puts back. The waiting time meets the conditions above, and a day less wouldn't. `from_past` is true exactly when past delays stood in. On the same figures they never lengthen the wait, and don't affect it when `from_past` is false. They never count as settled purchases. That doesn't prove it long enough for an ad's real buyers, which is only tested, on ads whose buyers are the same every day, in trials without past delays. Which purchases a refund takes back, the median that's shown, and the delays that a trial gives for the next one are only tested.
- **Comparing.** An elimination cites, once each, exactly the days that were at least the waiting time old and on which both ads spent money. Its totals and its evidence come from those days' figures alone, as they stood then. The formula for the evidence is only tested.
- **Dropping.** *Clearly worse* and *trailing* each have the evidence given above. A trailing ad only goes once its round is over and the round's paid clicks can be judged, and never takes the field below half or below two. No ad without a purchase is dropped before it has run on a closed day. No ad is kept that's clearly worse than another survivor, unless it's such an ad in a trial with past delays. Which ad goes first, that its rival was still in, and that every trailing ad that could be cut is cut, are only tested.
- **Pulling.** A date pulls exactly the ads that its report names, and a correction with no list keeps those that it had. At least two ads are left, and the rules for dropping, waiting and ties apply among them. A pulled ad gets no money and stays out, and no ad is dropped for losing to it on that date or later, unless the report that pulled it is corrected or withdrawn. The order of the lists, and a decision's `pulled` and `action` in a reply, are only tested.
- **Waiting and ties.** A new round waits for the last one's paid clicks. A tie waits for every paid click, and with past delays for any survivor that has run only on unclosed days and has no purchase. It only comes when the year is up or less than a day's money is left. The coach only waits while one of those clicks is too recent, or for such a survivor. A report with no rows through `wait_ends` ends the wait, whichever ads it pulls. One through an earlier new date, without `pulled`, leaves the trial waiting with the same `wait_ends`, unless it brings a winner. A round's length is only tested.
- **Money.** A plan's allocations are never negative, and add up exactly to its total. While a round runs, that's the daily amount or what's left of the budget after the recorded spending, whichever is less. Otherwise it's 0. A dropped ad gets no money and stays out, unless the report that dropped it is corrected or withdrawn. Some ad always survives.
- **The client's result.** It names a winner exactly when one ad is left. It names that ad, and the last one dropped was clearly worse than it. Every ad is listed once, as still in, dropped or pulled. A dropped one has its own rival, grounds, dates and totals, and a pulled one has its date. The sentences that give the reasons and speak of pulls, including a tie's figures and its warning when they mislead, whether a drop is in doubt, and the page that shows them are only tested.
- **Access.** No route changes another member's trial. A stored trial is only opened for its owner, or for its link's token, and other members' trials make no difference to looking one up by its id, or to the refusal. That trusts sign-in and the store. That the list of trials and the client's page give nothing else away, and that a link ends when it's withdrawn, are only tested.
- **Joining.** Only `POST /join` makes accounts, and only once the check of the join code has passed. With a code, that check passes for exactly that text. Reading the setting and the request's `code`, and that the code isn't logged or sent back, are only tested.

Checked on every write: a trial keeps its terms and its decisions, unless the latest is corrected or withdrawn, and a member has at most 200 trials.

Also only tested: that each route saves and sends what the proved code worked out, the checks on a trial's terms, crashes, and simultaneous reports and withdrawals. Random whole trials, with past delays and without, which mix skipped days, corrections, refunds, pulls, overspending and days without spending, are compared after every report with a plain model of the coach, and with the same trial without its typos. Random runs of reports, pulls, corrections and withdrawals are compared, through the routes, with a trial that was never sent the withdrawn dates. Last, there's how well the method picks. That is tried on 200 simulated trials for each case, with twelve ads and about 500 purchases in all. An ad twice as good as the rest won 189 and was never dropped. One that was a quarter better never won, and was dropped in 20. Twelve equal ads always tied. With true past delays and a window of 21 days, the ad that was twice as good won 191, in 47 days on average in place of 54. If its buyers took 12 days longer than the past's, it was dropped in 3, and without past delays in none.
