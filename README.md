# Ad Trial Coach

An HTTP service that guides a search advertiser through rounds of an ad trial, allowing for purchases that arrive days after the click. Report each day's figures, and it says whether to keep running, wait, drop an ad or begin another round, and divides the next day's money. Your client gets a link that shows the winner or a tie, and why each ad was dropped.

    stet build && tmp/main

That serves http://127.0.0.1:8080 and keeps its data in data/. `HOST`, `PORT` and `DATA` change those, and `HOSTS` lists the names that it answers to.

**Set `JOIN_CODE` before going public.** Without it, anyone can sign up. With it, `POST /join` needs exactly that text in `code`, while logging in and clients' links need none. Make it long and random, since wrong guesses aren't limited. An empty `JOIN_CODE` stops the service from starting. Give it only to people you trust: members are trusted not to fill the memory, and once it's full, everyone's reports get 507.

## A short trial

Sign up, and use the `token` that comes back as `$TOKEN`:

    curl 127.0.0.1:8080/join --json '{"name": "ann", "password": "a long password"}'

Open a trial, and use its `id` as `$ID`. The reply's `plan` has the first day's cents for each ad.

    curl 127.0.0.1:8080/trials -H "Authorization: Bearer $TOKEN" --json '{
      "name": "Winter boots", "ads": ["Free returns", "20% off"], "starts": "2027-01-01",
      "budget_cents": 10001, "daily_cents": 10001, "window_days": 3}'

Report the day. “20% off” leads, but the decision is `wait`, since the clicks are too recent to judge.

    curl 127.0.0.1:8080/trials/$ID/reports -H "Authorization: Bearer $TOKEN" --json '{"through": "2027-01-01", "rows": [
      {"ad": "Free returns", "click_date": "2027-01-01", "spend_cents": 5001, "clicks": 98, "purchases": 0},
      {"ad": "20% off", "click_date": "2027-01-01", "spend_cents": 5000, "clicks": 104, "purchases": 3}]}'

When purchases come in later, send that click date's row again, with its new totals. Now “Free returns” wins.

    curl 127.0.0.1:8080/trials/$ID/reports -H "Authorization: Bearer $TOKEN" --json '{"through": "2027-01-04", "rows": [
      {"ad": "Free returns", "click_date": "2027-01-01", "spend_cents": 5001, "clicks": 98, "purchases": 17}]}'

**If you've missed days, catch up in one report,** through your export's last whole day. The coach dates a purchase by the report that first shows it. Sent a day at a time, one export makes every purchase seem to come on the day of its click. The coach then stops waiting for late buyers, and an equal ad whose buyers are slower can lose "on clear evidence". It can't tell this from the reports.

**To correct the latest date, report it again.** Its decision is made afresh, even if it dropped an ad or finished the trial. The first report's rows stand unless you send them again.

Make the client's link. Its `path` opens in a browser, with no account.

    curl -X POST 127.0.0.1:8080/trials/$ID/client-link -H "Authorization: Bearer $TOKEN"

## Starting from the delay that you know

A trial that learns the delay from nothing has to pause until its first days' window ends. If the ad account already shows how long buyers take, open the trial with `past_delays`: how many earlier purchases came that many days after their click.

    "past_delays": [{"days": 0, "purchases": 40}, {"days": 3, "purchases": 9}]

Each `days` is 0 to 90 and appears once, and the purchases total at least 20.

- **Take past delays from clicks whose window has ended.** Recent clicks have only shown their quick buyers.
- **Give a range of days as its last.** If the account says 7 to 13 days, send 13.

`GET /trials/:id/delays` gives a trial's own delays in the same form, for the next one. With past delays or without, a trial that's `waiting` has `wait_ends`: if no figures change, and any rows that it needs are zeros, a report through that date ends the wait.

## Pulling an ad that can't run

An ad that the platform rejected keeps its share of every plan, and forces a tie. To take it out, name it in a report, beside the usual rows:

    "pulled": ["20% off"]

It gets no more money, and the coach decides among the rest. Any later clicks of its own still count towards the budget and the wait, as a dropped ad's do, and so can put off a tie. The client's page lists it under "Pulled", as your choice and not the trial's finding. To put it back, correct that date with `"pulled": []`, or withdraw the date. A correction without `pulled` keeps the list.

**A pull has to leave at least two ads,** since a winner has to clearly beat its last rival. So pull a rejected ad early, before it's one of the last two. After that neither has won, and you can stop spending.

## Routes

| Route | What it does |
|-|-|
| `POST /join`, `POST /login`, `POST /logout`, `DELETE /me` | Accounts. Joining needs a `code` too, if `JOIN_CODE` is set |
| `POST /trials` | Opens a trial. `window_days` is the ad account's conversion window (30 if left out), and `utc_offset_minutes` is its time zone (0). `past_delays` is optional |
| `GET /trials`, `DELETE /trials/:id` | Lists your trials, or deletes one |
| `GET /trials/:id` | The round, the money, the latest decision with the learned delay, when a wait ends, and the next day's plan |
| `POST /trials/:id/reports` | Takes running totals by click date, as they stood at the end of `through`, and answers as the route above. **Send every row that has changed:** one that's left out is taken to have had no more purchases. Each ad that the plan gave money needs a row on every date from the plan's through `through`, with zeros where it didn't run. That goes for a plan that a correction replaced too, even if the trial is now waiting. `pulled` is optional |
| `DELETE /trials/:id/reports/:date` | Withdraws the latest date's report with its corrections, as after a mistyped `through`, and answers as `GET /trials/:id` does. The trial is then as if that date had never been reported, even if it dropped an ad or finished the trial, so the date before can be corrected again. It goes back one step only |
| `GET /trials/:id/decisions` | Each report's decision, with the ads that it `dropped` and `pulled` |
| `GET /trials/:id/results` | What the client sees, as JSON, with the dates behind each elimination, whether it's `in_doubt`, and the ads that were `pulled` |
| `GET /trials/:id/delays` | The trial's own purchases from closed days, by delay, as `past_delays` |
| `POST` or `DELETE /trials/:id/client-link` | Makes a link in place of any earlier one, or withdraws it |
| `GET /client/:token` | The client's page |

## How it decides

- **The delay.** It's learned from the *closed* days, whose window has ended. A click is judged once it's old enough for 9 in 10 of their purchases to have come, and for 3 in 4 of each ad's own, both on closed days and on all days so far. The coach waits at least the whole window until closed days have 20 purchases, and while an ad has run only on days that haven't closed.
- **Past delays.** In those two situations, a trial with past delays instead waits long enough for 9 in 10 of them, and its decision's `delay` has `from_past`. An ad that has run only on unclosed days and has no purchase can't be dropped. It keeps its share and doesn't hold up the next round, but a tie waits for it. The client is told when a drop or a tie drew on past delays.
- **Rounds.** The budget is spread over as many rounds as it takes to halve the ads down to one, which is four for twelve. Survivors share each day's money equally. After a round the ads pause until its clicks can be judged.
- **Comparing.** Two ads' purchases are weighed against their spending, day by day. The evidence is how many times likelier the figures are if the rival is better than if the two are equal.
- **Dropping.** On any day, an ad is *clearly worse* at evidence of 20 times the number of its rivals. As a new round begins, ads that are *trailing* at evidence of 3 are cut too, down to half the field and never below two. That takes a compared day since the round began, so a round in which nothing ran cuts no ad.
- **Doubt.** Any drop is *in doubt* while later figures, such as a corrected typo, take its evidence below 1 on the dates that were compared. The client is told so, but the ad stays out.
- **The end.** The last ad left wins. If a round leaves less than a day's money, or the year is up, the survivors tie, once every click that the budget paid for can be judged.

## Limits

- **Slow buyers can be missed.** The wait may leave out 1 in 10 purchases overall, and 1 in 4 of one ad's. At 50 purchases a day, an equal ad with 18% slow buyers loses. An ad whose slow buyers haven't shown on any day yet is also judged too soon.
- **With past delays, an ad with a few quick buyers and many slow ones can be dropped too soon.** Its first purchase lets it be judged by how long earlier buyers took. Later figures can put the drop in doubt, but the ad stays out.
- **A finished trial takes no later report that could show it.** So a drop that's not `in_doubt` may still have come too soon, above all one that ended the trial. To send later figures, withdraw the trial's last date, and report through a later one. Include the withdrawn report's rows, as they now stand.
- **A withdrawn date's plans are forgotten.** If you ran one, send rows for its ads yourself. The coach may not ask for them, and would plan that money again.
- **Refunds can shorten the wait.** Totals don't say which purchase was refunded, so it's taken to be the latest. Many refunds can erase the slow buyers. After a refund on a closed day, a new buyer there is taken for that purchase coming back, and gets its date.
- **Each purchase counts as a separate buyer,** so eight purchases from one click can win a trial. Have the ad account count one for each click.
- **A trial has 2 to 32 ads, which may run for 366 days.** Its terms can't be changed, and its recorded rows can't be listed. A member has at most 200 trials.
- **A password can't be changed or reset.** If you forget it, your trials are out of reach once your sessions end.

## What's proved, and what's tested

The rules below are proved. Four gaps apply to them all:
- **A click is "old enough" once it's as old as the learned wait.** It isn't proved that an ad's real buyers have come by then, and Limits has cases where they haven't. That's only tested, without past delays, on ads whose buyers are the same every day.
- **The formula for the evidence is only tested.** Every drop and every winner rests on it.
- **Reading a request, saving the outcome and sending it are only tested.** That includes which refusal is sent, the order of lists, a decision's `action` and `pulled` in a reply, the client's page and the sentences on it.
- **It isn't proved that every request gets an answer,** and not a server error.

The rules:
- **Reports.** A report is accepted exactly when its rows name the trial's ads and days, and it meets the rules for reports and for `pulled` in NOTES.md. Its rows are then recorded, and no other figure changes. None of a trial's 366 days passes without a row for each ad that a plan gave money, even one that a correction replaced, unless that plan's report was withdrawn. A refused report changes nothing, and no report changes another date's decision. When a date ends in a time zone is only tested.
- **Withdrawals.** Only the latest date can be withdrawn, and a new date can be, however often it was corrected. The trial is then exactly as it was before that date, except that the date before can't be withdrawn, even if you correct it. A refused withdrawal changes nothing. That reports stored before the service had withdrawals can't be withdrawn is only tested.
- **Dating purchases.** A new purchase is dated as late as it could have come, and at most 90 days after its click. If it could have come within the window, it's dated within it. Earlier purchases keep their dates. Any that a report takes away from an earlier date's report keep theirs for its correction, and for later reports exactly if their day is closed, unless they're dated at 90 days, as a new one would be. That's proved of one report at a time. That a whole run of lower and higher totals leaves a closed day's dates as they were, and which purchases a refund takes back, are only tested.
- **The wait.** It's the shortest that meets the conditions under "How it decides". `from_past` is true exactly when past delays stood in for the window. On the same figures, past delays never lengthen the wait, and make no difference to it when `from_past` is false. They never count as the trial's own purchases. The usual delay that's shown, and the delays that a trial gives for the next one, are only tested.
- **Comparing.** A drop cites exactly the days that were old enough and on which both ads spent money, once each. Its totals and its evidence come from those days' figures alone, as they stood then. The figures that are shown for a tie, and whether a drop is in doubt, are only tested.
- **Dropping.** An ad only goes as *clearly worse* or *trailing* on the evidence given under "How it decides". A trailing ad only goes once its round is over and the round's paid clicks are old enough, and that leaves at least two ads and at least half of those that began the round. It has run beside that rival on a compared day since the round began. No ad without a purchase is dropped before it has run on a closed day. With past delays such an ad stays in, but no other is kept if it's clearly worse than another survivor. Which ad goes first, that its rival hadn't been dropped already, and that every trailing ad that could be cut is cut, are only tested.
- **Pulling.** A report pulls exactly the ads that it names, and a correction with no list keeps that date's. At least two ads are left, and the rules for dropping and ties apply among them, though the wait counts every ad's clicks. From that date on, no ad is dropped for losing to a pulled one, unless the pull is taken back.
- **Rounds and ties.** A *paid click* is one from a day that began with budget left. A new round waits until the last one's paid clicks are old enough. A tie only comes when the year is up or less than a day's money is left, and waits until every paid click is old enough. With past delays, it also waits for any survivor that has no purchase and has run only on unclosed days. The coach waits for nothing else. A round's length is only tested.
- **When a wait ends.** A report through `wait_ends` that changes no figure ends the wait, whichever ads it pulls. Such a report through an earlier new date, with no `pulled`, leaves `wait_ends` as it was, unless it brings a winner. A report with no rows changes no figure. That zeros for the new dates don't either is only tested.
- **Money.** A plan's amounts are never negative, and add up exactly to its total. While a round runs, the total is the daily amount or what's left of the budget after the reported spending, whichever is less. Otherwise it's 0. A dropped or pulled ad gets no money and stays out, unless the report that took it out is corrected or withdrawn. Some ad always survives.
- **The client's result.** It names a winner exactly when one ad is left, and the last ad dropped was clearly worse than that one. A pulled ad may have been better. Every ad is listed once, as still in, dropped or pulled. A dropped one has its own rival, grounds, dates and totals, and a pulled one has its date.
- **Access.** No route changes another member's trial. A trial is only opened for its owner, or for someone with its client link. Asking for another member's trial by its id is just like asking for one that doesn't exist. All this trusts sign-in and the store, and the code that makes and hashes a link's token, so it isn't proved that a link can't be guessed. That the list of trials and the client's page give nothing else away, and that a link ends when it's withdrawn, are only tested.
- **Joining.** Only `POST /join` makes accounts. With a join code, it only makes one for exactly that text. Reading `JOIN_CODE`, and that the code isn't logged or sent back, are only tested.

Checked on every write: a trial keeps its terms and its decisions, unless the latest is corrected or withdrawn, and a member has at most 200 trials.

Also only tested:
- **The checks on a trial's terms, crashes, and simultaneous reports and withdrawals.**
- **Whole trials.** Random ones, with past delays and without, mix skipped days, corrections, typos that are fixed late, replaced plans that ran, refunds, pulls, overspending and days without spending. After every report, each is compared with a plain model of the coach, and with the same trial without the typos that were corrected on their own dates. Others, with withdrawals, are compared through the routes with a trial that was never sent the withdrawn dates.
- **How well the method picks.** Each case has 200 simulated trials, with twelve ads, a window of 21 days and about 500 purchases in all.
  - An ad twice as good as the rest won 189, and was never dropped. With true past delays it won 191, in 48 days on average in place of 55.
  - If that ad's buyers took 12 days longer than the rest, it was dropped in 3 with past delays, and in none without.
  - An ad that was a quarter better never won, and was dropped in 20.
  - Twelve equal ads always tied.
