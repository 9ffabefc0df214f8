# Ad Trial Coach

Ad Trial Coach is an HTTP service for a search advertiser who has several ads, and a small client budget for finding the best one. People often buy days after they click, so an ad can look poor just because its buyers haven't come yet. The coach learns that delay, and only judges clicks that are old enough.

Each day you report what the ads spent and sold. The coach says whether to keep running, wait, drop an ad or begin another round, and divides the next day's money. Your client gets a link that shows the winner or a tie, and why each ad was dropped.

## Starting the service

    stet build && tmp/main

That serves http://127.0.0.1:8080 and keeps its data in data/. The variables `HOST`, `PORT` and `DATA` change those, and `HOSTS` lists the names that it answers to.

**Set `JOIN_CODE` before going public.** Without it, anyone can sign up. With it, `POST /join` needs exactly that text in `code`, while logging in and clients' links need none. Make it long and random, since wrong guesses aren't limited. An empty `JOIN_CODE` stops the service from starting. Give it only to people you trust: members are trusted not to fill the memory, and once it's full, everyone's reports get 507.

## Running a trial

This trial has two ads and one day's money. Run its commands in a second terminal, with `curl` 7.82 or later and `jq`. Each one prints just the parts of the reply that you act on.

**1. Sign up,** and keep the token that comes back.

```sh
TOKEN=$(curl -s 127.0.0.1:8080/join \
  --json '{"name": "ann", "password": "a long password"}' | jq -r .token)
AUTH="Authorization: Bearer $TOKEN"
```

**2. Open the trial,** and keep its id. `window_days` is the ad account's conversion window, which is how long after a click it still credits a purchase. The plan says how many cents to give each ad on the first day.

```sh
OPENED=$(curl -s 127.0.0.1:8080/trials -H "$AUTH" --json '{
  "name": "Winter boots", "ads": ["Free returns", "20% off"], "starts": "2027-01-01",
  "budget_cents": 10001, "daily_cents": 10001, "window_days": 3}')
TRIAL=127.0.0.1:8080/trials/$(echo "$OPENED" | jq -r .id)
echo "$OPENED" | jq -c '.plan.date, .plan.allocations'
```
```text
"2027-01-01"
[{"ad":"Free returns","cents":5001},{"ad":"20% off","cents":5000}]
```

**3. Report the day** once it has ended. Each row has an ad's totals so far, for the clicks that it got on one date.

```sh
curl -s $TRIAL/reports -H "$AUTH" --json '{"through": "2027-01-01", "rows": [
  {"ad": "Free returns", "click_date": "2027-01-01",
   "spend_cents": 5001, "clicks": 98, "purchases": 0},
  {"ad": "20% off", "click_date": "2027-01-01",
   "spend_cents": 5000, "clicks": 104, "purchases": 3}]}' |
  jq -c '{action: .decision.action, wait_ends}, .plan.allocations'
```
```text
{"action":"wait","wait_ends":"2027-01-04"}
[{"ad":"Free returns","cents":0},{"ad":"20% off","cents":0}]
```

“20% off” leads, but its clicks are too recent to judge, so pause both ads. If no figures change, a report through `wait_ends` ends the wait.

**4. Report late purchases** by sending their click date's row again, with its new totals.

```sh
curl -s $TRIAL/reports -H "$AUTH" --json '{"through": "2027-01-04", "rows": [
  {"ad": "Free returns", "click_date": "2027-01-01",
   "spend_cents": 5001, "clicks": 98, "purchases": 17}]}' |
  jq -c '.decision | {action, dropped}'
```
```text
{"action":"finish","dropped":["20% off"]}
```

**5. Read the result, and make the client's link.** The link is different each time, and opens in a browser with no account.

```sh
curl -s $TRIAL/results -H "$AUTH" | jq -r .summary
curl -s -X POST $TRIAL/client-link -H "$AUTH" | jq -r '"http://127.0.0.1:8080" + .path'
```
```text
“Free returns” wins. Every other ad was dropped on clear evidence.
http://127.0.0.1:8080/client/…
```

In a longer trial you report every day, and give each ad what the reply's plan says for the next day. The action is one of these:

| Action | What it means |
|-|-|
| `keep_running` | The round goes on. |
| `wait` | Every ad pauses until the clicks can be judged. |
| `drop` | The ads in `dropped` are out. Ads can also be dropped as a round begins, or as the trial finishes. |
| `begin_round` | The next round starts with this plan. |
| `finish` | The trial has a winner or a tie. |

### What a report needs

**Send every row that has changed.** The totals are as they stood at the end of `through`, and a row that's left out is taken to have had no more purchases.

**Send a row for each ad that a plan gave money,** on every date from the plan's through `through`, with zeros where it didn't run. That goes for a plan that a correction replaced too, even if the trial is now waiting.

**If you've missed days, catch up in one report,** through your export's last whole day. The coach dates a purchase by the report that first shows it. Sent a day at a time, one export makes every purchase seem to come on the day of its click. The coach then stops waiting for late buyers, and an equal ad whose buyers are slower can lose "on clear evidence". It can't tell this from the reports.

### Fixing a mistake

**To correct the latest date, report it again.** Its decision is made afresh, even if it dropped an ad or finished the trial. The first report's rows stand unless you send them again.

**To take the latest date back, withdraw it,** as after a mistyped `through`. `DELETE /trials/:id/reports/:date` removes that date's report and its corrections, even if it dropped an ad or finished the trial. The trial is then as if the date had never been reported, so the date before can be corrected again. This goes back one step only.

### Starting from the delay that you know

A trial that learns the delay from nothing has to pause until its first days' window ends. If the ad account already shows how long buyers take, open the trial with `past_delays`: how many earlier purchases came that many days after their click.

    "past_delays": [{"days": 0, "purchases": 40}, {"days": 3, "purchases": 9}]

Each `days` is 0 to 90 and appears once, and the purchases total at least 20.

- **Take past delays from clicks whose window has ended.** Recent clicks have only shown their quick buyers.
- **Give a range of days as its last.** If the account says 7 to 13 days, send 13.

`GET /trials/:id/delays` gives a trial's own delays in the same form, for the next one.

### Pulling an ad that can't run

An ad that the platform rejected keeps its share of every plan, and forces a tie. To take it out, name it in a report, beside the usual rows:

    "pulled": ["20% off"]

It gets no more money, and the coach decides among the rest. Any later clicks of its own still count towards the budget and the wait, as a dropped ad's do, and so can put off a tie. The client's page lists it under "Pulled", as your choice and not the trial's finding. To put it back, correct that date with `"pulled": []`, or withdraw the date. A correction without `pulled` keeps the list.

**A pull has to leave at least two ads,** since a winner has to clearly beat its last rival. So pull a rejected ad early, before it's one of the last two. After that neither has won, and you can stop spending.

## Routes

| Route | What it does |
|-|-|
| `POST /join`, `POST /login`, `POST /logout`, `DELETE /me` | These make an account, start and end a session, and delete the account. |
| `POST /trials` | Opens a trial. `window_days` is 30 if it's left out. `utc_offset_minutes` is the ad account's time zone, and is 0 if it's left out. `past_delays` is optional. |
| `GET /trials` | Lists each of your trials' `id`, `name` and `status`, which is `running`, `waiting` or `finished`. |
| `GET /trials/:id` | Gives the round, the money, the latest decision with the learned delay, when a wait ends, and the next day's plan. |
| `DELETE /trials/:id` | Deletes a trial. |
| `POST /trials/:id/reports` | Takes a report or a correction, and answers as `GET /trials/:id` does. |
| `DELETE /trials/:id/reports/:date` | Withdraws the latest date, and answers as `GET /trials/:id` does. |
| `GET /trials/:id/decisions` | Gives each date's decision, with the ads that it `dropped` and `pulled`. |
| `GET /trials/:id/results` | Gives what the client sees as JSON, with the dates behind each drop, whether it's `in_doubt`, and the ads that were `pulled`. |
| `GET /trials/:id/delays` | Gives the trial's own purchases from closed days, by delay, as `past_delays`. |
| `POST` or `DELETE /trials/:id/client-link` | Makes a link in place of any earlier one, or withdraws it. |
| `GET /client/:token` | Shows the client's page. |
| `GET /healthz` | Answers 200 while the service is up, and needs no account. |

## How it decides

- **Dating purchases.** A new purchase is dated as late as it could have come, within the window if it could have come within it, and at most 90 days after its click. Purchases that a report takes away keep their dates for a correction of that report. They do for later reports too, exactly if their day's window had ended.
- **The delay.** It's learned from the *closed* days, whose window has ended. A click is judged once it's old enough for 9 in 10 of their purchases to have come, and for 3 in 4 of each ad's own, both on closed days and on all days so far. The coach waits at least the whole window until closed days have 20 purchases, and while an ad has run only on days that haven't closed.
- **Past delays.** In those two situations, a trial with past delays instead waits long enough for 9 in 10 of them, and its decision's `delay` has `from_past`. An ad that has run only on unclosed days and has no purchase can't be dropped. It's *spared*: it keeps its share and doesn't hold up the next round, but a tie waits for it. The client is told when a drop or a tie drew on past delays.
- **Rounds.** The budget is spread over as many rounds as it takes to halve the ads down to one, which is four for twelve. Survivors share each day's money equally. After a round the ads pause until its clicks can be judged.
- **Comparing.** Two ads' purchases are weighed against their spending, day by day. The evidence is how many times likelier the figures are if the rival is better than if the two are equal.
- **Dropping.** On any day, an ad is *clearly worse* at evidence of 20 times the number of its rivals. As a new round begins, ads that are *trailing* at evidence of 3 are cut too, down to half the field and never below two. That takes a compared day since the round began, so a round in which nothing ran cuts no ad.
- **Doubt.** Any drop is *in doubt* while later figures, such as a corrected typo, take its evidence below 1 on the dates that were compared. The client is told so, but the ad stays out.
- **The end.** The last ad left wins, though a pulled ad may have been better. If a round leaves less than a day's money, or the year is up, the survivors tie, once every click that the budget paid for can be judged.

## Limits

- **Slow buyers can be missed.** The wait may leave out 1 in 10 purchases overall, and 1 in 4 of one ad's. At 50 purchases a day, an equal ad with 18% slow buyers loses. An ad whose slow buyers haven't shown on any day yet is also judged too soon.
- **With past delays, an ad with a few quick buyers and many slow ones can be dropped too soon.** Its first purchase lets it be judged by how long earlier buyers took. Later figures can put the drop in doubt, but the ad stays out.
- **A finished trial takes no later report that could show it.** So a drop that's not `in_doubt` may still have come too soon, above all one that ended the trial. To send later figures, withdraw the trial's last date, and report through a later one. Include the withdrawn report's rows, as they now stand.
- **A withdrawn date's plans are forgotten.** If you ran one, send rows for its ads yourself. The coach may not ask for them, and would plan that money again.
- **Refunds can shorten the wait.** Totals don't say which purchase was refunded, so it's taken to be the latest. Many refunds can erase the slow buyers. After a refund on a closed day, a new buyer there is taken for that purchase coming back, and gets its date.
- **Each purchase counts as a separate buyer,** so eight purchases from one click can win a trial. Have the ad account count one for each click.
- **A trial has 2 to 32 ads, which may run for 366 days.** Its terms can't be changed, and its recorded rows can't be listed. A member has at most 200 trials.
- **A password can't be changed or reset.** If you forget it, your trials are out of reach once your sessions end.

## What's proved

The compiler proves these rules for every trial and every report. They're about the coach's logic, and the next section says what they rest on. A click is *old enough* once it's as old as the learned wait, and it's *paid* if its day began with budget left.

- **Reports.** A report is accepted exactly when it meets the rules here and in NOTES.md. Its rows are recorded, and no other figure or date's decision changes. A refused report changes nothing. None of a trial's 366 days passes without a row for each ad that a plan gave money, unless that plan's report was withdrawn.
- **Withdrawals.** Only the latest date can be withdrawn, and a new date always can be. The trial is then as it was before that date, except that the date before can't be withdrawn. A refused withdrawal changes nothing.
- **Dating purchases.** Each report dates its new purchases as "How it decides" says, and leaves earlier ones' dates alone. It remembers those that it takes away as that section says too, apart from any that are dated at 90 days, as a new one would be.
- **The wait.** It's the shortest that meets the conditions under "How it decides". Past delays never lengthen it, only affect it when `from_past` says so, and never count as the trial's own purchases. A report through `wait_ends` that changes no figure ends the wait.
- **Comparing.** A drop cites exactly the days that were old enough and on which both ads spent money. Its totals and its evidence come from those days alone.
- **Dropping.** An ad only goes on the evidence and conditions under "How it decides". No ad without a purchase goes before it has run on a closed day. Apart from those, no ad is kept if it's clearly worse than another survivor.
- **Pulling.** A report pulls exactly the ads that it names, and leaves at least two. A correction with no list keeps that date's. No ad is dropped for losing to one that has been pulled by then.
- **Rounds and ties.** A cut or a new round waits until the last round is over and its paid clicks are old enough. A tie only comes when the year is up or less than a day's money is left. It waits for every paid click, and with past delays for any survivor that's being spared. The coach waits for nothing else.
- **Money.** A plan's amounts are never negative. While a round runs, they add up exactly to the daily amount or to what's left of the budget, whichever is less, and otherwise to 0. A dropped or pulled ad gets none, and some ad always survives.
- **The client's result.** It names a winner exactly when one ad is left, and the last ad dropped was clearly worse than that one. Every ad is listed once: still in, dropped with its own rival, dates and totals, or pulled with its date.
- **Access.** No route changes another member's trial. A trial is only read for its owner, or for someone with its client link. Asking for another member's trial is just like asking for one that doesn't exist.
- **Joining.** Only `POST /join` makes accounts, and with a join code it only does so for exactly that text.

Two more rules aren't proved, but are checked on every write. A trial keeps its terms and its decisions, unless the latest is corrected or withdrawn, and a member has at most 200 trials.

## What's only tested

These four gaps apply to every rule above:

- **It isn't proved that an ad's real buyers have come once its clicks are old enough,** and Limits has cases where they haven't. That's tested without past delays, on ads whose buyers are the same every day.
- **The formula for the evidence is only tested.** Every drop and every winner rests on it.
- **Reading a request, saving the outcome and sending it are only tested.** That includes the checks on a trial's terms, which refusal is sent, the order of lists, a reply's `action` and `pulled`, the client's page and its sentences, crashes, and simultaneous requests.
- **It isn't proved that every request gets an answer,** and not a server error.

These details aren't proved either:

- **Reports.** Tests show when a date ends in a time zone, and that a report stored before the service had withdrawals can't be withdrawn.
- **Dating purchases.** Tests show which purchases a refund takes back, and that a whole run of lower and higher totals leaves a closed day's dates as they were.
- **The wait.** Tests cover `usual_days` and the delays that a trial gives for the next one. They also show that zeros for new dates change no figure.
- **Drops and ties.** Tests show which ad goes first, that its rival hadn't been dropped already, and that every trailing ad that could be cut is cut. They also cover a round's length, whether a drop is in doubt, and the figures shown for a tie.
- **Access.** The proofs trust sign-in, the store, and the code that makes and hashes a link's token, so it isn't proved that a link can't be guessed. Tests show that the list of trials and the client's page give nothing else away, and that a withdrawn link ends. They also cover reading `JOIN_CODE`, and that it's never logged or sent back.

Random trials, full of skipped days, typos, refunds, pulls and overspending, are compared with a plain model of the coach after every report. Others are compared with a trial that was never sent their typos or their withdrawn dates.

How well the method picks is measured on 200 simulated trials for each case, with twelve ads, a window of 21 days and about 500 purchases in all:

- An ad twice as good as the rest won 189, and was never dropped. With true past delays it won 191, in 48 days on average in place of 55.
- If that ad's buyers took 12 days longer than the rest, it was dropped in 3 with past delays, and in none without.
- An ad that was a quarter better never won, and was dropped in 20.
- Twelve equal ads always tied.

## Changing the program

AGENTS.md says how the code and the tests are laid out, and NOTES.md has the rules that this page leaves out.
