# Notes

## Open questions about the spec
- **Should guesses at the join code be limited?** Taken to be no, since every wrong code is to get 403. So the code has to be too long to guess.

## Rules that must always hold
1. No ad is dropped on the strength of clicks too recent to judge.
2. A day's allocations add up exactly, in cents, and never exceed what's left of the budget.
3. Two ads are compared only over days on which both ran.
4. A dropped ad gets no more money, unless the report that dropped it is corrected or withdrawn, and some ad always survives.
5. A winner is named only when its last rival was clearly worse. Otherwise the client is told it's a tie.
6. A refused report changes nothing, and no report rewrites an earlier day's decision.
7. Only I can see or change my trials. My client's link shows that one trial, until I withdraw it.
8. While the plan gives an ad money, no day passes without my saying what it spent.
9. A withdrawn report leaves no mark on any later decision or plan.
10. With a join code set, nobody gets an account without it.

## Other rules
- An ad ran on a day if it spent money on it. Free clicks aren't compared.
- A date can be reported once it has ended at the trial's UTC offset, which doesn't follow daylight saving.
- A report for a new date needs a row for each ad that the plan gave money, on every date from the plan's through `through`, with zeros where it didn't run. Otherwise it gets 400, naming the earliest missing date and the first ad that lacks it. Dates past the trial's 366 days need no rows. Rows for other ads and dates are accepted, and count against the budget.
- A row may have more purchases than clicks, but none without a click. A report can't have two rows for one ad and date.
- A second report for the latest date corrects it, and that date's decision is made afresh, even if it dropped an ad or finished the trial. The first report's rows stand unless they're sent again. An earlier date gets 409, and so does a later one once the trial has finished.
- The latest date's report can be withdrawn, with all its corrections, even if it dropped an ad or finished the trial. The trial is then as if that date had never been reported, so the date before can be corrected again. The client's link is left as it is.
- Withdrawal goes back one step only. A date gets 409 if it has no report, if a later date's accepted report has ever followed it, or if it was first reported before the service had withdrawals. A withdrawn date that's reported again starts afresh. Anything but a real date, as YYYY-MM-DD, gets 400. A refusal changes nothing.
- A report may cover several days. A purchase is then dated as late as it could have come, within the window if it could have come within it. A plan covers only the day after the latest report.
- A lower purchase total takes back the latest purchases first. A purchase after the window still counts, and its delay is recorded as 90 days at most.
- Purchases that a typo took away keep their dates if that date's report is corrected. If they only come back in a later date's report, they count as new.
- Odd cents go to the survivors that are listed first.
- A round lasts a fixed number of days, or until the budget is gone. Unspent money goes to later rounds, and pays for extra ones while a full day's is left.
- Clicks after a round's last day don't hold up the next round. Those that the budget paid for do hold up a tie.
- An ad that never ran beside another on a day that's judged can't be dropped, so it ends in a tie that says so.
- A tied ad's reason adds that its totals mislead if, taken as a single day's figures, they'd make either of the two ads clearly worse with that many survivors.
- A trial's terms can't be changed. It has 2 to 32 ads, which may run for 366 days from its start. A member has at most 200 trials.
- Amounts have no currency. A client's link is shown once, and ends with its trial or its owner's account.
- With `JOIN_CODE` set, a missing, wrong or unreadable `code` gets 403, whether or not the name is taken. Case and spaces count. The code is never logged or sent back. Without the setting, `code` is ignored.

### Settled by the owner
- **What makes one ad better?** More purchases for the money, and not for each click.
- **How sure must a drop be?** A small budget seldom settles twelve ads. So the end of a round may cut an ad without clear evidence, and its reason says so. The last rival only goes on clear evidence.
- **Does waiting cost money?** No. Between rounds every ad is paused, and the plan is all zeros.
- **What if the ad platform spends more than was planned?** The report is accepted, since the money is gone. The excess is shown, and nothing is planned past the budget.
- **When did a purchase come, if reports were skipped and its window had closed?** As late as it could have, since an earlier guess can get an ad dropped too soon. After a long gap, a few such purchases can make the coach wait up to 90 days.
- **How many slow buyers may be missed?** 1 in 10 overall, and 1 in 4 of one ad's. The coach doesn't always wait out the window.
- **Which purchase was refunded?** The latest, since totals don't say.
- **Can the recorded rows be listed?** No.
- **What of an ad that can't be compared?** It stays in. One that the platform rejected keeps its share of each plan and forces a tie. So does a poor one whose only rival was dropped first.
- **Is part of a day's money worth a round?** No. So 199.00 at 100.00 a day ends after one round, with 99.00 unspent.
- **May a cut settle the trial?** Yes. It lowers the bar for the last rival, which can then be clearly worse on the same day, at lower odds than the ad that was cut.
- **Is each purchase a separate buyer?** Yes.
