# Notes

## Rules that must always hold
1. No ad is dropped on the strength of clicks too recent to judge. One without a purchase isn't dropped before it has run on a closed day.
2. A day's allocations add up exactly, in cents, and never exceed what's left of the budget.
3. Two ads are compared only over days on which both ran. No ad is cut for trailing a rival that it hasn't run beside since the round began.
4. A dropped or pulled ad gets no more money, unless the report that took it out is corrected or withdrawn. Some ad always survives.
5. No ad is dropped for losing to one that has been pulled by then.
6. A winner is named only when its last rival was clearly worse. Otherwise the client is told it's a tie.
7. The client sees every ad exactly once: still in, dropped or pulled.
8. A refused report changes nothing, a withdrawn one leaves no mark on any later decision or plan, and no report rewrites an earlier day's decision.
9. If any plan gave an ad money for a day, that day doesn't pass without my saying what it spent, unless I withdrew that plan's report.
10. Lowering a closed day's purchases and putting them back leaves their dates as they were.
11. On the same figures, past delays never lengthen `wait_days`, and don't affect it when `from_past` is false.
12. If no figures change, the wait is over once I've reported through `wait_ends`.
13. Only I can see or change my trials. My client's link shows that one trial, until I withdraw it.
14. With a join code set, nobody gets an account without it.

## Other rules
These are the ones that neither SPEC.md nor README.md gives.

### Terms and access
- A trial's name and its ads' names are 1 to 200 bytes, and not blank. `utc_offset_minutes` is -720 to 840, and doesn't follow daylight saving. Amounts have no currency.
- In `past_delays`, each `purchases` is 0 to a billion. A list that breaks any of its rules gets 400, as does a null. It comes back as sent, and a trial without one has no such field.
- A client's link is shown once, and ends with its trial or its owner's account.
- With `JOIN_CODE` set, a missing, wrong or unreadable `code` gets 403, whether or not the name is taken. Case and spaces count. Without the setting, `code` is ignored.

### Reports
- A date can be reported once it has ended at the trial's UTC offset. A date before the latest gets 409, and so does a later one once the trial has finished.
- A row's date is one of the trial's 366 days, and isn't after `through`. A row may have more purchases than clicks, but none without a click. A report can't have two rows for one ad and date.
- A new date's report that lacks a row for a plan gets 400, naming the earliest missing date and the first ad that lacks it. Dates past the 366 days need no rows. Rows for other ads and dates are accepted, and count against the budget.
- Spending more than was planned is accepted, since the money is gone. Any excess over the budget is shown.
- A date gets 409 for a withdrawal if it has no report, if a later date's accepted report has ever followed it, or if it was first reported before the service had withdrawals. Anything but a real date, as YYYY-MM-DD, gets 400. A withdrawn date that's reported again starts afresh.

### Pulls
- `pulled` names ads that were still in before its date, once each. Anything else gets 400, even a null. So a correction's list, which replaces that date's, may name an ad that the date's earlier report dropped.
- Pulled ads leave before the day's decision. The round keeps its dates and its number of entrants, and earlier eliminations stand, even if a pulled ad was their rival.
- A pull can replace a winner, or turn a tie into a win.
- A pull doesn't show in `dropped`, or make the action `drop`. A decision's `pulled` is in the trial's order. The results' `pulled` has each ad and its date, by date and then in the trial's order. Both are empty if nothing was pulled.

### Delays and waiting
- A purchase after the window still counts. After a long gap between reports, a few of them can make the coach wait up to 90 days.
- A closed day's purchases that were taken away come back earliest first, and only those beyond them are new. The day has to be closed as of the report that took them. A typo that's corrected on its own date leaves no mark.
- A past delay that's longer than the window counts as the window. Until closed days have 20 purchases, `usual_days` is the past delays' median. They never count in a comparison.
- Even a dropped or pulled ad that has run only on unclosed days makes the coach wait out the window, or use past delays. `from_past` is then true even if something else makes the wait longer.
- An ad that's spared for having no purchase counts as a rival, and takes a place in the next round. A purchase on any day ends that, even one that's too recent to judge, unless it's refunded. A tie doesn't wait for the first buyer of an ad that never ran, or of one that was dropped or pulled.
- `wait_ends` is the earliest new date that would end the wait, with no pull and only zeros for any rows that are due, though a winner may come sooner. It's null unless the trial is `waiting`. A report through a later date promises nothing: a day that closes in between can lengthen the wait, and the reply then has a new `wait_ends`.
- A trial's delays are as of its latest report, in rising `days` and with no zero counts. They're given as recorded, even if they're past the window, or too few or too many to open a trial with.

### Rounds and drops
- An ad ran on a day if it spent money on it, even one cent. Free clicks aren't compared.
- Odd cents go to the survivors that are listed first.
- A round lasts a fixed number of days, or until the budget is gone. Unspent money goes to later rounds, and pays for extra ones while a full day's is left.
- Clicks after a round's last day don't hold up the next round.
- An ad that hasn't run beside its strongest rival since the round began may be cut for a weaker one that it has run beside. The next round begins even if nobody can be cut.
- A cut lowers the bar for the ads that are left. So the last rival can be clearly worse on the same day, at lower odds than the ad that was cut.
- An ad that never ran beside another survivor on a day that's judged can't be dropped, even if it's a poor one whose only rival went first. It ends in a tie that says so.
- Doubt is weighed against the same rival, without any date whose spending has been corrected to nothing. If no date is left the evidence is exactly 1, so the drop isn't in doubt. Doubt changes neither the outcome nor the cited figures.

### What the client is told
- The reason for a cut says that it may have been bad luck, and so does a winner's summary.
- A tied ad's reason adds that its totals mislead if, taken as a single day's figures, they'd make either of the two ads clearly worse with that many survivors.
- If a decision had `from_past`, the reason for each ad that it dropped, and the summary of a tie that it declared, add "The wait for late buyers drew on earlier sales."
- The reason for a drop that's in doubt ends "Later figures have put this in doubt.", and the summary ends "An ad may have been dropped too soon."
- The page gives no figures for pulled ads, and says "Taken out by the advertiser, and not on the trial's evidence." A winner's summary then says "Every other ad that wasn't pulled" in place of "Every other ad".

### Trials that an earlier build stored
- They don't know of plans that were replaced, or of purchases that were taken from a closed day, before the service began to remember them.
