# Notes

## Open questions about the spec
- **What makes one ad better?** Taken to be more purchases for the money, and not for each click.
- **How sure must a drop be?** A small budget seldom settles twelve ads. So the end of a round may cut an ad on weaker evidence, and its reason says so. The last rival only goes on clear evidence.
- **Does waiting cost money?** Taken to be no: between rounds every ad is paused, and the plan is all zeros.
- **What if the ad platform spends more than was planned?** The report is accepted, since the money is gone. The excess is shown, and nothing is planned past the budget.

## Rules that must always hold
1. No ad is dropped on the strength of clicks too recent to judge.
2. A day's allocations add up exactly, in cents, and never exceed what's left of the budget.
3. Two ads are compared only over days on which both ran.
4. A dropped ad gets no more money, and some ad always survives.
5. A winner is named only when its last rival was clearly worse. Otherwise the client is told it's a tie.
6. A refused report changes nothing, and no report rewrites an earlier day's decision.
7. Only I can see or change my trials. My client's link shows that one trial, until I withdraw it.
