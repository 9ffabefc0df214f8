// Puts the coach's findings in words for the client.
import ./compare { Comparison, Totals }
import ./drops { Elimination }
import ./terms { Name }

pub fn why_dropped(
  names: [Name],
  elimination: Elimination,
  from_past: Bool,
  in_doubt: Bool,
) -> Text {
  comparison = elimination.comparison
  rival = names[comparison.rival]
  verdict = match elimination.grounds {
    :clearly_worse => "Clearly worse than “{rival}”."
    :trailing => "Cut at the end of a round for trailing “{rival}”. That may have been bad luck."
  }

  odds = "That's {times(comparison.evidence)} times likelier if “{rival}” is better"
  "{verdict} {figures(names, comparison)} {odds} than if they're equal.{drop_caveat(comparison)}"
    + past_caveat(from_past)
    + if in_doubt { " Later figures have put this in doubt." } else { "" }
}

// `hardest` is the strongest evidence that any other survivor has against this one.
pub fn why_tied(names: [Name], hardest: Comparison, rivals: Size) -> Text {
  "No other survivor was clearly better. {figures(names, hardest)}{tie_caveat(hardest, rivals)}"
}

// `has_met` says whether it ran beside another survivor at all.
pub fn why_uncompared(has_met: Bool) -> Text {
  if has_met {
    "It only ran beside another survivor on days too recent to judge, so it couldn't be compared."
  } else {
    "It never ran on the same day as another survivor, so it couldn't be compared."
  }
}

pub fn win(winner: Str, eliminations: [Elimination], has_pulled: Bool) -> Text {
  claim result.starts_with("“{winner}” wins.")

  cuts = eliminations.count(each => each.grounds is :trailing)
  if cuts == 0 {
    others = if has_pulled { "Every other ad that wasn't pulled" } else { "Every other ad" }
    return "“{winner}” wins. {others} was dropped on clear evidence."
  }

  were_cut = "{cuts.with_noun("ad was", "ads were")} cut for trailing, which may have been bad luck"
  "“{winner}” wins. It clearly beat its last rival, but {were_cut}."
}

pub fn tie(survivors: Size, from_past: Bool) -> Text {
  "{survivors} ads are tied. They may not be equally good, but this trial couldn't tell them apart."
    + past_caveat(from_past)
}

pub fn undecided(round: Int, survivors: Size) -> Text {
  "There's no result yet. The trial is in round {round}, with {survivors} ads still in."
}

// This follows any summary, while an elimination is in doubt.
pub const doubt_caveat = " An ad may have been dropped too soon."

fn figures(names: [Name], comparison: Comparison) -> Text {
  days = comparison.days.size.with_noun("day", "days")
  own = performance(names[comparison.ad], comparison.totals)
  rival = performance(names[comparison.rival], comparison.rival_totals)
  "Over {days} on which both ran, {own}, and {rival}."
}

fn performance(name: Str, totals: Totals) -> Text {
  spend = "{(totals.spend_cents / 100).with_commas()}.{(totals.spend_cents % 100).zero_pad(2)}"
  "“{name}” spent {spend} for {totals.purchases.with_noun("purchase", "purchases")}"
}

fn times(evidence: F64) -> Text {
  if evidence > F64(1_000).ln() { "over 1,000" } else { "about {evidence.exp().to_fixed(0)}" }
}

fn past_caveat(from_past: Bool) -> Str {
  if from_past { " The wait for late buyers drew on earlier sales." } else { "" }
}

// An ad can lose on every day and still have the better totals, if it spent more on the good days.
fn drop_caveat(comparison: Comparison) -> Str {
  (own, rival) = (comparison.totals, comparison.rival_totals)
  if i128(own.purchases) * rival.spend_cents < i128(rival.purchases) * own.spend_cents { return "" }

  " The totals hide this, since more of this ad's money went on days that were good for both."
}

// For the same reason, two ads can be level on every day, and far apart in their totals.
fn tie_caveat(comparison: Comparison, rivals: Size) -> Text {
  (own, rival) = (comparison.totals, comparison.rival_totals)
  evidence = [compare.weigh_as_one_day(own, rival), compare.weigh_as_one_day(rival, own)]
  if not evidence.any(each => drops.is_clearly_worse(each, rivals)) { return "" }

  " The totals mislead, since ads are compared day by day, "
    + "and these two spent their money on different days."
}
