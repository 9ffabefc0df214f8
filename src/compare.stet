// Weighs one ad against another, by purchases for the money.
import ./ledger { Cents, Count, Ledger, Tally }
import ./terms { Ad }

// A Tally with its purchases added up.
pub data Figures { spend: Cents, clicks: Count, purchases: Int }

// The figures that are old enough to judge. `ads[ad][day]` is laid out as in a Ledger.
pub data Judged { ads: List<List<Figures>> }

pub fn Judged.new(ledger: Ledger, day_count: Size) -> Judged {
  claim result.is_start_of(ledger, day_count)

  Judged {
    ads: ledger.ads.map(days => days.first_items(day_count).map(tally => figures_of(tally))),
  }
}

pub spec fn Judged.is_start_of(self, ledger: Ledger, day_count: Int) -> Bool {
  @ads.size == ledger.ads.size and every ad in 0..ledger.ads.size {
    @ads[ad].size == min(day_count, ledger.ads[ad].size)
      and every day, figures in @ads[ad] { figures.are_of(ledger.ads[ad][day]) }
  }
}

pub spec fn Figures.are_of(self, tally: Tally) -> Bool {
  @spend == tally.spend
    and @clicks == tally.clicks
    and @purchases == tally.arrivals.sum(arrival => arrival.purchases)
}

fn figures_of(tally: Tally) -> Figures {
  Figures { spend: tally.spend, clicks: tally.clicks, purchases: tally.purchases() }
}

pub spec fn Judged.ran(self, ad: Int, day: Int) -> Bool {
  0 <= ad < @ads.size and 0 <= day < @ads[ad].size and @ads[ad][day].spend > 0
}

pub spec fn Judged.at(self, ad: Int, day: Int) -> Figures {
  if @ran(ad, day) { @ads[ad][day] } else { Figures { spend: 0, clicks: 0, purchases: 0 } }
}

pub data Totals { spend_cents: Int, clicks: Int, purchases: Int }

fn Figures.totals(self) -> Totals {
  Totals { spend_cents: @spend, clicks: @clicks, purchases: @purchases }
}

pub data Comparison {
  ad: Ad,
  rival: Ad,
  days: List<Size>,  // Everything below comes from these days alone.
  totals: Totals,
  rival_totals: Totals,

  // The logarithm of how many times likelier the purchases are if the rival is the better ad than
  // if the two are equal.
  evidence: F64,
}

pub spec fn Comparison.is_between(self, ad: Ad, rival: Ad) -> Bool { @ad == ad and @rival == rival }

// Whether the totals and the evidence come from these pairs of figures, and nothing else.
pub spec fn Comparison.is_worked_from(self, pairs: [(Figures, Figures)]) -> Bool {
  @totals.spend_cents == pairs.sum(pair => pair.0.spend)
    and @totals.clicks == pairs.sum(pair => pair.0.clicks)
    and @totals.purchases == pairs.sum(pair => pair.0.purchases)
    and @rival_totals.spend_cents == pairs.sum(pair => pair.1.spend)
    and @rival_totals.clicks == pairs.sum(pair => pair.1.clicks)
    and @rival_totals.purchases == pairs.sum(pair => pair.1.purchases)
    and identical(@evidence, weigh(pairs))
}

// Whether a comparison cites each day on which both ads ran once, and is worked from just those.
pub spec fn Judged.backs(self, comparison: Comparison) -> Bool {
  opaque

  (ad, rival, days) = (comparison.ad, comparison.rival, comparison.days)
  is_rising(days)
    and comparison.is_worked_from(@pairs(ad, rival, days))
    and every day: Size { days.has(day) == (@ran(ad, day) and @ran(rival, day)) }
}

pub spec fn Judged.pairs(self, ad: Int, rival: Int, days: [Size]) -> [(Figures, Figures)] {
  days.map(day => (@at(ad, day), @at(rival, day)))
}

pub spec fn is_rising(days: [Size]) -> Bool {
  every at in 1..days.size { days[at - 1] < days[at] }
}

pub fn Judged.compare(self, ad: Ad, rival: Ad) -> Comparison {
  require ad < @ads.size, rival < @ads.size
  claim result.ad == ad and result.rival == rival
  claim @backs(result)

  (own, other) = (@ads[ad], @ads[rival])
  days = shared_days(own, other)
  pairs = days.map(day => (own[day], other[day]))
  prove pairs == @pairs(ad, rival, days)
  Comparison {
    ad,
    rival,
    days,
    totals: add_up(pairs.map(pair => pair.0)),
    rival_totals: add_up(pairs.map(pair => pair.1)),
    evidence: weigh(pairs),
  }
}

// The evidence on a comparison's days, with the figures as they now stand. If a day's spending has
// been corrected to nothing, the two ads didn't both run on it after all.
pub fn Comparison.weigh_again(self, ledger: Ledger) -> F64 {
  (own, other) = (ledger.ads[@ad], ledger.ads[@rival])
  days = @days.filter(day => own[day].spend > 0 and other[day].spend > 0)
  weigh(days.map(day => (figures_of(own[day]), figures_of(other[day]))))
}

fn shared_days(own: [Figures], other: [Figures]) -> List<Size> {
  claim is_rising(result)
  claim every day: Size {
    result.has(day)
      == (day < min(own.size, other.size) and own[day].spend > 0 and other[day].spend > 0)
  }

  var days = List<Size>()
  for day in 0..min(own.size, other.size) {
    if own[day].spend > 0 and other[day].spend > 0 { days.push(day) }
  }

  days
}

fn add_up(days: [Figures]) -> Totals {
  Totals {
    spend_cents: days.sum(day => day.spend),
    clicks: days.sum(day => day.clicks),
    purchases: days.sum(day => day.purchases),
  }
}

// The guesses at how many times more purchases a better rival gets for its money.
const advantages: List<F64> = [1.25, 1.5, 2.0, 3.0, 5.0]

// The mean of the guesses' likelihood ratios. Unlike a p-value, it can be looked at every day: for
// two equal ads, the chance that it ever reaches n is at most 1 in n (Ville's inequality).
fn weigh(pairs: [(Figures, Figures)]) -> F64 {
  claim if pairs.is_empty() { result == 0.0 }

  if pairs.is_empty() { return 0.0 }  // The formula agrees, but a proof can't follow it.
  log_of_mean(advantages.map(advantage => {
    pairs.sum(((own, rival)) => log_ratio(own.totals(), rival.totals(), advantage))
  }))
}

// The evidence that there would be against `own`, if these totals were a single day's figures.
pub fn weigh_as_one_day(own: Totals, rival: Totals) -> F64 {
  log_of_mean(advantages.map(advantage => log_ratio(own, rival, advantage)))
}

fn log_of_mean(logs: [F64]) -> F64 {
  // The largest is factored out, so that `exp` can't overflow.
  largest = logs.max_by(log => log) else panic("there are advantages to try")
  largest + (logs.sum(log => (log - largest).exp()) / F64(logs.size)).ln()
}

// Equal ads would split a day's purchases as they split its spending. Only that split is weighed,
// so a sale or a slow Sunday favors neither ad, even if one of them spent more on it.
fn log_ratio(own: Totals, rival: Totals, advantage: F64) -> F64 {
  rival_share = F64(rival.spend_cents) / F64(own.spend_cents + rival.spend_cents)
  F64(rival.purchases) * advantage.ln()
    - F64(own.purchases + rival.purchases) * (1.0 + rival_share * (advantage - 1.0)).ln()
}
