// The client's link, and what its page says.
import server/scenarios { anonymous }
import ../main { with_server }
import ../samples
import ../terms { Terms }
import ./helpers { crash_and_restart, open_trial, rows, rows_buying, sign_up, zeros }

with scenarios

test "a client's link shows the result and its reasons, with names escaped" {
  with_server(() => {
    trial = open_trial(sign_up("ann"), Terms { ..samples.terms(), name: "<b>Boots" })
    link = trial.new_link()
    expect anonymous().get(link).contains("no result yet")

    _ = trial.report(4, rows_buying(1, 500, [0, 20]) + zeros("AB", 2, 4))
    page = anonymous().get(link)
    expect page.contains("“B” wins") and page.contains("Clearly worse than “B”")
    expect page.contains("<h2>Winner</h2>\n<dl><dt>B</dt><dd></dd></dl>")
    expect page.contains("<b>Boots") and not page.body.contains("<b>Boots")
    expect page.header("cache-control") == "no-store"
  })
}

test "after a restart, the client's page has each tied or dropped ad with its own reason" {
  with_server(() => {
    trial = open_trial(sign_up("ann"), samples.terms(ads: 4, budget: 40_000))
    link = trial.new_link()
    first = trial.report(5, rows_buying(1, 2_500, [12, 0, 5, 13]) + zeros("ABCD", 2, 5))
    expect first.json_at("decision.dropped") == `["B","C"]`
    _ = trial.report(9, rows("A", 6, 15_000, 31) + rows("D", 6, 15_000, 30) + zeros("ABCD", 7, 9))
    crash_and_restart()

    results = trial.get("/results")
    (a, d) = (results.text_at("survivors.0.reason"), results.text_at("survivors.1.reason"))
    (b, c) = (results.text_at("eliminations.0.reason"), results.text_at("eliminations.1.reason"))
    expect a.contains("“A” spent 175.00 for 43 purchases, and “D” spent 175.00")
    expect d.contains("“D” spent 175.00 for 43 purchases, and “A” spent 175.00")
    expect b.starts_with("Clearly worse than “D”") and b.contains("“B” spent")
    expect c.contains("trailing “D”") and c.contains("“C” spent 25.00 for 5 ")

    page = anonymous().get(link)
    expect page.contains("2 ads are tied")
    expect page.contains("<h2>Tied</h2>\n<dl><dt>A</dt><dd>{a}</dd><dt>D</dt><dd>{d}</dd></dl>")
    expect page.contains(
      "<h2>Dropped</h2><dl>"
        + "<dt>B <small>2024-01-05</small></dt><dd>{b}</dd>"
        + "<dt>C <small>2024-01-05</small></dt><dd>{c}</dd></dl>"
    )
  })
}

test "a tie explains its totals if they look lopsided, and not otherwise" {
  with_server(() => {
    trial = open_trial(sign_up("ann"), samples.terms(budget: 200_000, daily: 100_000, window: 0))
    (is_lopsided, first, second) = each(
      (
        true,
        rows("A", 1, 90_000, 180) + rows("B", 1, 10_000, 20),
        rows("A", 2, 10_000, 1) + rows("B", 2, 90_000, 9),
      ),
      (false, rows_buying(1, 50_000, [15, 14]), rows_buying(2, 50_000, [16, 15])),
    )

    _ = trial.report(1, first)
    _ = trial.report(2, second)
    (results, page) = (trial.get("/results"), trial.page())
    expect results.text_at("outcome") == "tie"
    caveat = " The totals mislead, since ads are compared day by day, "
      + "and these two spent their money on different days."
    for at, ad in ["A", "B"] {
      reason = results.text_at("survivors.{at}.reason")
      expect reason.ends_with(if is_lopsided { "purchases.{caveat}" } else { "purchases." })
      expect page.contains("<dt>{ad}</dt><dd>{reason}</dd>")
    }
  })
}

test "a link ends when it's replaced or withdrawn, or its trial or account is deleted" {
  with_server(() => {
    ann = sign_up("ann")
    trial = open_trial(ann, samples.terms())
    link = trial.new_link()
    expect anonymous().get(link).status() == 200

    match each(0..4) {
      0 => expect trial.call("POST", "/client-link").status() == 201
      1 => expect trial.call("DELETE", "/client-link").status() == 204
      2 => expect trial.call("DELETE", "").status() == 204
      else => expect ann.delete("/me").status() == 204
    }

    expect anonymous().get(link).status() == 404
  })
}

test "a reason gives large amounts with commas, and overwhelming odds as over 1,000" {
  with_server(() => {
    trial = open_trial(sign_up("ann"), samples.terms(budget: 246_912, daily: 246_912, window: 0))
    _ = trial.report(1, rows_buying(1, 123_456, [1, 40]))
    results = trial.get("/results")
    expect results.text_at("eliminations.0.ad") == "A"
    expect results.text_at("eliminations.0.reason")
      == "Clearly worse than “B”. Over 1 day on which both ran, "
        + "“A” spent 1,234.56 for 1 purchase, and “B” spent 1,234.56 for 40 purchases. "
        + "That's over 1,000 times likelier if “B” is better than if they're equal."
  })
}
