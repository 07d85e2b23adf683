// Why a report that's made from its portions follows the rules.

part of line

spec fn is_made_from_portions(report: LineReport, line: OrderLine) -> Bool {
  LineReport { findings, quantities, portions, .. } = report
  (every portion in portions {
    portion.pieces > 0 and is_judged_rightly(portion, line.due, report.ordered_price)
  })
    and adds_up(quantities, portions)
    and quantities.confirmed + quantities.delayed + quantities.rejected
      == portions.sum(portion => portion.pieces)
    and (every status: Status {
      findings.has(status) == is_found(status, line, quantities, portions)
    })
    and report.status == (findings.first() else :accepted)
}

proof fn findings_are_right(report: LineReport, line: OrderLine) {
  require is_made_from_portions(report, line)
  claim has_right_findings(report, line)

  LineReport { findings, quantities, portions, .. } = report
  outcome_is_counted(:delayed, portions)
  outcome_is_counted(:rejected, portions)
}

proof fn prices_are_right(report: LineReport, line: OrderLine) {
  require is_made_from_portions(report, line)
  claim is_repriced_rightly(report)
  claim is_priced_fairly(report)
}

proof fn acceptance_is_right(report: LineReport, line: OrderLine) {
  require is_made_from_portions(report, line)
  require has_right_findings(report, line), is_priced_fairly(report)
  claim is_accepted_rightly(report, line)
}

proof fn sent_pieces_are_counted(portions: [Portion], offers: [Offer]) {
  require portions.map(offer_shown_by) == offers.filter(offer => offer.pieces > 0).map(as_shown)
  require every portion in portions { (portion.outcome == :rejected) == (portion.delivery is none) }
  claim pieces_that_are(:confirmed, portions) + pieces_that_are(:delayed, portions)
    == offers.sum(pieces_sent)
}

// No portion is empty, so each one shows in its outcome's total.
proof fn outcome_is_counted(outcome: Outcome, portions: [Portion]) {
  require every portion in portions { portion.pieces > 0 }
  claim pieces_that_are(outcome, portions) >= 0
  claim (pieces_that_are(outcome, portions) > 0)
    == any portion in portions { portion.outcome == outcome }
}

proof fn filter_keeps_rank_order(all: [Status], keep: fn(Status) -> Bool) {
  require every j in 0..all.size {
    every i in 0..j { rank(all[i]) < rank(all[j]) }
  }

  spec kept = all.filter(keep)
  claim every at in 1..kept.size { rank(kept[at - 1]) < rank(kept[at]) }
}
