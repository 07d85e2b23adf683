// Sets an acknowledgment beside its order, line by line.

import ./acknowledgment { Acknowledgment, Item }
import ./line { LineReport, Offer }
import ./offers { Context }
import ./order { Order, OrderLine, Packs }
import ./refusal { Refusal }
import ./rules { follows_rules, heeds_rejections }
import ./segments { Segment }

pub fn reconcile(order: Order, packs: Packs, acknowledgment: Acknowledgment) -> List<LineReport> {
  claim if succeeds {
    result.size == order.lines.size
      and every at in 0..result.size { follows_rules(result[at], order.lines[at]) }
  }

  claim if succeeds {
    every report in result { heeds_rejections(report, acknowledgment) }
  }

  check_is_for(order, acknowledgment)
  items_by_line = acknowledgment.items.group_by(item => item.line_number)

  var reports = List<LineReport>()
  for ordered in order.lines {
    items = items_by_line.get(ordered.number) else [bare_item(ordered, acknowledgment)]
    offers = gather_offers(ordered, packs, acknowledgment, items)
    segments = supporting_segments(acknowledgment, items)
    reports.push(line.report(ordered, packs.ordered_size(ordered), offers, segments))
  }

  reports
}

fn check_is_for(order: Order, acknowledgment: Acknowledgment) {
  for record in acknowledgment.currencies {
    currency = record.required(2)
    if currency != order.currency {
      fail record.refusal(
        :wrong_order,
        "the reply is in {currency}, and the order in {order.currency}",
      )
    }
  }

  // A line that the supplier added would be billed, yet be in no line's report.
  numbers = Set.of(order.lines.map(ordered => Int(ordered.number)))
  if acknowledgment.items.first_where(item => not numbers.has(item.line_number)) is some(item) {
    fail Refusal {
      reason: :wrong_order,
      segment: item.source.position,
      message: "the order has no line {item.line_number}",
    }
  }
}

// Stands for a line that the reply doesn't mention, so that only the BAK answers for it.
fn bare_item(ordered: OrderLine, acknowledgment: Acknowledgment) -> Item {
  Item {
    source: acknowledgment.source,
    line_number: ordered.number,
    count: none,
    unit: none,
    quote: none,
    part: none,
  }
}

fn gather_offers(
  ordered: OrderLine,
  packs: Packs,
  acknowledgment: Acknowledgment,
  items: [Item],
) -> List<Offer> {
  items.flat_map(item => {
    context = Context { item, line: ordered, packs, heading_dates: acknowledgment.dates }
    context.offers(acknowledgment.blanket)
  })
}

fn supporting_segments(acknowledgment: Acknowledgment, items: [Item]) -> List<Segment> {
  var segments = items.flat_map(item => item.segments)
  if items.any(item => item.answers.is_empty()) { segments.push(acknowledgment.source) }
  if acknowledgment.dates.promised is some(dated) { segments.push(dated.source) }
  if acknowledgment.dates.requested is some(dated) { segments.push(dated.source) }
  segments.sort_by(segment => segment.position)
  segments
}
