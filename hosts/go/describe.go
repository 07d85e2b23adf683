package main

import (
	"fmt"
	"strings"

	"stet/poack"
)

func describeLine(line poack.LineReport) string {
	var text strings.Builder
	fmt.Fprintf(&text, "line %d: %s", line.Number, line.Status)
	for _, finding := range line.Findings {
		if finding != line.Status {
			fmt.Fprintf(&text, ", %s", finding)
		}
	}
	if line.IsSplit {
		text.WriteString(" (split delivery)")
	}

	quantities := line.Quantities
	fmt.Fprintf(&text, "\n  %d ordered at %s\n", quantities.Ordered, describePrice(line.OrderedPrice))
	for _, portion := range line.Portions {
		fmt.Fprintf(&text, "  %d %s%s\n", portion.Pieces, portion.Outcome, describeDelivery(portion.Delivery))
	}
	if quantities.Unanswered > 0 {
		fmt.Fprintf(&text, "  %d unanswered\n", quantities.Unanswered)
	}
	if quantities.Excess > 0 {
		fmt.Fprintf(&text, "  %d in excess\n", quantities.Excess)
	}
	for _, segment := range line.Segments {
		fmt.Fprintf(&text, "    segment %d: %q\n", segment.Position, segment.Text)
	}
	return text.String()
}

func describeDelivery(delivery *poack.Delivery) string {
	if delivery == nil {
		return ""
	}
	date := "with no date"
	if day := delivery.Date; day != nil {
		date = fmt.Sprintf("for %04d-%02d-%02d", day.Year, day.Month, day.Day)
	}
	return fmt.Sprintf(": %s %s at %s (%s)", delivery.Part, date, describePrice(delivery.Price), delivery.PriceChange)
}

// describePrice keeps the cents, and any further places that aren't zero.
func describePrice(price poack.UnitPrice) string {
	amount := price.Amount.String()
	centsEnd := strings.Index(amount, ".") + 3
	return fmt.Sprintf("%s%s per %d", amount[:centsEnd], strings.TrimRight(amount[centsEnd:], "0"), price.Pieces)
}
