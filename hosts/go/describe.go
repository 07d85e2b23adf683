package main

import (
	"fmt"
	"strings"

	"stet/poack"
)

func describeLine(line poack.LineReport) string {
	var text strings.Builder
	fmt.Fprintf(&text, "line %d: %s\n", line.Number, describeStatus(line.Status, line.Findings, line.IsSplit))
	fmt.Fprintf(&text, "  %d ordered at %s\n", line.Quantities.Ordered, describePrice(line.OrderedPrice))
	for _, portion := range line.Portions {
		fmt.Fprintf(&text, "  %s\n", describePortion(portion))
	}
	writeRest(&text, "  ", line.Quantities)
	writeSegments(&text, "    ", line.Segments)
	return text.String()
}

func describeFollowedLine(line poack.FollowedLine) string {
	var text strings.Builder
	now := line.Standing
	fmt.Fprintf(&text, "line %d: %s\n", line.Number, describeStatus(now.Status, now.Findings, now.IsSplit))
	fmt.Fprintf(&text, "  %d ordered at %s\n", now.Quantities.Ordered, describePrice(now.OrderedPrice))
	writePieces(&text, "  ", now)
	for _, entry := range line.History {
		then := entry.Standing
		fmt.Fprintf(&text, "  after %s: %s\n", describeStamp(entry.Reply), describeStatus(then.Status, then.Findings, then.IsSplit))
		if move := entry.PriceMove; move != nil {
			fmt.Fprintf(&text, "    %s\n", describeMove(*move))
		}
		writePieces(&text, "    ", then)
		writeSegments(&text, "      ", entry.Segments)
	}
	return text.String()
}

func writePieces(text *strings.Builder, indent string, standing poack.Standing) {
	for _, traced := range standing.Portions {
		fmt.Fprintf(text, "%s%s, by segment %d of %s\n",
			indent, describePortion(traced.Portion), traced.Portion.Segment, describeStamp(traced.Reply))
	}
	writeRest(text, indent, standing.Quantities)
}

// writeRest writes the quantities that no portion shows.
func writeRest(text *strings.Builder, indent string, quantities poack.Quantities) {
	if quantities.Unanswered > 0 {
		fmt.Fprintf(text, "%s%d unanswered\n", indent, quantities.Unanswered)
	}
	if quantities.Excess > 0 {
		fmt.Fprintf(text, "%s%d in excess\n", indent, quantities.Excess)
	}
}

func writeSegments(text *strings.Builder, indent string, segments []poack.Segment) {
	for _, segment := range segments {
		fmt.Fprintf(text, "%ssegment %d: %q\n", indent, segment.Position, segment.Text)
	}
}

func describeStatus(status poack.Status, findings []poack.Status, isSplit bool) string {
	text := string(status)
	for _, finding := range findings {
		if finding != status {
			text += ", " + string(finding)
		}
	}
	if isSplit {
		text += " (split delivery)"
	}
	return text
}

func describeStamp(stamp poack.Stamp) string {
	if stamp.ControlNumber == nil {
		return fmt.Sprintf("the reply of %s %s", stamp.Date, stamp.Time)
	}
	return fmt.Sprintf("#%d of %s %s", *stamp.ControlNumber, stamp.Date, stamp.Time)
}

func describeMove(move poack.PriceMove) string {
	verb := "rose"
	if move.Direction == poack.DirectionFall {
		verb = "fell"
	}
	return fmt.Sprintf("price %s from %s to %s", verb, describePrice(move.OldPrice), describePrice(move.NewPrice))
}

func describePortion(portion poack.Portion) string {
	return fmt.Sprintf("%d %s%s", portion.Pieces, portion.Outcome, describeDelivery(portion.Delivery))
}

func describeDelivery(delivery *poack.Delivery) string {
	if delivery == nil {
		return ""
	}
	date := "with no date"
	if day := delivery.Date; day != nil {
		date = fmt.Sprintf("for %04d-%02d-%02d", day.Year, day.Month, day.Day)
	}
	return fmt.Sprintf(": %s %s at %s (%s)", delivery.Part, date, describePrice(delivery.Price), delivery.PriceChange)
}

// describePrice keeps the cents, and any further places that aren't zero.
func describePrice(price poack.UnitPrice) string {
	amount := price.Amount.String()
	centsEnd := strings.Index(amount, ".") + 3
	return fmt.Sprintf("%s%s per %d", amount[:centsEnd], strings.TrimRight(amount[centsEnd:], "0"), price.Pieces)
}
