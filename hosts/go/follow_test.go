package main

import (
	"errors"
	"fmt"
	"io"
	"reflect"
	"slices"
	"strings"
	"sync"
	"testing"

	"stet/poack"
)

func TestFollow(t *testing.T) {
	expectOutput(t, sample(t, "history.txt"), "follow", "testdata/order.json", "testdata/update.edi", "testdata/reply.edi")
}

func TestFollowWithNoReplies(t *testing.T) {
	var out strings.Builder
	if err := run([]string{"follow", "testdata/order.json"}, now, &out); err != nil {
		t.Fatal(err)
	}
	if want := "line 1: unanswered\n  1000 ordered at 12.50 per 100\n  1000 unanswered\nline 2:"; !strings.HasPrefix(out.String(), want) {
		t.Errorf("got:\n%s", out.String())
	}
}

func TestMarkIsTheFirstLineUnderItsEntry(t *testing.T) {
	stored := sampleOrder(t)
	lines, err := poack.FollowOrder(stored.Order, stored.PackSizes, [][]byte{
		nthReply(1, "00*AC", "PO1*1*10*BX*14~ACK*IP~"),
		nthReply(2, "00*AC", "PO1*1*1000*EA*0.25~ACK*IP~"),
		nthReply(3, "00*AC", "PO1*1*10*BX*13~ACK*IP~"),
	})
	if err != nil {
		t.Fatal(err)
	}
	got := describeFollowedLine(lines[0])
	for at, mark := range []string{
		"price rose from 12.50 per 100 to 14.00 per 100",
		"price rose from 14.00 per 100 to 0.25 per 1",
		"price fell from 0.25 per 1 to 13.00 per 100",
	} {
		want := fmt.Sprintf("  after #%d of 2027-01-08 10:15:00: repriced\n    %s\n    1000 confirmed", at+1, mark)
		if !strings.Contains(got, want) {
			t.Errorf("got:\n%s\nwant it to have:\n%s", got, want)
		}
	}
}

func TestReplyWithNoControlNumberIsNamedByItsTime(t *testing.T) {
	stored := sampleOrder(t)
	reply := strings.ReplaceAll(sample(t, "reply.edi"), "000000007", "A7")
	lines, err := poack.FollowOrder(stored.Order, stored.PackSizes, [][]byte{[]byte(reply)})
	if err != nil {
		t.Fatal(err)
	}
	want := "\n  after the reply of 2027-01-08 10:15:00: delayed (split delivery)\n"
	if got := describeFollowedLine(lines[0]); !strings.Contains(got, want) {
		t.Errorf("got:\n%s\nwant it to have:\n%s", got, want)
	}
}

func TestFollowNamesTheRefusedReply(t *testing.T) {
	err := run([]string{"follow", "testdata/order.json", "testdata/reply.edi", "testdata/order.edi"}, now, io.Discard)
	want := "testdata/order.edi refused (wrong_order): reply 2: segment 1: " +
		"the reply is from PARTSCO to ACME, and not from ACME to PARTSCO"
	if err == nil || err.Error() != want {
		t.Errorf("got %v, want %s", err, want)
	}
}

func TestDamagedUpdateIsRefusedOrAddsUp(t *testing.T) {
	stored, first, update := sampleOrder(t), []byte(sample(t, "reply.edi")), []byte(sample(t, "update.edi"))
	for at := range update {
		for _, replacement := range []string{"", "*", "~", "0", "5", "7", "T", "-", ".", "\xff", "999999999"} {
			damaged := slices.Concat(update[:at], []byte(replacement), update[at+1:])
			lines, err := poack.FollowOrder(stored.Order, stored.PackSizes, [][]byte{first, damaged})
			var refused poack.RefusedReply
			if err != nil && (!errors.As(err, &refused) || refused.Place != 2) {
				t.Fatalf("%q at %d: %v", replacement, at, err)
			}
			for _, line := range lines {
				if q := line.Standing.Quantities; q.Confirmed+q.Delayed+q.Rejected+q.Unanswered != q.Ordered+q.Excess {
					t.Fatalf("%q at %d: %+v", replacement, at, q)
				}
			}
		}
	}
}

func TestGoroutinesMayFollowAtOnce(t *testing.T) {
	stored := sampleOrder(t)
	replies := [][]byte{[]byte(sample(t, "update.edi")), []byte(sample(t, "reply.edi"))}
	want, err := poack.FollowOrder(stored.Order, stored.PackSizes, replies)
	if err != nil {
		t.Fatal(err)
	}
	var group sync.WaitGroup
	for range 8 {
		group.Add(1)
		go func() {
			defer group.Done()
			for range 100 {
				got, err := poack.FollowOrder(stored.Order, stored.PackSizes, replies)
				if err != nil || !reflect.DeepEqual(got, want) {
					t.Errorf("got %v, %v", got, err)
					return
				}
			}
		}()
	}
	group.Wait()
}

// nthReply wraps the segments after a BAK. A higher number makes a newer reply.
func nthReply(number int, codes, body string) []byte {
	return fmt.Appendf(nil, "ISA*00**00**ZZ*ACME*ZZ*PARTSCO*270108*1015*U*00401*%[1]d*0*P*>~"+
		"GS*PR*ACME*PARTSCO*20270108*1015*1~ST*855*1~BAK*%[2]s*PO-1001~%[3]sSE*%[4]d*1~GE*1*1~IEA*1*%[1]d~",
		number, codes, body, strings.Count(body, "~")+3)
}

// A reply that names one line mustn't cost as much as one that names them all.
func TestFollowLargestOrder(t *testing.T) {
	const size, updates = 100_000, 200
	stored := sampleOrder(t)
	line := stored.Order.Lines[0]
	stored.Order.Lines, stored.PackSizes = nil, nil

	var body strings.Builder
	for number := 1; number <= size; number++ {
		line.Number, line.Part = number, fmt.Sprintf("BOLT-%d", number)
		stored.Order.Lines = append(stored.Order.Lines, line)
		stored.PackSizes = append(stored.PackSizes, poack.PackSize{Part: line.Part, Unit: "BX", Pieces: 100})
		fmt.Fprintf(&body, "PO1*%d~ACK*IA*6*BX~ACK*IB*4*BX~", number)
	}
	var replies [][]byte
	for number := 1; number <= updates; number++ {
		replies = append(replies, nthReply(number+1, "00*AE", fmt.Sprintf("PO1*%d~ACK*IA*4*BX~", number)))
	}
	replies = append(replies, nthReply(1, "00*AC", body.String()))

	lines, err := poack.FollowOrder(stored.Order, stored.PackSizes, replies)
	if err != nil || len(lines) != size {
		t.Fatalf("got %d lines, %v", len(lines), err)
	}
	for _, got := range lines {
		status, entries := poack.StatusDelayed, 1
		if got.Number <= updates {
			status, entries = poack.StatusAccepted, 2
		}
		if got.Standing.Status != status || len(got.History) != entries {
			t.Fatalf("got %+v", got)
		}
	}
}

// No reply may take a pass over the others, or over a line's history.
func TestFollowManyReplies(t *testing.T) {
	const size = 50_000
	stored := sampleOrder(t)
	var replies [][]byte
	for number := size; number >= 1; number-- {
		replies = append(replies, nthReply(number, "07*AC", fmt.Sprintf("PO1*1~ACK*IB*10*BX~MSG*%d~", (number+1)/2)))
	}
	lines, err := poack.FollowOrder(stored.Order, stored.PackSizes, replies)
	if err != nil {
		t.Fatal(err)
	}
	if history := lines[0].History; len(history) != size/2 || *history[size/2-1].Reply.ControlNumber != size-1 {
		t.Errorf("got %d entries", len(history))
	}
}

// No entry may take a pass over the older ones to find the last price.
func TestFollowManyEntriesWithNoPrice(t *testing.T) {
	const size = 50_000
	stored := sampleOrder(t)
	replies := [][]byte{nthReply(1, "00*AC", "PO1*1*10*BX*14~ACK*IP~")}
	for number := 2; number < size; number++ {
		replies = append(replies, nthReply(number, "00*AC", "PO1*1~ACK*IR~"))
	}
	replies = append(replies, nthReply(size, "00*AC", "PO1*1*10*BX*13~ACK*IP~"))
	lines, err := poack.FollowOrder(stored.Order, stored.PackSizes, replies)
	if err != nil {
		t.Fatal(err)
	}
	move := lines[0].History[size-1].PriceMove
	if move == nil || describeMove(*move) != "price fell from 14.00 per 100 to 13.00 per 100" {
		t.Errorf("got %+v", move)
	}
}

// No portion may take a pass over its line's others.
func TestFollowManyPortions(t *testing.T) {
	const size = 100_000
	stored := sampleOrder(t)
	stored.Order.Lines[0].Quantity = size
	lines, err := poack.FollowOrder(stored.Order, stored.PackSizes, [][]byte{
		nthReply(1, "00*AC", "PO1*1~"+strings.Repeat("ACK*IR*1*EA~ACK*IA*1*EA~", size)),
		nthReply(2, "00*AT", "DTM*067*20270301~"),
		nthReply(3, "00*AC", "PO1*1~ACK*IA*1*EA~"),
	})
	if err != nil {
		t.Fatal(err)
	}
	want := poack.Quantities{Ordered: 100 * size, Confirmed: 1, Rejected: size, Unanswered: 99*size - 1}
	if got := lines[0].Standing.Quantities; got != want || lines[0].History[1].Standing.Quantities.Delayed != size {
		t.Errorf("got %+v", got)
	}
}

// No reply may take a pass over the line's older PO4s, or over the prices since its last mark.
func TestFollowManyPacks(t *testing.T) {
	const size = 25_000
	stored := sampleOrder(t)
	replies := [][]byte{nthReply(1, "00*AC", "PO1*1*1*BX*7~PO4*50~ACK*IQ~")}
	for pieces := 1; pieces <= size; pieces++ {
		other := fmt.Sprintf("PO1*1*1*BX*%de-2**SR*P%d~PO4*%[2]d~ACK*IQ~", 14*pieces, pieces)
		replies = append(replies,
			nthReply(2*pieces, "00*AC", other),
			nthReply(2*pieces+1, "00*AC", "PO1*1*20*BX*7~ACK*IA~"))
	}
	lines, err := poack.FollowOrder(stored.Order, stored.PackSizes, replies)
	if err != nil {
		t.Fatal(err)
	}
	if got := lines[0].Standing.Quantities; got != (poack.Quantities{Ordered: 1000, Confirmed: 1000}) {
		t.Errorf("got %+v", got)
	}
	for at, entry := range lines[0].History {
		if (entry.PriceMove != nil) != (at == 0) {
			t.Fatalf("entry %d has the mark %+v", at, entry.PriceMove)
		}
	}
}
