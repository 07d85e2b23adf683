package main

import (
	"errors"
	"fmt"
	"reflect"
	"slices"
	"strings"
	"sync"
	"testing"

	"stet/poack"
)

func TestRead(t *testing.T) {
	expectOutput(t, sample(t, "report.txt"), "read", "testdata/order.json", "testdata/reply.edi")
}

func TestAcknowledgedOrders(t *testing.T) {
	numbers, err := poack.AcknowledgedOrders([]byte(sample(t, "reply.edi")))
	if err != nil || !slices.Equal(numbers, []string{"PO-1001"}) {
		t.Errorf("got %v, %v", numbers, err)
	}
}

func TestWrongCountRefusesTheWholeReply(t *testing.T) {
	stored := sampleOrder(t)
	reply := strings.Replace(sample(t, "reply.edi"), "MSG|Discontinued~", "", 1)
	lines, err := poack.ReadAcknowledgment(stored.Order, stored.PackSizes, []byte(reply))
	var refusal poack.Refusal
	if lines != nil || !errors.As(err, &refusal) || refusal.Reason != poack.ReasonWrongCount {
		t.Fatalf("got %v, %v", lines, err)
	}
	if want := `segment 17: SE counts "16" segments, but the reply has 15`; err.Error() != want {
		t.Errorf("got %q, want %q", err, want)
	}
}

func TestDamagedReplyIsRefusedOrAddsUp(t *testing.T) {
	stored, reply := sampleOrder(t), []byte(sample(t, "reply.edi"))
	for at := range reply {
		for _, replacement := range []string{"", "|", "~", "0", "9", "-", ".", "\xff", "999999999"} {
			damaged := slices.Concat(reply[:at], []byte(replacement), reply[at+1:])
			lines, err := poack.ReadAcknowledgment(stored.Order, stored.PackSizes, damaged)
			if err != nil && !errors.As(err, new(poack.Refusal)) {
				t.Fatalf("%q at %d: %v", replacement, at, err)
			}
			for _, line := range lines {
				if q := line.Quantities; q.Confirmed+q.Delayed+q.Rejected+q.Unanswered != q.Ordered+q.Excess {
					t.Fatalf("%q at %d: %+v", replacement, at, q)
				}
			}
		}
	}
}

func TestGoroutinesMayCallAtOnce(t *testing.T) {
	stored, reply := sampleOrder(t), []byte(sample(t, "reply.edi"))
	want, err := poack.ReadAcknowledgment(stored.Order, stored.PackSizes, reply)
	if err != nil {
		t.Fatal(err)
	}
	var group sync.WaitGroup
	for range 8 {
		group.Add(1)
		go func() {
			defer group.Done()
			for range 100 {
				got, err := poack.ReadAcknowledgment(stored.Order, stored.PackSizes, reply)
				if err != nil || !reflect.DeepEqual(got, want) {
					t.Errorf("got %v, %v", got, err)
					return
				}
			}
		}()
	}
	group.Wait()
}

// X12 allows an order 100,000 lines.
func TestLargestOrder(t *testing.T) {
	const size = 100_000
	stored := sampleOrder(t)
	line := stored.Order.Lines[0]
	stored.Order.Lines, stored.PackSizes = nil, nil

	var reply strings.Builder
	heading, _, _ := strings.Cut(sample(t, "reply.edi"), "PO1|")
	reply.WriteString(heading)
	for number := 1; number <= size; number++ {
		line.Number, line.Part = number, fmt.Sprintf("BOLT-%d", number)
		stored.Order.Lines = append(stored.Order.Lines, line)
		stored.PackSizes = append(stored.PackSizes, poack.PackSize{Part: line.Part, Unit: "BX", Pieces: 100})
		fmt.Fprintf(&reply, "PO1|%d|1000|EA|0.125~ACK|IA|600|EA~ACK|IB|4|BX|067|20270301~", size+1-number)
	}
	fmt.Fprintf(&reply, "CTT|%d~SE|%d|0001~GE|1|7~IEA|1|7~", size, 3*size+4)

	var written strings.Builder
	if err := write(stored, "1", now, &written); err != nil || strings.Count(written.String(), "PO1*") != size {
		t.Fatalf("the order wasn't written in full: %v", err)
	}
	lines, err := poack.ReadAcknowledgment(stored.Order, stored.PackSizes, []byte(reply.String()))
	if err != nil || len(lines) != size {
		t.Fatalf("got %d lines, %v", len(lines), err)
	}
	for at, got := range lines {
		if got.Number != at+1 || got.Quantities != (poack.Quantities{Ordered: 1000, Confirmed: 600, Delayed: 400}) {
			t.Fatalf("got %+v", got)
		}
	}
}

// No ACK may take a pass over its PO1's others, and no digit a pass over its price.
func TestLargestPO1(t *testing.T) {
	const size = 200_000
	stored := sampleOrder(t)
	heading, _, _ := strings.Cut(sample(t, "reply.edi"), "PO1|")
	po1 := "PO1|1|10|BX|12.4" + strings.Repeat("9", 1_000_000) + "~DTM|067|20270301~"
	for ack, want := range map[string]poack.Quantities{
		"ACK|IA|1|EA|068|20270125~": {Ordered: 1000, Delayed: size, Excess: size - 1000},
		"ACK|IR|1|BX~":              {Ordered: 1000, Rejected: 100 * size, Excess: 100*size - 1000},
	} {
		reply := heading + po1 + strings.Repeat(ack, size) + fmt.Sprintf("SE|%d|0001~GE|1|7~IEA|1|7~", size+5)
		lines, err := poack.ReadAcknowledgment(stored.Order, stored.PackSizes, []byte(reply))
		if err != nil {
			t.Fatal(err)
		}
		if lines[0].Quantities != want || slices.Contains(lines[0].Findings, poack.StatusRepriced) {
			t.Errorf("%s: got %+v, %v", ack, lines[0].Quantities, lines[0].Findings)
		}
	}
}
