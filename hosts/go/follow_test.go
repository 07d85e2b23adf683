package main

import (
	"errors"
	"io"
	"reflect"
	"slices"
	"strings"
	"sync"
	"testing"

	"stet/poack"
)

func TestFollow(t *testing.T) {
	expectOutput(t, sample(t, "history.txt"), "follow", "testdata/order.json", "testdata/update.edi", "testdata/reply.edi")
}

func TestFollowWithNoReplies(t *testing.T) {
	var out strings.Builder
	if err := run([]string{"follow", "testdata/order.json"}, now, &out); err != nil {
		t.Fatal(err)
	}
	if want := "line 1: unanswered\n  1000 ordered at 12.50 per 100\n  1000 unanswered\nline 2:"; !strings.HasPrefix(out.String(), want) {
		t.Errorf("got:\n%s", out.String())
	}
}

func TestFollowNamesTheRefusedReply(t *testing.T) {
	err := run([]string{"follow", "testdata/order.json", "testdata/reply.edi", "testdata/order.edi"}, now, io.Discard)
	want := "testdata/order.edi refused (wrong_order): reply 2: segment 1: " +
		"the reply is from PARTSCO to ACME, and not from ACME to PARTSCO"
	if err == nil || err.Error() != want {
		t.Errorf("got %v, want %s", err, want)
	}
}

func TestDamagedUpdateIsRefusedOrAddsUp(t *testing.T) {
	stored, first, update := sampleOrder(t), []byte(sample(t, "reply.edi")), []byte(sample(t, "update.edi"))
	for at := range update {
		for _, replacement := range []string{"", "*", "~", "0", "5", "7", "T", "-", ".", "\xff", "999999999"} {
			damaged := slices.Concat(update[:at], []byte(replacement), update[at+1:])
			lines, err := poack.FollowOrder(stored.Order, stored.PackSizes, [][]byte{first, damaged})
			var refused poack.RefusedReply
			if err != nil && (!errors.As(err, &refused) || refused.Place != 2) {
				t.Fatalf("%q at %d: %v", replacement, at, err)
			}
			for _, line := range lines {
				if q := line.Standing.Quantities; q.Confirmed+q.Delayed+q.Rejected+q.Unanswered != q.Ordered+q.Excess {
					t.Fatalf("%q at %d: %+v", replacement, at, q)
				}
			}
		}
	}
}

func TestGoroutinesMayFollowAtOnce(t *testing.T) {
	stored := sampleOrder(t)
	replies := [][]byte{[]byte(sample(t, "update.edi")), []byte(sample(t, "reply.edi"))}
	want, err := poack.FollowOrder(stored.Order, stored.PackSizes, replies)
	if err != nil {
		t.Fatal(err)
	}
	var group sync.WaitGroup
	for range 8 {
		group.Add(1)
		go func() {
			defer group.Done()
			for range 100 {
				got, err := poack.FollowOrder(stored.Order, stored.PackSizes, replies)
				if err != nil || !reflect.DeepEqual(got, want) {
					t.Errorf("got %v, %v", got, err)
					return
				}
			}
		}()
	}
	group.Wait()
}
