// Buyer is a small caller of the library. It stands in for the service that stores orders and
// carries messages.
package main

import (
	"encoding/json"
	"errors"
	"fmt"
	"io"
	"os"
	"strconv"
	"time"

	"stet/poack"
)

const usage = `usage: buyer write ORDER.json CONTROL-NUMBER
       buyer read ORDER.json REPLY.edi
       buyer follow ORDER.json [REPLY.edi ...]`

// storedOrder is what the service keeps of an order.
type storedOrder struct {
	Order     poack.Order
	PackSizes []poack.PackSize
}

func main() {
	if err := run(os.Args[1:], time.Now(), os.Stdout); err != nil {
		fmt.Fprintln(os.Stderr, err)
		os.Exit(1)
	}
}

func run(args []string, now time.Time, out io.Writer) error {
	isFollow := len(args) >= 2 && args[0] == "follow"
	if !isFollow && (len(args) != 3 || (args[0] != "write" && args[0] != "read")) {
		return errors.New(usage)
	}
	stored, err := load(args[1])
	if err != nil {
		return err
	}
	if isFollow {
		return follow(stored, args[2:], out)
	}
	if args[0] == "write" {
		return write(stored, args[2], now, out)
	}
	return read(stored, args[2], out)
}

func load(path string) (storedOrder, error) {
	var stored storedOrder
	file, err := os.Open(path)
	if err != nil {
		return stored, err
	}
	defer file.Close()
	decoder := json.NewDecoder(file)
	decoder.DisallowUnknownFields()
	err = decoder.Decode(&stored)
	return stored, err
}

func write(stored storedOrder, controlNumber string, now time.Time, out io.Writer) error {
	number, err := strconv.Atoi(controlNumber)
	if err != nil {
		return fmt.Errorf("control number: %w", err)
	}
	text, err := poack.WriteOrder(stored.Order, stored.PackSizes, poack.Transmission{
		ControlNumber: number,
		Date:          poack.TimeDate{Year: now.Year(), Month: int(now.Month()), Day: now.Day()},
		Hour:          now.Hour(),
		Minute:        now.Minute(),
	})
	if err != nil {
		return err
	}
	_, err = io.WriteString(out, text)
	return err
}

func read(stored storedOrder, path string, out io.Writer) error {
	reply, err := os.ReadFile(path)
	if err != nil {
		return err
	}
	lines, err := poack.ReadAcknowledgment(stored.Order, stored.PackSizes, reply)
	var refusal poack.Refusal
	if errors.As(err, &refusal) {
		return fmt.Errorf("reply refused (%s): %w", refusal.Reason, err)
	} else if err != nil {
		return err
	}
	for _, line := range lines {
		if _, err := io.WriteString(out, describeLine(line)); err != nil {
			return err
		}
	}
	return nil
}

func follow(stored storedOrder, paths []string, out io.Writer) error {
	var replies [][]byte
	for _, path := range paths {
		reply, err := os.ReadFile(path)
		if err != nil {
			return err
		}
		replies = append(replies, reply)
	}
	lines, err := poack.FollowOrder(stored.Order, stored.PackSizes, replies)
	var refused poack.RefusedReply
	if errors.As(err, &refused) {
		return fmt.Errorf("%s refused (%s): %w", paths[refused.Place-1], refused.Refusal.Reason, err)
	} else if err != nil {
		return err
	}
	for _, line := range lines {
		if _, err := io.WriteString(out, describeFollowedLine(line)); err != nil {
			return err
		}
	}
	return nil
}
