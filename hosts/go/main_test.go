package main

import (
	"errors"
	"io"
	"os"
	"strings"
	"testing"
	"time"

	"stet/poack"
)

var now = time.Date(2027, 1, 7, 9, 30, 0, 0, time.UTC)

func sampleOrder(t *testing.T) storedOrder {
	t.Helper()
	stored, err := load("testdata/order.json")
	if err != nil {
		t.Fatal(err)
	}
	return stored
}

func sample(t *testing.T, name string) string {
	t.Helper()
	data, err := os.ReadFile("testdata/" + name)
	if err != nil {
		t.Fatal(err)
	}
	return string(data)
}

func expectOutput(t *testing.T, want string, args ...string) {
	t.Helper()
	var out strings.Builder
	if err := run(args, now, &out); err != nil {
		t.Fatal(err)
	}
	if out.String() != want {
		t.Errorf("got:\n%s\nwant:\n%s", out.String(), want)
	}
}

func TestWrite(t *testing.T) {
	expectOutput(t, sample(t, "order.edi"), "write", "testdata/order.json", "42")
}

func TestMissingPackSizeIsTheCallersMistake(t *testing.T) {
	stored := sampleOrder(t)
	stored.PackSizes = nil
	var invalid poack.InvalidOrder
	if err := write(stored, "42", now, io.Discard); !errors.As(err, &invalid) {
		t.Errorf("got %v, want an InvalidOrder", err)
	}
}

func TestValuesOutOfRangeAreRejected(t *testing.T) {
	for name, spoil := range map[string]func(*poack.OrderLine){
		"no quantity":    func(line *poack.OrderLine) { line.Quantity = 0 },
		"negative price": func(line *poack.OrderLine) { line.Price = poack.MoneyFromUnits(-1) },
		"line break":     func(line *poack.OrderLine) { line.Part = "BOLT\nM8" },
		"delimiter":      func(line *poack.OrderLine) { line.Unit = "B*" },
		"February 30":    func(line *poack.OrderLine) { line.Due.Day = 30 },
	} {
		stored := sampleOrder(t)
		spoil(&stored.Order.Lines[0])
		if err := write(stored, "42", now, io.Discard); !errors.Is(err, poack.ErrInvalidArgument) {
			t.Errorf("%s: got %v, want ErrInvalidArgument", name, err)
		}
	}
}
