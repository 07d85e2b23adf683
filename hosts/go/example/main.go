package main

import (
	"fmt"
	"log"

	"stet/poack"
)

const reply = `ISA*00**00**ZZ*ACME*ZZ*PARTSCO*270108*1015*U*00401*7*0*P*>~
GS*PR*ACME*PARTSCO*20270108*1015*7*X*004010~ST*855*1~
BAK*00*AC*PO-1001~
PO1*1*1000*EA*0.125~
ACK*IA*600*EA~
ACK*IB*400*EA*067*20270301~
SE*6*1~GE*1*7~IEA*1*7~`

func main() {
	price, err := poack.ParseMoney("12.50")
	if err != nil {
		log.Fatal(err)
	}
	order := poack.Order{
		Number: "PO-1001", Buyer: "PARTSCO", Supplier: "ACME", Currency: "USD",
		Date: poack.TimeDate{Year: 2027, Month: 1, Day: 7},
		Lines: []poack.OrderLine{{
			Number: 1, Part: "BOLT-M8", Quantity: 10, Unit: "BX", Price: price,
			Due: poack.TimeDate{Year: 2027, Month: 2, Day: 1},
		}},
	}
	packSizes := []poack.PackSize{{Part: "BOLT-M8", Unit: "BX", Pieces: 100}}

	reports, err := poack.ReadAcknowledgment(order, packSizes, []byte(reply))
	if err != nil {
		log.Fatal(err)
	}
	for _, report := range reports {
		fmt.Printf("line %d is %s\n", report.Number, report.Status)
		for _, portion := range report.Portions {
			fmt.Printf("  %d pieces are %s\n", portion.Pieces, portion.Outcome)
		}
	}
}
