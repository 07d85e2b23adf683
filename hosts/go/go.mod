module buyer

go 1.24

require stet/poack v0.0.0

replace stet/poack => ../../dist/go
