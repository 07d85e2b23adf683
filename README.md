# poack

A library for Go that writes X12-style purchase orders, and reads suppliers' acknowledgments
against them.
