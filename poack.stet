// Writes X12-style purchase orders, and reads suppliers' acknowledgments against them.
