import ./order { Money }

fn change(
  ordered: Price,
  ordered_pieces: PiecesPerUnit,
  quoted: Price,
  quoted_pieces: PiecesPerUnit,
) -> PriceChange {
  compare(
    UnitPrice { amount: ordered, pieces: ordered_pieces },
    UnitPrice { amount: quoted, pieces: quoted_pieces },
  )
}

test change {
  12.50, 100, 0.125, 1       => :same
  12.50, 100, 125, 1000      => :same
  1, 128, 0.0078125, 1       => :same
  0, 100, 0, 1               => :same
  10, 12, 0.83, 1            => :rounded
  10, 12, 0.8333, 1          => :rounded
  10, 12, 0.833333333, 1     => :rounded
  0.8333, 1, 10, 12          => :rounded
  10, 12, 0.8334, 1          => :higher
  10, 12, 0.84, 1            => :higher
  10, 12, 0.8, 1             => :lower
  12.50, 100, 0.13, 1        => :higher
  12.50, 100, 0.12, 1        => :lower
  12.50, 100, 12.50, 50      => :higher
  0.125, 1, 125.04, 1000     => :higher
  12.504, 100, 12.50, 100    => :lower
  0.40, 100, 0, 1            => :lower
  0, 100, 0.000000001, 1     => :higher
  999_999_999, 1, 1, 999_999 => :lower
}

type Cents = Int where 500 <= it <= 1_000_000
type BoxSize = Int where 2 <= it <= 1000

test "a box's price, divided and rounded to four places, is never a price change" (
  cents: Cents,
  pieces: BoxSize,
) {
  ten_thousandths = (cents * 200 + pieces) / (2 * pieces)
  result =
    change(Money.units(cents * 10_000_000), pieces, Money.units(ten_thousandths * 100_000), 1)
  expect not result.is_repricing()
}
