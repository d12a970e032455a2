// What's printed on the tape: one quotation to the yard. The prices are invented.
import ./days { Day }

pub table Stock | symbol: Str  | opening: Int {
  steel         | "U.S.STEEL"  | 210
  radio         | "RADIO"      | 84
  woolworth     | "WOOLWORTH"  | 92
  anaconda      | "ANACONDA"   | 106
  motors        | "GEN.MOTORS" | 62
  telephone     | "AM.TEL"     | 280
  auburn        | "AUBURN"     | 335
  electric      | "GEN.ELEC"   | 340
  ward          | "MONT.WARD"  | 96
  central       | "NY.CENTRAL" | 215
  can           | "AM.CAN"     | 165
}

// A price is in quarters of a dollar.
pub data Quote { stock: Stock, quarters: Int }

// The broker can stand anything short of a stock's losing half its value.
pub fn Quote.is_ruinous(self) -> Bool { @quarters * 2 <= @stock.opening * 4 }

pub fn Quote.label(self) -> Text { "{@stock.symbol} {@quarters / 4}{fraction(@quarters % 4)}" }

table fraction(quarters: Int) -> Str {
  1    => "¼"
  2    => "½"
  3    => "¾"
  else => ""
}

// Returns the quotation that's on this yard of a day's tape, counting from 0.
pub fn quote_at(day: Day, yard: Int) -> Quote {
  require yard >= 0
  claim result.is_ruinous() == (yard == day.morning)

  stock = Stock.all[yard % Stock.all.size]
  opening = stock.opening * 4
  drift = (yard % 23 * 7 + day.date) % 23
  quarters = if yard < day.morning {
    opening + drift
  } else if yard == day.morning {
    opening / 5
  } else {
    opening * 3 / 4 - drift
  }

  Quote { stock, quarters }
}

expect quote_at(:monday, 0).label() == "U.S.STEEL 215¼"
expect quote_at(:monday, 9).label() == "NY.CENTRAL 43"
