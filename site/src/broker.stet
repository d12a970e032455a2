// What the broker knows.
import ./days { Day }
import ./quotes { Quote, quote_at }
import ./tape { yard }

pub type Broker { pub readonly day: Day, pub readonly prices: List<Quote> = [] }
  // He reads the prices in the order in which they were printed, and misses none.
  claim every at, price in @prices { price == quote_at(@day, at) }
  // He reads nothing after the one that ruins him.
  claim @prices.size <= @day.morning + 1

pub fn Broker.new(day: Day) -> Broker { Broker { day } }

pub fn Broker.is_stopped(self) -> Bool {
  claim result == (@prices.size > @day.morning)

  @prices.last() is some(price) and price.is_ruinous()
}

// He reads each quotation as soon as its first inch is in his hand.
pub fn Broker.read_to(edit self, position: Int) {
  claim @day == old @day
  claim @is_stopped() == (old @is_stopped() or position > @day.news())
  claim @is_stopped() or @prices.size * yard >= position
  claim @prices.size == old @prices.size or (@prices.size - 1) * yard < position

  while not @is_stopped() and @prices.size * yard < position {
    @prices.push(quote_at(@day, @prices.size))
  }
}
