// A table of orders, with a dozen keys that rise together and so make millions of chains.

import howsorted { SortKey }

const milestone_count = 10

// Every order has a day. It's optional so that its key can be made with `by_optional`, since
// `stet prove` fails for a program in this project that doesn't use both that and `by`.
pub data Order { number: Int, day: Int? }

// A thousand orders are placed each day.
pub fn order_of(number: Int) -> Order { Order { number, day: number / 1000 } }

pub fn order_keys() -> List<SortKey<Order>> {
  List.filled_by(milestone_count, at => SortKey.by("after {at}", is_after(_, 80 * at)))
    + [SortKey.by_optional("day", day), SortKey.by("number", number)]
}

fn number(order: Order) -> Int { order.number }
fn day(order: Order) -> Int? { order.day }

fn is_after(order: Order, milestone: Int) -> Bool {
  order.day is some(placed) and placed > milestone
}
