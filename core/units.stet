// The kinds of number that the pooler counts in.

import time

// A count of days from January 1, 1970, in the years 0 to 9999.
pub type Day = time.DayNumber

pub spec fn is_day(day: Int) -> Bool { -719_528 <= day <= 2_932_896 }

// The days from sending an order to having its books in the shop.
pub type LeadDays = Int where 0 <= it <= 65_535

// A Day, or a lead time after one, since a revised date can fall after the last Day.
pub type PromisedDay = Int where -719_528 <= it <= 2_932_896 + 65_535

pub type Cents = Int where it >= 0

// One copy's price in cents. It has 32 bits and a Quantity has 16, which leaves room for totals.
pub type Price = Int where 0 <= it <= 4_294_967_295
pub type Quantity = Int where 1 <= it <= max_quantity
pub const max_quantity = 65_535

// What a supplier charges, in cents, to ship an order that's below its minimum.
pub type Fee = Int where 0 <= it <= 4_294_967_295

// Hundredths of a percent, so 4250 is 42.5% off.
pub type Discount = Int where 0 <= it <= 10_000
