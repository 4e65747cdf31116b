package pooler

import (
	"fmt"
	"time"
)

// A Day counts days from January 1, 1970, so today+7 is a week from today.
type Day int64

const secondsPerDay = 24 * 60 * 60

// DayOf returns the date that t has in its own time zone.
func DayOf(t time.Time) Day {
	year, month, day := t.Date()
	return Day(time.Date(year, month, day, 0, 0, 0, 0, time.UTC).Unix() / secondsPerDay)
}

// Time returns the start of the day in UTC.
func (d Day) Time() time.Time { return time.Unix(int64(d)*secondsPerDay, 0).UTC() }

func (d Day) String() string { return d.Time().Format(time.DateOnly) }

// Cents is an amount of money. It prints as 12.50.
type Cents int64

func (c Cents) String() string {
	if c < 0 {
		return fmt.Sprintf("-%d.%02d", -(c / 100), -(c % 100))
	}
	return fmt.Sprintf("%d.%02d", c/100, c%100)
}

// A Supplier is someone that the shop orders from.
type Supplier struct {
	Name     string
	Minimum  Cents // What an order has to come to, at rounded-down prices, to ship free.
	LeadDays int   // The calendar days from sending an order to having its books.
	Fee      Cents // What it charges to ship an order that's below Minimum.
}

// An Offer is a title that a supplier has.
type Offer struct {
	Supplier  string
	ISBN      string
	ListPrice Cents
	Discount  int // In hundredths of a percent, so 4250 is 42.5% off.
}

// A Request is a customer's wish for some copies of a title.
type Request struct {
	ID       string // The shop's own name for it, which can't be used twice.
	Customer string
	ISBN     string
	Quantity int
	Promised Day // The day by which the books should be in the shop.
}

// A State says where a copy is. Received, Canceled and Unobtainable copies are closed for good.
type State string

const (
	InBasket     State = "in a basket"
	OnOrder      State = "on order"
	Received     State = "received"
	Canceled     State = "canceled"
	Unobtainable State = "unobtainable"
)

// A Copy is one book of a request.
type Copy struct {
	Request   string
	Customer  string
	ISBN      string
	Promised  Day
	State     State
	Supplier  string // Set if it's InBasket or OnOrder.
	Order     int    // Set if it's OnOrder.
	Canceling bool   // It was canceled OnOrder, and will close when the supplier replies.
}

// A Notice is news of a copy, as the call left it. Its date has been revised if Promised isn't
// WasPromised.
type Notice struct {
	Copy
	WasPromised Day
}

// A Line is some copies of a title, at the price of one after the discount, rounded up.
type Line struct {
	ISBN     string
	Price    Cents
	Quantity int
}

// A Basket is the customers' copies that are waiting for one supplier.
type Basket struct {
	Supplier  string
	Lines     []Line
	Subtotal  Cents // At rounded-up prices.
	Minimum   Cents
	Shortfall Cents // How far it is below Minimum at rounded-down prices, or 0 if it ships free.
	SendBy    Day   // The last day that keeps all its promises.
	Shipping  Cents // The supplier's Fee if it's short, and otherwise 0.
}

// A StockLine is shelf stock on an order, and how much of it the supplier has answered for.
type StockLine struct {
	Line
	Received    int
	Unavailable int
}

// A Reason says why an order went. Only a PromiseDue order pays for shipping.
type Reason string

const (
	MinimumMet Reason = "minimum met"
	ToppedUp   Reason = "topped up"
	PromiseDue Reason = "promise due"
)

// An Order is what to send to a supplier: both Requested and Stock, which may share a title.
type Order struct {
	Number    int // They count up from 1.
	Supplier  string
	Placed    Day
	Expected  Day
	Reason    Reason
	Requested []Line
	Stock     []StockLine
	Total     Cents // Without shipping.
	Shipping  Cents // The supplier's Fee on the day that it was placed if it's PromiseDue, and otherwise 0.
}

// A Reply is some copies of one title on an order, which have arrived or can't be supplied.
type Reply struct {
	Order    int
	ISBN     string
	Quantity int
	// Reference tells a repeat from a new reply, and may be a delivery note's number. A reply without
	// one isn't protected from being taken twice. A repeat gives ErrDuplicateReply, or
	// ErrConflictingReply if just its Quantity differs, so two lines for a title can't share one.
	Reference string
}

// A Budget is the most that top-ups may cost in all, and what they have cost.
type Budget struct {
	Limit Cents
	Spent Cents
}
