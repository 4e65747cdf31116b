// Demo plays a fortnight at a bookshop that's shut on Sundays. It keeps the calendar, and "sends"
// orders and customers' messages by printing them.
package main

import (
	"fmt"
	"log"
	"time"

	"bookshop/pooler"
)

// The pooler takes any text as an ISBN, so the demo uses titles.
const (
	emma        = "Emma"
	middlemarch = "Middlemarch"
	piranesi    = "Piranesi"
	stoner      = "Stoner"
)

type shop struct {
	pool  *pooler.Pool
	today pooler.Day
}

func main() {
	monday := pooler.DayOf(time.Date(2027, time.January, 4, 0, 0, 0, 0, time.UTC))
	s := &shop{pool: must(pooler.New()), today: monday}
	defer s.pool.Close()
	s.setUp()

	for ; s.today < monday+14; s.today = nextOpenDay(s.today) {
		switch s.today - monday {
		case 0:
			s.request("slip-1", "Ada", middlemarch, 1, 11)
			s.request("slip-2", "Ben", stoner, 1, 14)
		case 1:
			s.request("slip-3", "Cy", piranesi, 1, 10)
		case 2:
			check(s.pool.Cancel("slip-2"))
			s.say("Ben cancels")
		case 3:
			s.request("slip-4", "the book club", stoner, 4, 4)
		case 5:
			s.tell(must(s.pool.Receive(pooler.Reply{Order: 1, ISBN: stoner, Quantity: 4, Reference: "S-81"})))
		case 10:
			s.tell(must(s.pool.Receive(pooler.Reply{Order: 2, ISBN: middlemarch, Quantity: 1, Reference: "H-17"})))
			s.tell(must(s.pool.Receive(pooler.Reply{Order: 2, ISBN: emma, Quantity: 3, Reference: "H-17"})))
			s.say("Harbor has run out of %s", piranesi)
			shortage := pooler.Reply{Order: 2, ISBN: piranesi, Quantity: 1, Reference: "H-17"}
			s.tell(must(s.pool.ReportUnavailable(shortage, s.today)))
		case 12:
			s.tell(must(s.pool.Receive(pooler.Reply{Order: 3, ISBN: piranesi, Quantity: 1, Reference: "S-94"})))
		}
		s.closeForTheDay()
	}

	budget := must(s.pool.StockBudget())
	fmt.Printf("Top-ups took %v of the %v stock budget.\n", budget.Spent, budget.Limit)
}

func (s *shop) setUp() {
	must(s.pool.PutSupplier(pooler.Supplier{Name: "Harbor", Minimum: 3500, LeadDays: 5}, s.today))
	must(s.pool.PutSupplier(pooler.Supplier{Name: "Swift", Minimum: 4000, LeadDays: 2}, s.today))
	listPrices := map[string]pooler.Cents{emma: 999, middlemarch: 1400, piranesi: 1800, stoner: 1695}
	for title, price := range listPrices {
		must(s.pool.PutOffers([]pooler.Offer{
			{Supplier: "Harbor", ISBN: title, ListPrice: price, Discount: 4250},
			{Supplier: "Swift", ISBN: title, ListPrice: price, Discount: 3500},
		}, s.today))
	}
	check(s.pool.WantStock(emma, 4))
	check(s.pool.WantStock(stoner, 2))
	check(s.pool.SetStockBudget(3000))
}

func (s *shop) request(id, customer, title string, quantity int, within pooler.Day) {
	request := pooler.Request{
		ID: id, Customer: customer, ISBN: title, Quantity: quantity, Promised: s.today + within,
	}
	check(s.pool.Request(request, s.today))
	s.say("promise %s %d x %s by %s", customer, quantity, title, date(request.Promised))
}

func (s *shop) closeForTheDay() {
	orders, notices, err := s.pool.Dispatch(s.today, nextOpenDay(s.today))
	check(err)

	// A real shop would store s.pool.Save() here, before it sends anything.
	s.tell(notices)
	for _, order := range orders {
		s.say("send order %d to %s for %v (%s)", order.Number, order.Supplier, order.Total, order.Reason)
		for _, line := range order.Requested {
			s.say("  %d x %s at %v", line.Quantity, line.ISBN, line.Price)
		}
		for _, line := range order.Stock {
			s.say("  %d x %s at %v, for the shelf", line.Quantity, line.ISBN, line.Price)
		}
	}
}

func (s *shop) tell(notices []pooler.Notice) {
	for i, notice := range notices {
		if i > 0 && notice == notices[i-1] {
			continue // Each copy has a notice, but one message will do.
		}
		switch {
		case notice.State == pooler.Received:
			s.say("tell %s that %s is in", notice.Customer, notice.ISBN)
		case notice.State == pooler.Unobtainable:
			s.say("tell %s that nobody has %s", notice.Customer, notice.ISBN)
		case notice.Promised != notice.WasPromised:
			s.say("tell %s that %s is now due %s", notice.Customer, notice.ISBN, date(notice.Promised))
		}
	}
}

func nextOpenDay(day pooler.Day) pooler.Day {
	if day.Time().Weekday() == time.Saturday {
		return day + 2
	}
	return day + 1
}

func (s *shop) say(format string, args ...any) {
	fmt.Printf("%-10s  %s\n", date(s.today), fmt.Sprintf(format, args...))
}

func date(day pooler.Day) string { return day.Time().Format("Mon Jan 2") }

func must[T any](value T, err error) T {
	check(err)
	return value
}

func check(err error) {
	if err != nil {
		log.Fatal(err)
	}
}
