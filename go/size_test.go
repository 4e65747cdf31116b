package pooler

import (
	"fmt"
	"math"
	"math/rand"
	"slices"
	"testing"
)

func TestTheLargestNumbers(t *testing.T) {
	const price, copies, lastDay = math.MaxUint32, math.MaxUint16, 2_932_896
	pool := must(New())
	defer pool.Close()
	must(pool.PutSupplier(Supplier{"Now", math.MaxInt64, 0, 0}, lastDay))
	must(pool.PutSupplier(Supplier{"Never", 2 * price * copies, math.MaxUint16, 0}, lastDay))
	must(pool.PutOffers([]Offer{{"Now", "folio", price, 0}, {"Never", "folio", price, 0}}, lastDay))
	ok(pool.WantStock("folio", copies))
	ok(pool.SetStockBudget(math.MaxInt64))
	ok(pool.Request(Request{"a", "Ann", "folio", copies, lastDay - 1}, lastDay-1))

	orders, _, err := pool.Dispatch(lastDay-1, lastDay)
	ok(err)
	equal(t, orders[0].Total, price*copies)
	notices := must(pool.ReportUnavailable(Reply{1, "folio", copies, ""}, lastDay-1))
	equal(t, notices[copies-1].Promised, lastDay-1+math.MaxUint16)
	orders, _, err = pool.Dispatch(lastDay-1, lastDay)
	ok(err)
	equal(t, orders[0].Total, 2*price*copies)

	loaded := must(Load(must(pool.Save())))
	defer loaded.Close()
	equal(t, len(must(loaded.Receive(Reply{2, "folio", 2 * copies, ""}))), copies)
}

func TestChangingTheLargestRequest(t *testing.T) {
	const suppliers, copies, firstDay, lastDay = 100, math.MaxUint16, -719_528, 2_932_896
	pool := must(New())
	defer pool.Close()
	for n := range suppliers {
		name := fmt.Sprint(n)
		must(pool.PutSupplier(Supplier{name, 0, n, 0}, 0))
		must(pool.PutOffers([]Offer{{name, "folio", Cents(1000 - n), 0}}, 0))
	}
	ok(pool.Request(Request{"a", "Ann", "folio", copies, 0}, 0))

	book := Copy{Request: "a", Customer: "Ann", ISBN: "folio", Promised: lastDay, State: InBasket, Supplier: "99"}
	equal(t, must(pool.ChangeDate("a", lastDay, firstDay)), slices.Repeat([]Notice{{book, 0}}, copies))
	refused(t, errorOf(pool.ChangeDate("a", firstDay, lastDay)), ErrTooSoon)
	_, _, err := pool.Dispatch(0, 1)
	ok(err)
	refused(t, errorOf(pool.ChangeDate("a", firstDay, lastDay)), ErrTooSoon)
	book.Promised, book.State, book.Order = 99, OnOrder, 1
	equal(t, must(pool.ChangeDate("a", 99, firstDay)), slices.Repeat([]Notice{{book, lastDay}}, copies))
}

func TestYearsOfTrade(t *testing.T) {
	equal(t, tradeForYears(t, 0, 10_000_000).moved, 0)
}

// There's no stock budget here, since top-ups are what take the time.
func TestYearsOfTradeWithFees(t *testing.T) {
	const fee = 1400
	plain, pooled := tradeForYears(t, 0, 0), tradeForYears(t, fee, 0)
	t.Logf("without pooling %+v, and with it %+v", plain, pooled)
	equal(t, pooled.paid < plain.paid+fee*Cents(plain.shortOrders), true)
}

type trade struct {
	paid        Cents // For books and shipping.
	shortOrders int
	moved       int
}

// Ten suppliers with 10,000 titles each, 1,000 wishes, and 20 requests a day for 1,000 days.
func tradeForYears(t *testing.T, fee, budget Cents) (result trade) {
	random := rand.New(rand.NewSource(1))
	isbn := func(n int) string { return fmt.Sprintf("978%010d", n) }
	pool := must(New())
	defer pool.Close()
	for n := range 10 {
		name := fmt.Sprint("supplier ", n)
		must(pool.PutSupplier(Supplier{name, 25_000, 2 + n, fee}, 0))
		var offers []Offer
		for title := range 10_000 {
			offers = append(offers, Offer{name, isbn(title), Cents(899 + title%20*100), 3000 + random.Intn(1500)})
		}
		must(pool.PutOffers(offers, 0))
	}
	for title := range 1000 {
		ok(pool.WantStock(isbn(title), 20))
	}
	ok(pool.SetStockBudget(budget))

	received, spent := 0, Cents(0)
	for today := range Day(1030) {
		for slip := 0; slip < 20 && today < 1000; slip++ {
			promised := today + 7 + Day(random.Intn(14))
			ok(pool.Request(Request{fmt.Sprint(today, "/", slip), "Ann", isbn(random.Intn(10_000)), 1, promised}, today))
		}
		orders, notices, err := pool.Dispatch(today, today+1)
		ok(err)
		for _, notice := range notices {
			equal(t, notice.Promised, notice.WasPromised)
			result.moved++
		}
		for _, order := range orders {
			result.paid += order.Total + order.Shipping
			if order.Reason == PromiseDue {
				result.shortOrders++
			}
			for _, line := range order.Requested {
				for _, notice := range must(pool.Receive(Reply{order.Number, line.ISBN, line.Quantity, "note"})) {
					equal(t, order.Expected <= notice.Promised, true)
					received++
				}
			}
			for _, line := range order.Stock {
				spent += line.Price * Cents(line.Quantity)
			}
		}
	}
	equal(t, received, 20_000)
	equal(t, spent <= budget, true)

	saved := must(pool.Save())
	t.Logf("the save is %d bytes", len(saved))
	loaded := must(Load(saved))
	defer loaded.Close()
	equal(t, must(loaded.StockBudget()).Spent, spent)
	return result
}

// Even prices never add up to an odd gap, so the search can't stop early.
func TestTheSlowestKindOfTopUp(t *testing.T) {
	pool := must(New())
	defer pool.Close()
	must(pool.PutSupplier(Supplier{"Slow", 50_001, 0, 0}, 0))
	for title := range 2000 {
		must(pool.PutOffers([]Offer{{"Slow", fmt.Sprint(title), Cents(500 + 2*title), 0}}, 0))
		ok(pool.WantStock(fmt.Sprint(title), 5))
	}
	ok(pool.SetStockBudget(100_000))
	ok(pool.Request(Request{"a", "Ann", "0", 1, 0}, 0))
	orders, _, err := pool.Dispatch(0, 1)
	ok(err)
	equal(t, orders[0].Total, 50_002)
}

// Every price is rounded, and each title is better value than the last, so it betters most choices.
func TestATopUpOfRoundedPricesNeedsLittleMemory(t *testing.T) {
	pool := must(New())
	defer pool.Close()
	pool.heap.limit = 32 << 20
	must(pool.PutSupplier(Supplier{"Slow", 50_501, 0, 0}, 0))
	for title := range 2000 {
		must(pool.PutOffers([]Offer{{"Slow", fmt.Sprint(title), Cents(501 + title), 1}}, 0))
		ok(pool.WantStock(fmt.Sprint(title), 5))
	}
	ok(pool.SetStockBudget(100_000))
	ok(pool.Request(Request{"a", "Ann", "0", 1, 0}, 0))
	equal(t, must(pool.Baskets())[0].Shortfall, 50_001)

	// No 20 copies count for the gap, and each copy is charged a cent more than it counts.
	orders, _, err := pool.Dispatch(0, 1)
	ok(err)
	equal(t, orders[0].Total, 501+50_001+21)
}

// Each basket joins the next, so the first supplier's copies move 99 times.
func TestTheLongestChainOfJoins(t *testing.T) {
	const suppliers, copies = 100, 50
	pool := must(New())
	defer pool.Close()
	for n := range suppliers {
		name := fmt.Sprint(n)
		must(pool.PutSupplier(Supplier{name, math.MaxInt64, 0, math.MaxUint32}, 0))
		var offers []Offer
		for title := range n + 1 {
			offers = append(offers, Offer{name, fmt.Sprint(title), Cents(1000 + n), 0})
		}
		must(pool.PutOffers(offers, 0))
	}
	for title := range suppliers {
		ok(pool.Request(Request{fmt.Sprint(title), "Ann", fmt.Sprint(title), copies, 0}, 0))
	}

	orders, notices, err := pool.Dispatch(0, 1)
	ok(err)
	equal(t, len(orders), 1)
	equal(t, orders[0].Total, suppliers*copies*(1000+suppliers-1))
	equal(t, orders[0].Shipping, math.MaxUint32)
	equal(t, len(notices), (suppliers-1)*copies)
}
