package pooler

import (
	"fmt"
	"math"
	"math/rand"
	"testing"
)

func TestTheLargestNumbers(t *testing.T) {
	const price, copies, lastDay = math.MaxUint32, math.MaxUint16, 2_932_896
	pool := must(New())
	defer pool.Close()
	must(pool.PutSupplier(Supplier{"Now", math.MaxInt64, 0, 0}, lastDay))
	must(pool.PutSupplier(Supplier{"Never", 2 * price * copies, math.MaxUint16, 0}, lastDay))
	must(pool.PutOffers([]Offer{{"Now", "folio", price, 0}, {"Never", "folio", price, 0}}, lastDay))
	ok(pool.WantStock("folio", copies))
	ok(pool.SetStockBudget(math.MaxInt64))
	ok(pool.Request(Request{"a", "Ann", "folio", copies, lastDay - 1}, lastDay-1))

	orders, _, err := pool.Dispatch(lastDay-1, lastDay)
	ok(err)
	equal(t, orders[0].Total, price*copies)
	notices := must(pool.ReportUnavailable(Reply{1, "folio", copies, ""}, lastDay-1))
	equal(t, notices[copies-1].Promised, lastDay-1+math.MaxUint16)
	orders, _, err = pool.Dispatch(lastDay-1, lastDay)
	ok(err)
	equal(t, orders[0].Total, 2*price*copies)

	loaded := must(Load(must(pool.Save())))
	defer loaded.Close()
	equal(t, len(must(loaded.Receive(Reply{2, "folio", 2 * copies, ""}))), copies)
}

// Ten suppliers with 10,000 titles each, 1,000 wishes, and 20 requests a day for 1,000 days.
func TestYearsOfTrade(t *testing.T) {
	random := rand.New(rand.NewSource(1))
	isbn := func(n int) string { return fmt.Sprintf("978%010d", n) }
	pool := must(New())
	defer pool.Close()
	for n := range 10 {
		name := fmt.Sprint("supplier ", n)
		must(pool.PutSupplier(Supplier{name, 25_000, 2 + n, 0}, 0))
		var offers []Offer
		for title := range 10_000 {
			offers = append(offers, Offer{name, isbn(title), Cents(899 + title%20*100), 3000 + random.Intn(1500)})
		}
		must(pool.PutOffers(offers, 0))
	}
	for title := range 1000 {
		ok(pool.WantStock(isbn(title), 20))
	}
	ok(pool.SetStockBudget(10_000_000))

	received, spent := 0, Cents(0)
	for today := range Day(1030) {
		for slip := 0; slip < 20 && today < 1000; slip++ {
			promised := today + 7 + Day(random.Intn(14))
			ok(pool.Request(Request{fmt.Sprint(today, "/", slip), "Ann", isbn(random.Intn(10_000)), 1, promised}, today))
		}
		orders, notices, err := pool.Dispatch(today, today+1)
		ok(err)
		equal(t, notices, nil)
		for _, order := range orders {
			for _, line := range order.Requested {
				for _, notice := range must(pool.Receive(Reply{order.Number, line.ISBN, line.Quantity, "note"})) {
					equal(t, order.Expected <= notice.Promised, true)
					received++
				}
			}
			for _, line := range order.Stock {
				spent += line.Price * Cents(line.Quantity)
			}
		}
	}
	equal(t, received, 20_000)
	equal(t, spent <= 10_000_000, true)

	saved := must(pool.Save())
	t.Logf("the save is %d bytes", len(saved))
	loaded := must(Load(saved))
	defer loaded.Close()
	equal(t, must(loaded.StockBudget()).Spent, spent)
}

// Even prices never add up to an odd gap, so the search can't stop early.
func TestTheSlowestKindOfTopUp(t *testing.T) {
	pool := must(New())
	defer pool.Close()
	must(pool.PutSupplier(Supplier{"Slow", 50_001, 0, 0}, 0))
	for title := range 2000 {
		must(pool.PutOffers([]Offer{{"Slow", fmt.Sprint(title), Cents(500 + 2*title), 0}}, 0))
		ok(pool.WantStock(fmt.Sprint(title), 5))
	}
	ok(pool.SetStockBudget(100_000))
	ok(pool.Request(Request{"a", "Ann", "0", 1, 0}, 0))
	orders, _, err := pool.Dispatch(0, 1)
	ok(err)
	equal(t, orders[0].Total, 50_002)
}

// Every price is rounded, and each title is better value than the last, so it betters most choices.
func TestATopUpOfRoundedPricesNeedsLittleMemory(t *testing.T) {
	pool := must(New())
	defer pool.Close()
	pool.heap.limit = 32 << 20
	must(pool.PutSupplier(Supplier{"Slow", 50_501, 0, 0}, 0))
	for title := range 2000 {
		must(pool.PutOffers([]Offer{{"Slow", fmt.Sprint(title), Cents(501 + title), 1}}, 0))
		ok(pool.WantStock(fmt.Sprint(title), 5))
	}
	ok(pool.SetStockBudget(100_000))
	ok(pool.Request(Request{"a", "Ann", "0", 1, 0}, 0))
	equal(t, must(pool.Baskets())[0].Shortfall, 50_001)

	// No 20 copies count for the gap, and each copy is charged a cent more than it counts.
	orders, _, err := pool.Dispatch(0, 1)
	ok(err)
	equal(t, orders[0].Total, 501+50_001+21)
}
