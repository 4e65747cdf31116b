package pooler

import (
	"errors"
	"fmt"
	"math"
	"reflect"
	"slices"
	"strings"
	"sync"
	"sync/atomic"
	"testing"
	"time"
)

func must[T any](value T, err error) T {
	ok(err)
	return value
}

func ok(err error) {
	if err != nil {
		panic(err)
	}
}

func errorOf[T any](_ T, err error) error { return err }

func equal[T any](t *testing.T, got, want T) {
	t.Helper()
	if !reflect.DeepEqual(got, want) {
		t.Errorf("got %+v, want %+v", got, want)
	}
}

func refused(t *testing.T, got, want error) {
	t.Helper()
	if !errors.Is(got, want) {
		t.Errorf("got error %v, want %v", got, want)
	}
}

func TestOpenSaveAndClose(t *testing.T) {
	pool := must(New())
	saved := must(pool.Save())
	pool.Close()
	pool.Close()
	refused(t, errorOf(pool.Save()), ErrClosed)

	loaded := must(Load(saved))
	defer loaded.Close()
	equal(t, must(loaded.Save()), saved)
	for _, damaged := range [][]byte{nil, {0xff}, saved[:len(saved)-1]} {
		refused(t, errorOf(Load(damaged)), ErrBadSave)
	}
}

// Emma costs 6.00 from Slow and 8.00 from Quick, and Dune costs 9.00 from Slow.
func shop(t *testing.T) *Pool {
	pool := must(New())
	t.Cleanup(pool.Close)
	must(pool.PutSupplier(Supplier{"Slow", 3000, 7, 0}, 0))
	must(pool.PutSupplier(Supplier{"Quick", 5000, 2, 0}, 0))
	must(pool.PutOffers([]Offer{
		{"Slow", "emma", 1000, 4000},
		{"Quick", "emma", 1000, 2000},
		{"Slow", "dune", 1500, 4000},
	}, 0))
	return pool
}

func TestACopyMovesBetweenBaskets(t *testing.T) {
	pool := shop(t)
	equal(t, must(pool.Earliest("emma", 10)), 12)
	ok(pool.Request(Request{"a", "Zoë", "emma", 1, 20}, 0))
	book := Copy{Request: "a", Customer: "Zoë", ISBN: "emma", Promised: 20, State: InBasket, Supplier: "Slow"}
	equal(t, must(pool.Copies("a")), []Copy{book})

	book.Supplier, book.Promised = "Quick", 21
	equal(t, must(pool.Withdraw("Slow", "emma", 19)), []Notice{{book, 20}})
	book.Supplier, book.State = "", Unobtainable
	equal(t, must(pool.Withdraw("Quick", "emma", 19)), []Notice{{book, 21}})
}

func TestARefusalLeavesThePoolAsItWas(t *testing.T) {
	pool := shop(t)
	ok(pool.Request(Request{"a", "", "emma", 1, 20}, 0))
	before := must(pool.Save())

	refused(t, pool.Request(Request{"a", "Bo", "emma", 1, 20}, 0), ErrDuplicateRequest)
	refused(t, pool.Request(Request{"b", "Bo", "emma", 1, 1}, 0), ErrTooSoon)
	refused(t, pool.Request(Request{"b", "Bo", "ulysses", 1, 20}, 0), ErrNotCarried)
	refused(t, pool.Request(Request{"b", "Bo", "emma", -1, 20}, 0), ErrInvalid)
	refused(t, pool.Request(Request{"b", "Bo", "emma", 1, 20}, math.MinInt64), ErrInvalid)
	refused(t, pool.Request(Request{"b", "B\xf6", "emma", 1, 20}, 0), ErrInvalid)
	refused(t, errorOf(pool.PutSupplier(Supplier{}, 0)), ErrInvalid)
	refused(t, errorOf(pool.Withdraw("Nobody", "emma", 0)), ErrUnknownSupplier)
	refused(t, pool.Cancel(""), ErrUnknownRequest)
	equal(t, pool.Cancel("b").Error(), "there's no request b")
	must(pool.PutOffers(nil, 0))

	equal(t, must(pool.Save()), before)
}

func TestAChangedSaveIsRefused(t *testing.T) {
	pool := shop(t)
	ok(pool.Request(Request{"a", "Ann", "dune", 1, 7}, 0))
	_, _, err := pool.Dispatch(0, 1)
	ok(err)
	ok(pool.Request(Request{"b", "Bo", "emma", 1, 30}, 0))
	saved := string(must(pool.Save()))

	for was, now := range map[string]string{
		`"number":1,"supplier":"Slow"`:  `"number":1,"supplier":"Nobody"`,
		`"supplier":"Slow","price":600`: `"supplier":"Nobody","price":600`,
		`"total":900`:                   `"total":901`,
		`"quantity":1`:                  `"quantity":2`,
		`"request":"b"`:                 `"request":"a"`,
		`{"on_order":{"order":1,"supplier":"Slow","is_canceled":false}}`: `{"in_basket":{"supplier":"Slow","price":900,"lead_days":7}}`,
	} {
		refused(t, errorOf(Load([]byte(strings.Replace(saved, was, now, 1)))), ErrBadSave)
	}
}

func TestDaysAndCentsPrint(t *testing.T) {
	evening := time.Date(2027, 1, 8, 23, 30, 0, 0, time.FixedZone("west", -8*60*60))
	equal(t, DayOf(evening).String(), "2027-01-08")
	equal(t, Cents(1205).String(), "12.05")
	equal(t, Cents(-5).String(), "-0.05")
}

func TestAnOrderFromBasketToShelf(t *testing.T) {
	pool := shop(t)
	ok(pool.WantStock("emma", 5))
	ok(pool.SetStockBudget(2500))
	ok(pool.Request(Request{"a", "Ann", "dune", 1, 12}, 0))
	dune := []Line{{"dune", 900, 1}}
	equal(t, must(pool.Baskets()), []Basket{{"Slow", dune, 900, 3000, 2100, 5, 0}})

	// The shop dispatches a day late.
	orders, notices, err := pool.Dispatch(6, 7)
	ok(err)
	book := Copy{Request: "a", Customer: "Ann", ISBN: "dune", Promised: 13, State: OnOrder, Supplier: "Slow", Order: 1}
	equal(t, notices, []Notice{{book, 12}})
	emma := Line{"emma", 600, 4}
	equal(t, orders, []Order{{1, "Slow", 6, 13, ToppedUp, dune, []StockLine{{emma, 0, 0}}, 3300, 0}})
	equal(t, must(pool.Baskets()), nil)

	pool = must(Load(must(pool.Save())))
	defer pool.Close()
	must(pool.ReportUnavailable(Reply{1, "emma", 1, ""}, 8))
	must(pool.Receive(Reply{1, "emma", 3, ""}))
	equal(t, must(pool.OrdersAfter(0))[0].Stock, []StockLine{{emma, 3, 1}})
	equal(t, must(pool.StockBudget()), Budget{2500, 1800})
	equal(t, must(pool.WantedStock("emma")), 2)

	book.State, book.Supplier, book.Order = Received, "", 0
	equal(t, must(pool.Receive(Reply{1, "dune", 1, ""})), []Notice{{book, 13}})
	refused(t, errorOf(pool.Receive(Reply{1, "dune", 1, ""})), ErrNotAwaited)
	refused(t, errorOf(pool.Receive(Reply{2, "dune", 1, ""})), ErrUnknownOrder)
	refused(t, pool.SetStockBudget(1799), ErrAlreadySpent)
}

func TestAShortOrderKeepsItsShipping(t *testing.T) {
	pool := shop(t)
	refused(t, errorOf(pool.PutSupplier(Supplier{"Slow", 3000, 7, -1}, 0)), ErrInvalid)
	must(pool.PutSupplier(Supplier{"Slow", 3000, 7, 1400}, 0))
	ok(pool.Request(Request{"a", "Ann", "dune", 1, 7}, 0))
	dune := []Line{{"dune", 900, 1}}
	equal(t, must(pool.Baskets()), []Basket{{"Slow", dune, 900, 3000, 2100, 0, 1400}})
	orders, _, err := pool.Dispatch(0, 1)
	ok(err)
	equal(t, orders, []Order{{1, "Slow", 0, 7, PromiseDue, dune, nil, 900, 1400}})

	must(pool.PutSupplier(Supplier{"Slow", 3000, 7, 1500}, 0))
	loaded := must(Load(must(pool.Save())))
	defer loaded.Close()
	equal(t, must(loaded.OrdersAfter(0)), orders)
}

func TestCancelingAnOrderedCopy(t *testing.T) {
	pool := shop(t)
	ok(pool.Request(Request{"a", "Ann", "dune", 1, 7}, 0))
	orders, _, err := pool.Dispatch(0, 1)
	ok(err)
	equal(t, orders[0].Reason, PromiseDue)
	ok(pool.Cancel("a"))
	equal(t, must(pool.Copies("a")), []Copy{{"a", "Ann", "dune", 7, OnOrder, "Slow", 1, true}})
	equal(t, must(pool.Receive(Reply{1, "dune", 1, ""})), nil)
	equal(t, must(pool.Copies("a"))[0].State, Canceled)
}

func TestChangingADate(t *testing.T) {
	pool := shop(t)
	ok(pool.Request(Request{"a", "Ann", "emma", 1, 20}, 0))
	book := Copy{Request: "a", Customer: "Ann", ISBN: "emma", Promised: 4, State: InBasket, Supplier: "Quick"}
	equal(t, must(pool.ChangeDate("a", 4, 1)), []Notice{{book, 20}})
	equal(t, must(pool.ChangeDate("a", 4, 1)), nil)

	before := must(pool.Save())
	year10000 := DayOf(time.Date(10000, 1, 1, 0, 0, 0, 0, time.UTC))
	refused(t, errorOf(pool.ChangeDate("a", 2, 1)), ErrTooSoon)
	refused(t, errorOf(pool.ChangeDate("b", 9, 1)), ErrUnknownRequest)
	refused(t, errorOf(pool.ChangeDate("a", year10000, 1)), ErrInvalid)
	refused(t, errorOf(pool.ChangeDate("a", 9, math.MinInt64)), ErrInvalid)
	equal(t, must(pool.Save()), before)

	// The order is expected on day 4.
	orders, _, err := pool.Dispatch(2, 3)
	ok(err)
	refused(t, errorOf(pool.ChangeDate("a", 3, 3)), ErrTooSoon)
	refused(t, errorOf(pool.ChangeDate("a", 5, 6)), ErrTooSoon)
	book.Promised, book.State, book.Order = 6, OnOrder, 1
	equal(t, must(pool.ChangeDate("a", 6, 6)), []Notice{{book, 4}})
	loaded := must(Load(must(pool.Save())))
	defer loaded.Close()
	equal(t, must(loaded.Copies("a")), []Copy{book})
	equal(t, must(loaded.OrdersAfter(0)), orders)
}

// Whether the copies are waiting or ordered, each date that's given is replaced just once.
func TestTillsThatChangeOneDateTakeTurns(t *testing.T) {
	pool := shop(t)
	ok(pool.Request(Request{"a", "Ann", "emma", 5, 99}, 0))
	var tills sync.WaitGroup
	var replaced sync.Map
	for till := range Day(8) {
		tills.Go(func() {
			for date := 100 + till; date < 900; date += 8 {
				notices := must(pool.ChangeDate("a", date, 0))
				equal(t, notices, slices.Repeat(notices[:1], 5))
				equal(t, notices[0].Promised, date)
				_, isRepeat := replaced.LoadOrStore(notices[0].WasPromised, true)
				equal(t, isRepeat, false)
				if date >= 500 {
					_, _, err := pool.Dispatch(0, 1)
					ok(err)
				}
			}
		})
	}
	tills.Wait()
	equal(t, len(must(pool.OrdersAfter(0))), 1)
}

func TestTillsShareAPool(t *testing.T) {
	pool := shop(t)
	var tills sync.WaitGroup
	var ordered atomic.Int64
	for till := range 8 {
		tills.Go(func() {
			for slip := range 100 {
				ok(pool.Request(Request{fmt.Sprint(till, "-", slip), "Ann", "emma", 5, 30}, 0))
				orders, _, err := pool.Dispatch(0, 1)
				ok(err)
				for _, order := range orders {
					equal(t, order.Reason, MinimumMet)
					ordered.Add(int64(order.Requested[0].Quantity))
				}
			}
		})
	}
	tills.Wait()
	equal(t, ordered.Load(), 8*100*5)
}

func TestTillsThatPassOneReplyTakeItOnce(t *testing.T) {
	pool := shop(t)
	ok(pool.Request(Request{"a", "Ann", "emma", 10, 30}, 0))
	_, _, err := pool.Dispatch(0, 1)
	ok(err)

	reply := Reply{1, "emma", 1, "N7"}
	var tills sync.WaitGroup
	var taken atomic.Int64
	for range 8 {
		tills.Go(func() {
			if notices, err := pool.ReportUnavailable(reply, 1); err == nil {
				taken.Add(int64(len(notices)))
			} else {
				refused(t, err, ErrDuplicateReply)
			}
		})
	}
	tills.Wait()
	equal(t, taken.Load(), 1)

	loaded := must(Load(must(pool.Save())))
	defer loaded.Close()
	refused(t, errorOf(loaded.ReportUnavailable(reply, 1)), ErrDuplicateReply)
	equal(t, len(must(loaded.Receive(reply))), 1)
	equal(t, errorOf(loaded.Receive(reply)).Error(), "reply N7 has already been taken")
}

func TestAReplyWithAnotherQuantityConflicts(t *testing.T) {
	pool := shop(t)
	ok(pool.Request(Request{"a", "Ann", "emma", 10, 30}, 0))
	_, _, err := pool.Dispatch(0, 1)
	ok(err)
	must(pool.Receive(Reply{1, "emma", 3, "N7"}))
	must(pool.ReportUnavailable(Reply{1, "emma", 1, "N7"}, 1))

	refused(t, errorOf(pool.ReportUnavailable(Reply{1, "emma", 3, "N7"}, 1)), ErrConflictingReply)
	err = errorOf(pool.Receive(Reply{1, "emma", 2, "N7"}))
	refused(t, err, ErrConflictingReply)
	equal(t, errors.Is(err, ErrDuplicateReply), false)
	equal(t, err.Error(), "conflicting reply: N7 has already been taken with a quantity of 3")
}
