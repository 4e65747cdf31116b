package pooler

import (
	"errors"
	"math"
	"reflect"
	"testing"
	"time"
)

func must[T any](value T, err error) T {
	ok(err)
	return value
}

func ok(err error) {
	if err != nil {
		panic(err)
	}
}

func errorOf[T any](_ T, err error) error { return err }

func equal[T any](t *testing.T, got, want T) {
	t.Helper()
	if !reflect.DeepEqual(got, want) {
		t.Errorf("got %+v, want %+v", got, want)
	}
}

func refused(t *testing.T, got, want error) {
	t.Helper()
	if !errors.Is(got, want) {
		t.Errorf("got error %v, want %v", got, want)
	}
}

func TestOpenSaveAndClose(t *testing.T) {
	pool := must(New())
	saved := must(pool.Save())
	pool.Close()
	pool.Close()
	refused(t, errorOf(pool.Save()), ErrClosed)

	loaded := must(Load(saved))
	defer loaded.Close()
	equal(t, must(loaded.Save()), saved)
	for _, damaged := range [][]byte{nil, {0xff}, saved[:len(saved)-1]} {
		refused(t, errorOf(Load(damaged)), ErrBadSave)
	}
}

// Emma costs 6.00 from Slow and 8.00 from Quick, and Dune costs 9.00 from Slow.
func shop(t *testing.T) *Pool {
	pool := must(New())
	t.Cleanup(pool.Close)
	must(pool.PutSupplier(Supplier{"Slow", 3000, 7}, 0))
	must(pool.PutSupplier(Supplier{"Quick", 5000, 2}, 0))
	must(pool.PutOffers([]Offer{
		{"Slow", "emma", 1000, 4000},
		{"Quick", "emma", 1000, 2000},
		{"Slow", "dune", 1500, 4000},
	}, 0))
	return pool
}

func TestACopyMovesBetweenBaskets(t *testing.T) {
	pool := shop(t)
	equal(t, must(pool.Earliest("emma", 10)), 12)
	ok(pool.Request(Request{"a", "Zoë", "emma", 1, 20}, 0))
	book := Copy{Request: "a", Customer: "Zoë", ISBN: "emma", Promised: 20, State: InBasket, Supplier: "Slow"}
	equal(t, must(pool.Copies("a")), []Copy{book})

	book.Supplier, book.Promised = "Quick", 21
	equal(t, must(pool.Withdraw("Slow", "emma", 19)), []Notice{{book, 20}})
	book.Supplier, book.State = "", Unobtainable
	equal(t, must(pool.Withdraw("Quick", "emma", 19)), []Notice{{book, 21}})
}

func TestARefusalLeavesThePoolAsItWas(t *testing.T) {
	pool := shop(t)
	ok(pool.Request(Request{"a", "", "emma", 1, 20}, 0))
	before := must(pool.Save())

	refused(t, pool.Request(Request{"a", "Bo", "emma", 1, 20}, 0), ErrDuplicateRequest)
	refused(t, pool.Request(Request{"b", "Bo", "emma", 1, 1}, 0), ErrTooSoon)
	refused(t, pool.Request(Request{"b", "Bo", "ulysses", 1, 20}, 0), ErrNotCarried)
	refused(t, pool.Request(Request{"b", "Bo", "emma", -1, 20}, 0), ErrInvalid)
	refused(t, pool.Request(Request{"b", "Bo", "emma", 1, 20}, math.MinInt64), ErrInvalid)
	refused(t, pool.Request(Request{"b", "B\xf6", "emma", 1, 20}, 0), ErrInvalid)
	refused(t, errorOf(pool.PutSupplier(Supplier{}, 0)), ErrInvalid)
	refused(t, errorOf(pool.Withdraw("Nobody", "emma", 0)), ErrUnknownSupplier)
	refused(t, pool.Cancel(""), ErrUnknownRequest)
	equal(t, pool.Cancel("b").Error(), "there's no request b")
	must(pool.PutOffers(nil, 0))

	equal(t, must(pool.Save()), before)
}

func TestDaysAndCentsPrint(t *testing.T) {
	evening := time.Date(2027, 1, 8, 23, 30, 0, 0, time.FixedZone("west", -8*60*60))
	equal(t, DayOf(evening).String(), "2027-01-08")
	equal(t, Cents(1205).String(), "12.05")
	equal(t, Cents(-5).String(), "-0.05")
}
