package pooler

import "fmt"

// This is README.md's example of a hand-over and a join.
func ExamplePool_Dispatch() {
	pool := must(New())
	defer pool.Close()
	must(pool.PutSupplier(Supplier{Name: "A", Minimum: 5000, LeadDays: 5, Fee: 900}, 0))
	must(pool.PutSupplier(Supplier{Name: "B", Minimum: 5000, LeadDays: 2, Fee: 600}, 0))
	must(pool.PutSupplier(Supplier{Name: "C", Minimum: 5000, LeadDays: 1, Fee: 100}, 0))
	must(pool.PutOffers([]Offer{
		{"A", "x", 1000, 0},
		{"B", "x", 1200, 0}, {"B", "w", 2000, 0},
		{"C", "x", 1250, 0}, {"C", "w", 2300, 0}, {"C", "u", 500, 0},
	}, 0))
	ok(pool.Request(Request{"1", "Ada", "x", 1, 5}, 0))
	ok(pool.Request(Request{"2", "Ben", "w", 1, 20}, 0))
	ok(pool.Request(Request{"3", "Cy", "u", 1, 1}, 0))

	orders, notices, err := pool.Dispatch(0, 1)
	ok(err)
	for _, order := range orders {
		fmt.Println(order.Supplier, order.Total, "and", order.Shipping, "of shipping")
	}
	for _, notice := range notices {
		fmt.Println(notice.ISBN, "is", notice.State, "from", notice.Supplier)
	}
	// Output:
	// C 40.50 and 1.00 of shipping
	// x is on order from C
	// w is on order from C
}
