// Package pooler holds a bookshop's special orders in a basket for each supplier, until the basket
// ships free or a promise forces it out. The rules are in the Stet library, and this package only
// carries values to and from it.
//
// Wherever a call takes today, that's the first day on which an order could go out. So on a day
// when the shop won't dispatch again, pass the next day that it will.
package pooler

// #include "library.h"
import "C"

import "unsafe"

// New returns an empty pool, with a stock budget of zero.
func New() (*Pool, error) {
	return open(func(c *call) { c.check(C.pooler_try_Pool_new(c.heap, c.handle)) })
}

// Load returns the pool that Save wrote, or ErrBadSave if the parts of the save don't agree.
func Load(saved []byte) (*Pool, error) {
	return open(func(c *call) {
		in := C.pooler_Bytes{data: (*C.uint8_t)(unsafe.SliceData(saved)), size: C.size_t(len(saved))}
		var r C.pooler_PoolOrRefusal
		c.check(C.pooler_try_Pool_load(c.heap, in, &r))
		*c.handle = *(*C.pooler_Pool)(c.unwrap(r.kind, r.anon0[:]))
	})
}

// Save returns the whole pool as JSON, which means the same in whatever order its keys are stored.
func (p *Pool) Save() (saved []byte, err error) {
	err = p.run(func(c *call) {
		var r C.pooler_Text
		c.check(C.pooler_try_Pool_save(c.heap, c.handle, &r))
		saved = []byte(c.takeText(&r))
	})
	return
}

// PutSupplier adds a supplier, or changes its terms, which may move waiting copies.
func (p *Pool) PutSupplier(supplier Supplier, today Day) (notices []Notice, err error) {
	err = p.run(func(c *call) {
		in := C.pooler_Supplier{
			name:      c.text(supplier.Name),
			minimum:   C.int64_t(supplier.Minimum),
			lead_days: C.int64_t(supplier.LeadDays),
			fee:       C.int64_t(supplier.Fee),
		}
		var r C.pooler_NoticeListOrRefusal
		c.check(C.pooler_try_Pool_put_supplier(c.heap, c.handle, &in, C.int64_t(today), &r))
		notices = c.takeNotices(&r)
	})
	return
}

// PutOffers adds titles to suppliers' lists, or changes their prices, which may move waiting copies.
// An offer is skipped until today is seven days after the today of its supplier's report that the
// title was unavailable.
func (p *Pool) PutOffers(offers []Offer, today Day) (notices []Notice, err error) {
	err = p.run(func(c *call) {
		list := make([]C.pooler_Offer, len(offers))
		for i, offer := range offers {
			list[i] = C.pooler_Offer{
				supplier:   c.text(offer.Supplier),
				isbn:       c.text(offer.ISBN),
				list_price: C.int64_t(offer.ListPrice),
				discount:   C.int64_t(offer.Discount),
			}
		}
		in := C.pooler_OfferSlice{data: unsafe.SliceData(list), size: C.size_t(len(list))}
		var r C.pooler_NoticeListOrRefusal
		c.check(C.pooler_try_Pool_put_offers(c.heap, c.handle, in, C.int64_t(today), &r))
		notices = c.takeNotices(&r)
	})
	return
}

// Withdraw takes a title off a supplier's list, and moves its copies out of that basket.
func (p *Pool) Withdraw(supplier, isbn string, today Day) (notices []Notice, err error) {
	err = p.run(func(c *call) {
		var r C.pooler_NoticeListOrRefusal
		c.check(C.pooler_try_Pool_withdraw(
			c.heap, c.handle, c.str(supplier), c.str(isbn), C.int64_t(today), &r))
		notices = c.takeNotices(&r)
	})
	return
}

// Earliest returns the earliest day that a title can be promised for.
func (p *Pool) Earliest(isbn string, today Day) (day Day, err error) {
	err = p.run(func(c *call) {
		var r C.pooler_IntOrRefusal
		c.check(C.pooler_try_Pool_earliest(c.heap, c.handle, c.str(isbn), C.int64_t(today), &r))
		day = Day(*(*C.int64_t)(c.unwrap(r.kind, r.anon0[:])))
	})
	return
}

// Request puts a customer's copies in the basket of the cheapest supplier that keeps the promise.
func (p *Pool) Request(request Request, today Day) error {
	return p.run(func(c *call) {
		in := C.pooler_Request{
			id:       c.text(request.ID),
			customer: c.text(request.Customer),
			isbn:     c.text(request.ISBN),
			quantity: C.int64_t(request.Quantity),
			promised: C.int64_t(request.Promised),
		}
		var r C.pooler_NothingOrRefusal
		c.check(C.pooler_try_Pool_request(c.heap, c.handle, &in, C.int64_t(today), &r))
		c.unwrap(r.kind, r.anon0[:])
	})
}

// Cancel cancels each copy of a request that's still open.
func (p *Pool) Cancel(request string) error {
	return p.run(func(c *call) {
		var r C.pooler_NothingOrRefusal
		c.check(C.pooler_try_Pool_cancel(c.heap, c.handle, c.str(request), &r))
		c.unwrap(r.kind, r.anon0[:])
	})
}

// ChangeDate gives a new date, earlier or later, to each copy of a request that's open and isn't
// canceled. A waiting copy's supplier is chosen afresh, and a copy that's on an order stays on it.
// ErrTooSoon means that no supplier can meet the date for a waiting copy, or that an ordered copy
// would have a date before today, or before its order is expected.
func (p *Pool) ChangeDate(request string, promised, today Day) (notices []Notice, err error) {
	err = p.run(func(c *call) {
		var r C.pooler_NoticeListOrRefusal
		c.check(C.pooler_try_Pool_change_date(
			c.heap, c.handle, c.str(request), C.int64_t(promised), C.int64_t(today), &r))
		notices = c.takeNotices(&r)
	})
	return
}

// Copies returns each copy of a request, with its place and its date.
func (p *Pool) Copies(request string) (copies []Copy, err error) {
	err = p.run(func(c *call) {
		var r C.pooler_ItemListOrRefusal
		c.check(C.pooler_try_Pool_copies(c.heap, c.handle, c.str(request), &r))
		list := (*C.pooler_ItemList)(c.unwrap(r.kind, r.anon0[:]))
		copies = goSlice(&list.data, list.size, goCopy)
		c.check(C.pooler_try_drop_ItemList(c.heap, list))
	})
	return
}

// WantStock sets how many more copies of a title the shop wants for its shelves, which may be 0.
func (p *Pool) WantStock(isbn string, quantity int) error {
	return p.run(func(c *call) {
		var r C.pooler_NothingOrRefusal
		c.check(C.pooler_try_Pool_want_stock(c.heap, c.handle, c.str(isbn), C.int64_t(quantity), &r))
		c.unwrap(r.kind, r.anon0[:])
	})
}

// WantedStock returns how many copies of a title are wanted for the shelves and not yet ordered.
func (p *Pool) WantedStock(isbn string) (quantity int, err error) {
	err = p.run(func(c *call) {
		var r C.int64_t
		c.check(C.pooler_try_Pool_wanted_stock(c.heap, c.handle, c.str(isbn), &r))
		quantity = int(r)
	})
	return
}

// SetStockBudget sets the most that top-ups may cost in all, counting those already ordered.
func (p *Pool) SetStockBudget(limit Cents) error {
	return p.run(func(c *call) {
		var r C.pooler_NothingOrRefusal
		c.check(C.pooler_try_Pool_set_stock_budget(c.heap, c.handle, C.int64_t(limit), &r))
		c.unwrap(r.kind, r.anon0[:])
	})
}

// StockBudget returns the limit on top-ups, and what they have cost so far.
func (p *Pool) StockBudget() (budget Budget, err error) {
	err = p.run(func(c *call) {
		var r C.pooler_StockBudget
		c.check(C.pooler_try_Pool_stock_budget(c.heap, c.handle, &r))
		budget = Budget{Limit: Cents(r.limit), Spent: Cents(r.spent)}
	})
	return
}

// Baskets returns the baskets that have something in them.
func (p *Pool) Baskets() (baskets []Basket, err error) {
	err = p.run(func(c *call) {
		var r C.pooler_BasketList
		c.check(C.pooler_try_Pool_baskets(c.heap, c.handle, &r))
		baskets = goSlice(&r.data, r.size, goBasket)
		c.check(C.pooler_try_drop_BasketList(c.heap, &r))
	})
	return
}

// Dispatch pools short baskets to avoid their fees, and then turns each basket that ships free, or
// can't wait for nextDay, into an order to send today. Call it after the day's other calls, and then
// again by nextDay. The notices say which copies ended up with another supplier, or with a new date
// because a day was missed.
func (p *Pool) Dispatch(today, nextDay Day) (orders []Order, notices []Notice, err error) {
	err = p.run(func(c *call) {
		var r C.pooler_DispatchOrRefusal
		c.check(C.pooler_try_Pool_dispatch(c.heap, c.handle, C.int64_t(today), C.int64_t(nextDay), &r))
		dispatch := (*C.pooler_Dispatch)(c.unwrap(r.kind, r.anon0[:]))
		orders = goSlice(&dispatch.orders.data, dispatch.orders.size, goOrder)
		notices = goSlice(&dispatch.notices.data, dispatch.notices.size, goNotice)
		c.check(C.pooler_try_drop_Dispatch(c.heap, dispatch))
	})
	return
}

// OrdersAfter returns the orders whose numbers are above number, so 0 gives them all.
func (p *Pool) OrdersAfter(number int) (orders []Order, err error) {
	err = p.run(func(c *call) {
		var r C.pooler_OrderList
		c.check(C.pooler_try_Pool_orders_after(c.heap, c.handle, C.int64_t(number), &r))
		orders = goSlice(&r.data, r.size, goOrder)
		c.check(C.pooler_try_drop_OrderList(c.heap, &r))
	})
	return
}

// Receive records that copies have arrived, with a notice for each that a customer is waiting for.
func (p *Pool) Receive(reply Reply) (notices []Notice, err error) {
	err = p.run(func(c *call) {
		var r C.pooler_NoticeListOrRefusal
		c.check(C.pooler_try_Pool_receive(c.heap, c.handle, c.reply(reply), &r))
		notices = c.takeNotices(&r)
	})
	return
}

// ReportUnavailable records that a supplier can't send some copies, and takes the title off its
// list for at least seven days, counted in the days that you pass. Those copies only go back to that
// supplier if no other can keep their dates. The notices give each customer's new basket and date.
func (p *Pool) ReportUnavailable(reply Reply, today Day) (notices []Notice, err error) {
	err = p.run(func(c *call) {
		var r C.pooler_NoticeListOrRefusal
		c.check(C.pooler_try_Pool_report_unavailable(
			c.heap, c.handle, c.reply(reply), C.int64_t(today), &r))
		notices = c.takeNotices(&r)
	})
	return
}

func (c *call) reply(reply Reply) *C.pooler_Reply {
	return &C.pooler_Reply{
		order:     C.int64_t(reply.Order),
		isbn:      c.text(reply.ISBN),
		quantity:  C.int64_t(reply.Quantity),
		reference: c.text(reply.Reference),
	}
}
