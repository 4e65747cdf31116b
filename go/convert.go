package pooler

// #include "library.h"
import "C"

import "unsafe"

var outcomes = map[C.pooler_Outcome]State{
	C.pooler_Outcome_received:     Received,
	C.pooler_Outcome_canceled:     Canceled,
	C.pooler_Outcome_unobtainable: Unobtainable,
}

func goCopy(item *C.pooler_Item) Copy {
	book := Copy{
		Request:  goString(&item.request),
		Customer: goString(&item.customer),
		ISBN:     goString(&item.isbn),
		Promised: Day(item.promised),
	}
	place := unsafe.Pointer(&item.place.anon0)
	switch item.place.kind {
	case C.pooler_Place_in_basket:
		book.State = InBasket
		book.Supplier = goString(&(*C.pooler_Quote)(place).supplier)
	case C.pooler_Place_on_order:
		placement := (*C.pooler_Placement)(place)
		book.State = OnOrder
		book.Supplier = goString(&placement.supplier)
		book.Order = int(placement.order)
		book.Canceling = bool(placement.is_canceled)
	case C.pooler_Place_closed:
		book.State = outcomes[*(*C.pooler_Outcome)(place)]
	}
	return book
}

func goNotice(notice *C.pooler_Notice) Notice {
	return Notice{Copy: goCopy(&notice.item), WasPromised: Day(notice.was_promised)}
}

// takeNotices copies a result to Go, and frees it.
func (c *call) takeNotices(r *C.pooler_NoticeListOrRefusal) []Notice {
	list := (*C.pooler_NoticeList)(c.unwrap(r.kind, r.anon0[:]))
	notices := goSlice(&list.data, list.size, goNotice)
	c.check(C.pooler_try_drop_NoticeList(c.heap, list))
	return notices
}

func goLine(line *C.pooler_Line) Line {
	return Line{ISBN: goString(&line.isbn), Price: Cents(line.price), Quantity: int(line.quantity)}
}

func goStockLine(stock *C.pooler_StockLine) StockLine {
	return StockLine{
		Line:        goLine(&stock.line),
		Received:    int(stock.received),
		Unavailable: int(stock.unavailable),
	}
}

func goBasket(basket *C.pooler_Basket) Basket {
	return Basket{
		Supplier:  goString(&basket.supplier),
		Lines:     goSlice(&basket.lines.data, basket.lines.size, goLine),
		Subtotal:  Cents(basket.subtotal),
		Minimum:   Cents(basket.minimum),
		Shortfall: Cents(basket.shortfall),
		SendBy:    Day(basket.send_by),
		Shipping:  Cents(basket.shipping),
	}
}

var orderReasons = map[C.pooler_Reason]Reason{
	C.pooler_Reason_minimum_met: MinimumMet,
	C.pooler_Reason_topped_up:   ToppedUp,
	C.pooler_Reason_promise_due: PromiseDue,
}

func goOrder(order *C.pooler_Order) Order {
	return Order{
		Number:    int(order.number),
		Supplier:  goString(&order.supplier),
		Placed:    Day(order.placed),
		Expected:  Day(order.expected),
		Reason:    orderReasons[order.reason],
		Requested: goSlice(&order.requested.data, order.requested.size, goLine),
		Stock:     goSlice(&order.stock.data, order.stock.size, goStockLine),
		Total:     Cents(order.total),
		Shipping:  Cents(order.shipping),
	}
}
