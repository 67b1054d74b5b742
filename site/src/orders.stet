// What the reader has asked of the book. Orders wait for the next frame, so that even the quickest
// tap isn't missed.
import ./book { Book, Order }
import ./easel

var waiting: List<Order> = []

// While there's no picture to aim at, the pointer is taken away.
pub fn ask(order: Order) {
  is_blind = easel.has_gpu == false and order is :point(_) | :hold_back(_)
  @waiting.push(if is_blind { :withdraw(:interrupted) } else { order })
}

pub fn carry_out(edit book: Book) {
  for order in replace(edit @waiting, []) { book.obey(order) }
}
