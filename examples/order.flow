workflow order {
  do reserve_stock undo release_stock
  parallel prepare {
    do charge_card takes 3s retry 2 wait 5s
      undo refund_card
    do print_label undo void_label
  }
  do book_courier timeout 30s undo cancel_courier
}
