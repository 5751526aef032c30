charge_card: fail "gateway busy", ok
book_courier: fail "no van"
refund_card: fail "card expired"
