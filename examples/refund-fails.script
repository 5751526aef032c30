# A late step fails, and then so does the refund.
activate_plan: fail "plan withdrawn"
refund_card: fail "gateway down"
