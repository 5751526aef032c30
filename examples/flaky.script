# Plenty goes wrong, but the customer is still onboarded.
charge_card: fail "gateway busy" times 2, ok
add_dns_record: fail "zone locked", ok
book_courier: fail "no courier in this area"
