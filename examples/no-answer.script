# Nobody knows whether the card was charged.
charge_card: hang
