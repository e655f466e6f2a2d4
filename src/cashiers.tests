import ./helpers { basket_of }

test "a basket takes the time of its items, its coupon and the payment" {
  expect Cashier.kevin.seconds_for(basket_of([:milk, :eggs])) == 7 + 7 + 20
  expect Cashier.kevin.seconds_for(basket_of([:onion, :apple])) == 30 + 30 + 20
  expect Cashier.kevin.seconds_for(basket_of([:milk, :eggs], has_coupon: true)) == 7 + 7 + 30 + 20
}

test "no cashier is as quick as another at everything" {
  for a in Cashier.all {
    for b in Cashier.all.filter(other => other != a) {
      expect a.packaged > b.packaged
        or a.produce > b.produce
        or a.coupon > b.coupon
        or a.check > b.check
    }
  }
}
