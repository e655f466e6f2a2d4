import ./helpers { basket_of }

test "a basket takes the time of its items, its coupon and the payment" {
  expect Cashier.kevin.seconds_for(basket_of([:milk, :eggs])) == 3 + 3 + 10
  expect Cashier.kevin.seconds_for(basket_of([:onion, :apple])) == 18 + 18 + 10
  expect Cashier.kevin.seconds_for(basket_of([:milk, :eggs], has_coupon: true)) == 3 + 3 + 30 + 10
}

test "no cashier is as quick as another at everything" {
  for a in Cashier.all {
    for b in Cashier.all.filter(other => other != a) {
      expect a.packaged > b.packaged
        or a.produce > b.produce
        or a.coupon > b.coupon
        or a.check > b.check
    }
  }
}
