import ./helpers { buy, gran }

type Scene { store: Store, kitchen: Kitchen }

fn Scene.new() -> Scene {
  Scene {
    store: Store.new([:marge, :kevin, :dolly, :walt]),
    kitchen: Kitchen.new([:custard, :slaw, :pizza, :juice]),
  }
}

fn Scene.outlook(self) -> Outlook {
  Outlook { family: :yours, store: @store, kitchen: @kitchen, special: :quiche, seconds_left: 600 }
}

test "the list leaves out what's paid for and what's in your own baskets" {
  var scene = Scene.new()
  buy(edit scene.kitchen, [:apple, :flour])
  scene.store.send(gran, [:eggs, :milk], false, 0)
  scene.store.send(:relative(:parks, :child), [:carrot], false, 0)
  expect scene.outlook().shopping_list() == [:eggs, :milk, :onion, :carrot, :flour, :tomato, :onion]
}

test "an item appears on one card only" {
  var scene = Scene.new()
  buy(edit scene.kitchen, [:eggs])
  scene.store.send(gran, [:milk], false, 0)
  cards = scene.outlook().cards()
  expect cards[1] == Card { recipe: :custard, ingredients: [(:eggs, :paid), (:milk, :in_line)] }
  expect cards[0].missing() == Recipe.quiche.needs
}

test "the suggestion completes the best card that it can" {
  var scene = Scene.new()
  expect scene.outlook().suggestion(4) == Recipe.quiche.needs
  expect scene.outlook().suggestion(3) == Recipe.pizza.needs

  scene.store.send(:relative(:parks, :child), [:flour, :flour, :flour], false, 0)
  expect scene.outlook().suggestion(4).sorted_by(good => Int(good))
    == [:apple, :carrot, :eggs, :milk]
}
