import ./evenings { evening_until }
import ./game { Game }
import ./helpers { empty_store, gran, line_1, monk, outlook_on, seconds_until_paid, words_of }
import ./player { Player, screen_after }
import ./scenes { scene }

fn status(store: Store, seconds_left: Size, who: Relative) -> Text {
  words_of(whereabouts(outlook_on(store, seconds_left), who))
}

test "a relative won't make it only if they would pay after closing" {
  var store = empty_store()
  store.send(monk, [:eggs], false, line_1)
  store.send(gran, [:apple, :milk], true, line_1)
  expect status(store, 54, :elder) == "Gran pays in ~0:54"
  expect status(store, 53, :elder) == "Gran won't make it"
  expect status(store, 53, :parent) == "Dad is free"
}

test "a relative's wait is what the register would take" (seed: u32, turn: u8) {
  store = evening_until(seed, turn % 54).store
  for who in Relative.all {
    person = Person.relative(:yours, who)
    if store.find(person) is none { continue }
    wait = seconds_until_paid(store, person)
    expect status(store, wait, who) == "{person.label()} pays in ~{minutes(wait)}"
    expect status(store, wait - 1, who) == "{person.label()} won't make it"
  }
}

test "the news says who switched to which line, and who handed what to whom" {
  expect describe(:parks, :switch(:child, line_1)) == "Pip switched to line 1"
  expect describe(:yours, :hand(:elder, :parent, [:milk, :eggs])) == "Gran handed Dad 2 items"
}

test "the news tells what the other families did" {
  var player = Player.new()
  expect player.press("w ").contains("Obi joined line")
}

test "the news from before your latest turn is faint" {
  news = screen_after(Game.new(4), "s\t3sb3 ").news()
  expect news[5] == run("Dad joined line 3", Style { color: :cyan, bold: true })
  expect news[..5].all(line => line.style == Style { dim: true })
}

test "the screen shows your cards, the shelves and your list" {
  var player = Player.new()
  screen = player.look()
  expect screen.contains("★Carrot cake 12   carrot  Flour   Eggs    lemon")
  expect player.app.game.kitchen(:yours).hand().all(recipe => screen.contains(recipe.label))
  expect screen.contains("Shelves   aaa ccc lll ooo ttt BBB EEE FFF MMM PPP")
  expect screen.contains("Gran is free")
}

test "o shows the Okafors' cards and then the Parks', and s brings mine back" {
  var player = Player.new(144)
  expect player.press("o").contains("Okafors' cards")
  expect player.look().contains("List      a   c   l   o   tt  BB  ·   ·   MM  PPP")
  expect player.look().cards()[1..] == [
    "Juice 6 apple carrot lemon",
    "Pasta bake 7 Pasta Pasta Milk Bread",
    "Bruschetta 3 Bread tomato",
  ]
  expect player.press("o").contains("Parks' cards")
  expect player.look().cards()[1..]
    == ["Carrot soup 6 carrot carrot onion", "Pancakes 5 Eggs Flour Milk", "Custard 3 Eggs Milk"]
  screen = player.press("sptmo")
  expect screen.contains("Recipe cards") and screen.contains("Gran takes PtMo")
  expect player.look().cards()[..2]
    == ["★Lasagna 12 ~Pasta ~tomato ~Milk ~onion", "Spaghetti 5 Pasta tomato onion"]
}

test "looking shows a family's marks, list, pantry, coupons and relatives" {
  var player = Player.new()
  expect player.press("saMt$2sbec3s\t1mk3wwoo").family_panel() == """
     Parks' cards  ✓ paid  ~ in line  ★ a race          Paul joined line 4
    ★Carrot cake 12  ~carrot ~Flour  ~Eggs   ~lemon     Obi handed Ozzy 4 items
     Juice        6   apple   carrot  lemon             Dad paid
     Pancakes     5  ~Eggs   ~Flour  ~Milk              Gran paid
     Pasta bake   7  ~Pasta  ~Pasta  ~Milk   ~Bread     You made Slaw +3
     Shelves   aaa c   ll  ooo ttt BB  EEE FF  MMM PP   You made Bruschetta +3
     List      a   c   l   ·   ·   ·   ·   ·   ·   ·    Price check on 4: Milk!
     Pantry    ·   ·   ·   ·   ·   ·   ·   ·   ·   ·    Okafors made Gazpacho +8
     Pearl pays in ~0:50  Paul pays in ~1:34   Pip pays in ~1:52    coupons left: 0
    """
}

test "looking shows what's in a rival's pantry, and the card that it's marked on" {
  game = scene([], hands: [(:parks, [:spaghetti, :bruschetta, :juice])], pantries: [(:parks, "t")])
  screen = screen_after(game, "oo")
  expect screen.cards()[2] == "Bruschetta 3 Bread ✓tomato"
  expect screen.pantry() == "Pantry · · · · t · · · · ·"
}
