import ./evenings { evening_until }
import ./helpers { gran, monk, outlook_on, seconds_until_paid, words_of }

fn status(store: Store, seconds_left: Size, who: Relative) -> Text {
  words_of(whereabouts(outlook_on(store, seconds_left), who))
}

test "a relative won't make it only if they would pay after closing" {
  var store = Store.new([:marge, :kevin, :dolly, :walt])
  store.send(monk, [:eggs], false, 0)
  store.send(gran, [:apple, :milk], true, 0)
  expect status(store, 54, :elder) == "Gran pays in ~0:54"
  expect status(store, 53, :elder) == "Gran won't make it"
  expect status(store, 53, :parent) == "Dad is free"
}

test "a relative's wait is what the register would take" (seed: u32, turn: u8) {
  store = evening_until(seed, turn % 54).store
  for who in Relative.all {
    person = Person.relative(:yours, who)
    if store.find(person) is none { continue }
    wait = seconds_until_paid(store, person)
    expect status(store, wait, who) == "{person.label()} pays in ~{minutes(wait)}"
    expect status(store, wait - 1, who) == "{person.label()} won't make it"
  }
}

test "the news says who switched to which line, and who handed what to whom" {
  expect describe(:parks, :switch(:child, 0)) == "Pip switched to line 1"
  expect describe(:yours, :hand(:elder, :parent, [:milk, :eggs])) == "Gran handed Dad 2 items"
}
