import random
import ./model

// A page holds the first stops, in the model's order, that fit by then and haven't been shown.
test "as time passes, pages skip and repeat nothing, and offer nothing that no longer fits" {
  var rng = random.new(4), later_stops = 0
  has_waits = each(false, true)
  for _ in 0..2_000 {
    world = model.random_world(edit rng, has_waits)
    airport = world.file.to_terminal()
    page_size: PageSize = 1 + rng.below(3)
    category: Text? = if rng.below(2) == 0 { "food" } else { none }
    var session = Session(airport, world.trip(airport), world.conditions(), Moment.epoch())
    session.find(page_size, category)

    var unseen = world.stops().filter(((_, id, _)) => {
      category is none or world.file.shops.any(shop => shop.id == id and shop.category == "food")
    })

    var elapsed_ms = 0
    loop {
      page = session.next_page(airport, world.conditions(), Moment.from_ms(elapsed_ms))
      unseen.retain(((_, _, total)) => elapsed_ms + total * 1000 <= world.seconds_left * 1000)
      shown = page.suggestions.map(each => (each.added, each.shop.id, Int(each.total)))
      expect shown == unseen.first_items(page_size)
      expect page.has_more == (unseen.size > page_size)
      if elapsed_ms > 0 { later_stops += shown.size }
      if not page.has_more { break }

      unseen.remove_range(0, page_size)
      elapsed_ms += 500 * rng.below(12)
    }
  }

  expect later_stops > 500
}
