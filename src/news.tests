import ./app { App }
import ./climb { Climb }
import ./staging { after_days, day_with }

test "each drop is announced and seen to fall, once" {
  var app = App.new(u32(each(0..4))), seen = List<Kind>()
  for _ in 0..15 * ticks_per_second {
    app.shuffle(:right)
    app.tick()
    fresh = app.play.falls.filter(fall => fall.age == 0).map(fall => fall.kind)
    if fresh.last() is some(kind) { expect app.play.news?.text == usual_farewell(kind) }
    seen.append(fresh)
  }

  expect seen.size > 0 and seen.sorted_by(kind => Int(kind)) == app.play.game.score().dropped
  expect app.play.falls.is_empty()
}

// Returns all the news from a lunge to the right. In climb 4, that drops the mug and the water.
fn news_of_a_lunge(take trip: Climb) -> List<Text> {
  var app = App.at_dawn(trip), texts = List<Text>()
  for _ in 0..15 * ticks_per_second {
    app.shuffle(:right)
    app.tick()
    if app.play.news is some(latest) { texts.push_unique(latest.text) }
  }

  texts
}

test "the news of a fall knows about the spare mug and the water's weight" {
  first = news_of_a_lunge(Climb.new(4))
  later = news_of_a_lunge(after_days(4, [day_with([:tea], [:mug])]))
  expect first.any(text => text.contains("spare")) and later.any(text => text.contains("only mug"))
  expect first.any(text => text.starts_with("Eight kilos"))
  expect later.any(text => text.starts_with("6.5 kilos"))
}
