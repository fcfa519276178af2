const origin = Spot {}

fn hurdle(x: Int) -> Obstacle { Obstacle { kind: :hurdle, x } }

fn banner(x: Int) -> Obstacle { Obstacle { kind: :banner, x } }

fn miss(obstacle: Obstacle, body: Body, x: Int, y: Int) -> Int? {
  first_hit([obstacle], body, origin, Spot { x, y })?.by
}

test "a hurdle takes 60 cm, whichever body she's in and whichever way she goes" (body: Body) {
  way = each(1, -1)
  expect miss(hurdle(120 * way), body, 240 * way, 0) is none
  expect miss(hurdle(119 * way), body, 240 * way, 0) == 1
  expect miss(hurdle(40 * way), body, 240 * way, 0) == 27
}

test "the lanky body has 40 cm to spare under a banner, and the tiny one a meter" {
  expect miss(banner(80), :lanky, 160, 0) is none and miss(banner(80), :lanky, 161, 0) == 1
  expect miss(banner(200), :tiny, 400, 0) is none and miss(banner(200), :tiny, 401, 0) == 1
  expect miss(banner(200), :lanky, 400, 0) == 60
}

test "a slanting flight is as high as its whole length makes it" {
  expect miss(hurdle(10), :tiny, 20, 239) is none and miss(hurdle(10), :tiny, 20, 238) == 1
}

test "coming down exactly on its line reaches it, and a centimeter sooner doesn't" {
  expect miss(hurdle(300), :tiny, 300, 0) == 60 and miss(hurdle(300), :tiny, 299, 0) is none
  expect miss(banner(300), :lanky, 300, 0) is none
  expect miss(hurdle(-1), :tiny, 300, 0) is none and miss(hurdle(1), :tiny, 0, 300) is none
}

test "the first that she fails stops her, going either way" {
  row = [hurdle(390), banner(150), hurdle(200), banner(250), hurdle(10)]
  expect first_hit(row, :lanky, origin, Spot { x: 400 })?.obstacle == hurdle(10)
  expect first_hit(row, :lanky, Spot { x: 400 }, origin)?.obstacle == hurdle(390)
  expect first_hit(row[1..4], :lanky, origin, Spot { x: 400 })?.obstacle == banner(150)
  expect first_hit(row[1..4], :lanky, Spot { x: 400 }, origin)?.obstacle == banner(250)
}

test "she comes down on her line, rounded toward her take-off" {
  (along, across) = (each(1, -1), each(1, -1))
  expect hurdle(100 * along).crossing(origin, Spot { x: 300 * along, y: 200 * across })
    == Spot { x: 100 * along, y: 66 * across }
}
