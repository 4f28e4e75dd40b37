import ./sheet { Drop, Spot }

const window = Viewport.fit([], 30, 8)

fn drop_of(ink: Int) -> Move {
  :drop(Drop { center: Spot { x: 0, y: 0 }, radius: 4000, ink })
}

fn Easel.area_of(self, ink: Int) -> Int {
  picture = @picture else panic("nothing was painted")
  picture.pixels.count(pixel => pixel == ink)
}

test "a new drop grows and then rests, and the one before it doesn't start again" {
  var easel = Easel.new()
  easel.repaint([drop_of(0)], window, 0s)
  moves = [drop_of(0), drop_of(1)]
  areas = [1s, 1100ms, 1200ms].map(now => {
    easel.repaint(moves, window, now)
    expect not easel.is_finished(moves, window) and easel.area_of(0) > 110
    easel.area_of(1)
  })

  easel.repaint(moves, window, 1500ms)
  expect 0 < areas[0] < areas[1] < areas[2] < easel.area_of(1)
  expect easel.is_finished(moves, window)
}

type Choice = Int where 0 <= it < 4

fn sample_move(choice: Choice) -> Move {
  match choice {
    0 | 1 => drop_of(choice)
    2 => :pull([Spot { x: 0, y: -3000 }, Spot { x: 0, y: 0 }])
    else => :comb(Comb { direction: :left, spacing: 3000, tooth: 0 })
  }
}

test "a finished picture is never stale, whatever was shown before" (
  frames: List<(List<Choice>, Bool, u8)>,
) {
  var easel = Easel.new(), now = 0s
  for (choices, is_wide, pause) in frames.first_items(10) {
    moves = choices.first_items(4).map(choice => sample_move(choice))
    viewport = if is_wide { window } else { Viewport.fit([], 20, 8) }
    fresh = Picture.paint(flow.flows_of(moves), viewport)
    if easel.is_finished(moves, viewport) { expect easel.picture == fresh }

    easel.repaint(moves, viewport, now)
    now += 3ms * Int(pause)
    easel.repaint(moves, viewport, now)
    if 3ms * Int(pause) >= settling_time { expect easel.is_finished(moves, viewport) }
    if easel.is_finished(moves, viewport) { expect easel.picture == fresh }
  }
}
