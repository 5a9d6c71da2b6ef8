import ./head { Roll }
import ./model { Noise }

// The drops are the design's dots, each once, and none came from a dead nozzle.
fn is_exact(noise: Noise, roll: Roll, dead: NozzleSet) -> Bool {
  drops = model.drops_for(:noise(noise), Plan(roll, dead))
  drops.map(drop => (drop.row, drop.x)).sorted() == noise.dots(roll)
    and drops.all(drop => drop.nozzle < 252 and not dead.has(drop.nozzle))
}

test "a solid row's drops come from its team in order, worked by hand" {
  fired = model.drops_for(:solid, Plan(Roll { width: 5, length: 1 }, model.set_of([125])))

  // Row 0's team is 62, 125, 188 and 251. The last reaches it first, and 62 covers for 125.
  expect fired.map(drop => (drop.nozzle, drop.x)) == [(251, 3), (188, 2), (62, 4), (62, 1), (62, 0)]
}

test "each dot is fired once at widths on the edges of a word and of the stagger" {
  roll = Roll { width: each(1, 57, 58, 63, 64, 65, 129), length: 70 }
  noise = Noise { width: each(1, 7, 64, 65, 130), height: 9, seed: 1 }
  expect is_exact(noise, roll, model.set_of([0, 63, 100, 251]))
}

test "each dot is fired once at lengths on the edges of an advance and of the head" {
  roll = Roll { width: 9, length: each(1, 5, 6, 62, 63, 64, 1255, 1256, 1257, 2600) }
  expect is_exact(Noise { width: 5, height: 101, seed: 2 }, roll, model.set_of([1, 64, 127, 250]))
}

type Few = Int where 1 <= it <= 150

// About half the nozzles are dead, but `spared` keeps one alive in each team.
test "each dot of any roll is fired once, and never by a dead nozzle" (
  noise: Noise,
  width: Few,
  length: Few,
  spared: u8,
) {
  dead = NozzleSet.where_true(nozzle => {
    nozzle / 63 != (nozzle % 63 + spared) % 4 and noise.has_dot(nozzle, spared)
  })

  expect is_exact(noise, Roll { width, length }, dead)
}

// About three nozzles in four are weak, so many teams have no sound one.
test "any weak nozzles fire only on rows that no sound one crosses" (
  noise: Noise,
  width: Few,
  length: Few,
  spared: u8,
) {
  (roll, chance) = (Roll { width, length }, Noise { width: 252, height: 3, seed: spared })
  dead = NozzleSet.where_true(nozzle => {
    nozzle / 63 != (nozzle % 63 + spared) % 4 and chance.has_dot(nozzle, 0)
  })

  weak = NozzleSet.where_true(nozzle => chance.has_dot(nozzle, 1) or chance.has_dot(nozzle, 2))
  plan = Plan(roll, dead, weak)
  drops = model.drops_for(:noise(noise), plan)
  expect drops.map(drop => (drop.row, drop.x)).sorted() == noise.dots(roll)

  for nozzle in Set.of(drops.map(drop => drop.nozzle)) {
    expect not dead.has(nozzle) and not plan.rests(nozzle)
    team = [0, 63, 126, 189].map(offset => nozzle % 63 + offset)
    expect not weak.has(nozzle) or team.all(mate => dead.has(mate) or weak.has(mate))
  }
}
