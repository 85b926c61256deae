test "the lanes match the plain version on a roll right at the edge of a chance" {
  chance: Rate = each(0, 1, 1875, certain / 3, certain - 1, certain)
  edge = chance * (1 << 32) / certain
  rolled = u32.wrap(edge + each(-1, 0, 1))

  // A roll's steps can each be undone, which gives the future that rolls this.
  die = dice.stage_die(1, 0)
  number = unmix(unmix(rolled) -% die)
  expect dice.roll(die, dice.luck(number)) == rolled

  var wiring = Wiring()
  yes = wiring.says_yes(die, chance)
  var router = Router(wiring)
  router.run(wiring, Size(number), 1)
  expect has_lane(router.sets[yes][0], 0) == dice.says_yes(rolled, chance)
}

fn unmix(mixed: u32) -> u32 {
  second = (mixed ^ (mixed >> 16)) *% 0x4302_1123
  first = (second ^ (second >> 15) ^ (second >> 30)) *% 0x1d69_e2a5
  first ^ (first >> 16)
}
