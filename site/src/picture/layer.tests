import ../fixtures { shunt }

test "a layer has its true colors from its first frame, however short that is" {
  var body = World(1)
  body.add_bypass(shunt)
  for _ in 0..120 { body.tick() }
  kinds: List<Kind> = [each(Kind.artery, :vein, :lung, :lung_vein, :heart, :bypass)]
  var fresh = Layer(body.network, kinds), settled = Layer(body.network, kinds)
  fresh.update(body, 0.01)
  settled.update(body, 1)
  expect fresh.pieces.items() == settled.pieces.items()
}
