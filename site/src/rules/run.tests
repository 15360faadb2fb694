import ./fixtures { jump_at, signal, stand, straight_plan, tunnel_at }
import ./flags { is_lost }
import ./geometry { Point }
import ./spells { spells_of }

test "running beside the dog with a lead-out raises no flag" {
  run = Run(straight_plan([signal(0, 700, 1300), signal(100, 900, 1300), stand(400, 2300, 1300)]))
  expect run.flags.is_empty() and run.crossings.is_empty()
  expect run.verdicts == [:counts, :counts, none]
  expect run.side_at(0) == :left and run.side_at(4600) == :left
  expect run.handler_distance() == 1600
}

test "a leg that's too fast makes a later signal late" {
  run = Run(straight_plan([stand(0, 300, 1300), stand(100, 900, 1300), signal(150, 1000, 1300)]))
  expect run.verdicts == [none, none, :late(450)]
  expect run.flags_in_order() == [:too_fast(1)]
  expect run.late_signals(1) == [LateSignal { keyframe: 2, milliseconds: 450 }]
}

test "flags are put in the order that they happen, whatever their kinds" {
  run = Run(straight_plan([stand(0, 300, 1000), signal(150, 300, 1000), stand(160, 300, 1300)]))
  expect run.flags_in_order() == [:hits_dog(262), :unseen_signal(1), :too_fast(2)]
}

test "signals are lost behind the dog and during the tunnel" {
  run = Run(straight_plan([stand(0, 200, 1200), signal(150, 200, 1200), signal(220, 200, 1200)]))
  expect run.verdicts == [none, :out_of_view, :in_tunnel]
  expect run.flags == [:unseen_signal(1), :unseen_signal(2)]
}

test "standing on the dog's line is one collision" {
  // The dog comes within 70 cm of x = 1800 just after 3260 ms.
  run = Run(straight_plan([stand(0, 1800, 1000)]))
  expect run.flags == [:hits_dog(3262)] and run.time_of(run.flags[0]) == 3262
}

test "a collision at the very finish is flagged, though that falls between two frames" {
  // The dog stops 69 cm from her after 2556 ms, and a millisecond before that it's 70 cm away.
  var plan = straight_plan([stand(0, 2469, 1000)])
  plan.dog_speed = 900
  run = Run(plan)
  expect run.flags == [:hits_dog(2556)] and run.time_of(run.flags[0]) == 2556
}

test "a collision that begins and ends between two frames is flagged" {
  // They pass each other 69 cm apart, and are within 70 cm only from 1862 to 1879 ms.
  var plan = straight_plan([stand(0, 1907, 1069), stand(250, 1907, 1069), stand(300, 1687, 1069)])
  plan.dog_speed = 900
  run = Run(plan)
  expect run.flags.map(flag => run.time_of(flag)) == [1862]
}

test "a collision at either mouth of a tunnel is flagged, but further along the dog is out of reach" {
  // She's 25 cm from the wall and 66 cm from a mouth, and then just over 70 cm from it.
  expect Run(straight_plan([stand(0, 1028, 1060)])).flags == [:hits_dog(1784)]
  expect Run(straight_plan([stand(0, 1472, 1060)])).flags == [:hits_dog(2802)]
  expect Run(straight_plan([stand(0, 1037, 1060)])).flags.is_empty()
  expect Run(straight_plan([stand(0, 1463, 1060)])).flags.is_empty()
}

test "running through a tunnel is a collision with it, and not with the dog inside" {
  run = Run(straight_plan([stand(0, 1250, 1300), stand(400, 1250, 700)]))
  expect run.flags == [:hits_obstacle(1, 1)]
}

test "a slow graze is one collision, and meeting the dog again is another" {
  // She starts 71 cm ahead of it and loses ground slowly, so rounding takes her in and out of
  // reach.
  var plan = straight_plan([stand(0, 171, 1000), stand(50, 368, 1000)])
  plan.handler_speed = 900
  expect Run(plan).flags.size == 1

  for keyframe in [stand(60, 368, 1300), stand(200, 1700, 1300), stand(250, 1700, 1000)] {
    plan.put_keyframe(keyframe)
  }

  expect Run(plan).flags.count(flag => flag is :hits_dog(_)) == 2
}

test "clipping a wing is a collision, and passing outside it isn't" {
  expect Run(straight_plan([stand(0, 400, 1144), stand(400, 600, 1144)])).flags
    == [:hits_obstacle(1, 0)]
  expect Run(straight_plan([stand(0, 400, 1145), stand(400, 600, 1145)])).flags.is_empty()
}

test "standing on a wing is one collision, even if that's her only keyframe" {
  expect Run(straight_plan([stand(0, 500, 1110)])).flags == [:hits_obstacle(0, 0)]
  expect Run(straight_plan([stand(0, 500, 1110), stand(400, 500, 1500)])).flags
    == [:hits_obstacle(1, 0)]
  expect Run(straight_plan([stand(0, 500, 1145)])).flags.is_empty()
}

test "standing inside a tunnel is a collision, and so is walking along inside it" {
  expect Run(straight_plan([stand(0, 1250, 1000), stand(400, 1250, 1000)])).flags
    == [:hits_obstacle(1, 1)]
  expect Run(straight_plan([stand(0, 1100, 1000), stand(400, 1400, 1000)])).flags
    == [:hits_obstacle(1, 1)]
}

test "a crossing is judged by where she can really be" {
  var plan = straight_plan([stand(0, 1750, 1500), stand(250, 1750, 500)])
  expect Run(plan).crossings.map(crossing => crossing.kind) == [:in_front]
  plan.handler_speed = 120
  expect Run(plan).crossings.is_empty()
  plan.handler_speed = 140
  expect Run(plan).crossings.map(crossing => crossing.kind) == [:behind]
}

test "crossing behind a dog that's in a curved tunnel isn't in front, though it comes out at her" {
  // The dog goes in to the right along y = 841, and comes back to the left along y = 1159.
  var plan = Plan("Curved tunnel")
  plan.add_obstacle(tunnel_at(2000, 1000, 90, 180))
  for keyframe in [stand(0, 1500, 700), stand(100, 1700, 740), stand(150, 1650, 1000)] {
    plan.put_keyframe(keyframe)
  }

  expect Run(plan).crossings.map(crossing => crossing.kind) == [:behind]
}

test "standing beside two jumps that are three meters apart, she has no crossing and is in view" {
  var plan = Plan("Short row")
  for x in [800, 1100] { plan.add_obstacle(jump_at(x, 1000, 0)) }

  for progress in [0, 140, 150, 160] { plan.put_keyframe(signal(progress, 2000, 1400)) }
  run = Run(plan)
  expect (run.crossings.size, run.flags.size, run.dog.length()) == (0, 0, 400 + 300 + 400)
}

test "any route's spells, crossings and flags agree with each other" (
  moves: List<(u16, Point, Bool)>,
) {
  run = Run(straight_plan(moves.map(((pick, at, is_signal)) => {
    progress = Int(pick) % 401
    if is_signal { signal(progress, at.x, at.y) } else { stand(progress, at.x, at.y) }
  })))

  spells = spells_of(run)
  expect run.crossings.size == max(spells.size - 1, 0)
  for i, crossing in run.crossings {
    expect spells[i].to == spells[i + 1].from and spells[i + 1].from == crossing.frame * 20
    expect spells[i].side != crossing.side and spells[i + 1].side == crossing.side
  }

  named =
    run.flags.flat_map(flag => if flag is :too_fast(leg) { run.late_signals(leg) } else { [] })
  for i, stop in run.stops {
    expect run.flags.has(:too_fast(i)) == stop.is_too_fast
    expect run.flags.has(:unseen_signal(i)) == (is_lost(run.verdicts[i]) and stop.late_by() == 0)
    expect named.filter(late => late.keyframe == i).map(late => late.milliseconds)
      == (if is_lost(run.verdicts[i]) and stop.late_by() > 0 { [stop.late_by()] } else { [] })
  }
}
